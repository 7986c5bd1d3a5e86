// Whether the socket's path still leads to this daemon, as it must for anyone to say stop.
import io
import net
import sockets

// Linux doesn't reuse the inode of a socket's file while the socket is open, even if it's deleted.
pub type SocketFile {
  pub readonly path: Path,
  own: io.Stat?,  // none once it has gone
  // Two files that are closed just for a check, which may need one, and whose failure is final.
  // Clients' `reserved_files` isn't enough, as a tick may come while a burst of newcomers has them
  // all. These aren't enough either, as newcomers and helpers never get them.
  spares: List<net.Conn>,
}

// The file may already have been replaced since the listener made it.
pub fn SocketFile.at(path: Path, listener: net.Conn) -> SocketFile {
  found = look_up(path)
  own = if reaches(path, listener) { found } else { none }
  SocketFile { path, own, spares: open_spares() }
}

// Whether a check has ever missed it.
pub fn SocketFile.is_gone(self) -> Bool { @own is none }

// Returns whether the path has led to the socket at every check, including this one.
pub fn SocketFile.check(edit self) -> Bool {
  claim result
    == (old @own is some(own)
      and last io.stat(@path) returned some(found)
      and found.device == own.device
      and found.inode == own.inode)
  claim @own == if result { old @own } else { none }

  @spares.clear()
  is_there = @own is some(own) and look_up(@path) is some(found) and found.is_same_file(own)
  @spares = open_spares()

  if not is_there { @own = none }
  is_there
}

// A path that can't be followed, for whatever reason, is no way to reach the daemon.
fn look_up(path: Path) -> io.Stat? {
  io.stat(path) catch _ { none }
}

// A listener's credentials are those of its own process, which is what its callers see.
fn reaches(path: Path, listener: net.Conn) -> Bool {
  match Net.connect(net.socket_at(path), 0) {
    :ok(caller) => Sockets.peer_credentials(caller) == Sockets.peer_credentials(listener)
    :refused(_) => false
    else => true  // A signal, or the file's permissions, don't show that it's another's.
  }
}

fn open_spares() -> List<net.Conn> {
  match take Sockets.pair() {
    :ok(one, other) => [one, other]
    :failed(_) => []  // The next check tries again.
  }
}

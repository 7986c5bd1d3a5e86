// Whether the socket's path still leads to this daemon, as it must for anyone to say stop.
import io
import net
import sockets

// Linux doesn't reuse the inode of a socket's file while the socket is open, even if it's deleted.
pub type SocketFile {
  pub readonly path: Path,
  own: io.Stat?,  // none once it has gone
  // A check may need to open a file, so these keep a crowd of connections from taking the last.
  spares: List<net.Conn>,
}

// Call this just after listening at the path.
pub fn SocketFile.at(path: Path) -> SocketFile {
  SocketFile { path, own: look_up(path), spares: open_spares() }
}

// Whether a check has ever missed it.
pub fn SocketFile.is_gone(self) -> Bool { @own is none }

// Returns whether the path has led to the socket at every check, including this one.
pub fn SocketFile.check(edit self) -> Bool {
  @spares.clear()
  is_there = @own is some(own) and look_up(@path) is some(found) and found.is_same_file(own)
  @spares = open_spares()

  if not is_there { @own = none }
  is_there
}

// A path that can't be followed, for whatever reason, is no way to reach the daemon.
fn look_up(path: Path) -> io.Stat? {
  io.stat(path) catch _ { none }
}

fn open_spares() -> List<net.Conn> {
  match take Sockets.pair() {
    :ok(one, other) => [one, other]
    :failed(_) => []  // The next check tries again.
  }
}

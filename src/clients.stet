// The connections to the daemon's socket. Nothing here waits for any one of them.
import error
import io
import net
import sockets
import tasks
import unix
import ./inbox { Inbox }
import ./motors { Time }
import ./protocol { Mistake }
import ./requests { Sender }
import ./uptime

const max_clients = 256
const newcomers_per_round = 32
const accept_time = 1ms
const overrun_ms = 5  // Accepting never takes this long, unless the daemon is held up.

// With a driver and someone who's about to say stop connected, a process that leaks connections
// still has the most, and so is the one to lose them.
const min_clients = 4

// The daemon keeps about half of these for its socket, helper and log. It needs the rest to start
// another helper, and for newcomers, since room is made for one only after it's accepted.
// A burst of newcomers can still take them all for a round, so SocketFile keeps `spares` too.
const reserved_files = 16

// Each client gets this much read in a round, so one that floods the socket can't starve the rest.
const round_bytes = 4096

// Replies are dropped for a client that's this far behind. It's still heard, as it may say stop.
const max_unsent_bytes = 64 << 10

// A reset waits for a round in which nothing comes. If there's none, this many rounds read more
// than a socket holds, and accept as many newcomers as can wait, by Linux's defaults.
const max_reset_rounds = 128

// A line from a program, with its wait if it's a reset that has been held.
pub type Line { pub readonly bytes: List<u8>, wait: Wait? = none }

type Wait { sent_at: Time, rounds: Int = 0, is_over: Bool = false }
type HeldReset { bytes: List<u8>, wait: Wait }

pub type Client {
  pub readonly id: Int,
  pub readonly process: Int,
  pub sender: Sender? = none,  // set by its hello
  pub readonly has_ended: Bool = false,
  pub readonly is_evicted: Bool = false,
  connection: net.Conn,
  heard_at: Time,
  inbox: Inbox = Inbox.new(),
  held: HeldReset? = none,  // comes before what's in the inbox
  unsent: List<u8> = [],
}

// Returns none when all that was read has been handled.
pub fn Client.next_line(edit self) -> Line? {
  if take @held.take() is some(held) { return Line { bytes: held.bytes, wait: held.wait } }
  Line { bytes: try @inbox.next_line(@has_ended) }
}

// Keeps a reset to be the first line of the next turn, until all that other programs sent before it
// has been heard. Returns false once it has.
pub fn Client.hold_reset(edit self, line: Line, sent_at: Time) -> Bool {
  wait = line.wait else Wait { sent_at }
  if @is_evicted { fail Mistake.too_busy }
  if wait.is_over { return false }
  @held = HeldReset { bytes: line.bytes, wait }
  true
}

pub fn Client.reply(edit self, line: Str) {
  if @unsent.size < max_unsent_bytes { @unsent.extend("{line}\n") }
}

// Reads until there's no more, since only then does it show that the program has left. Returns
// whether it has sent anything or left.
fn Client.read(edit self) -> Bool {
  before = (@inbox.unread.size, @has_ended)
  while @inbox.unread.size < round_bytes {
    match Net.read_some(@connection, edit @inbox.unread, round_bytes - @inbox.unread.size) {
      :ok(0) => break
      :ok(_) => @heard_at = uptime.now()
      :closed | :broken => {
        @has_ended = true
        break
      }
    }
  }

  (@inbox.unread.size, @has_ended) != before
}

fn Client.flush(edit self) {
  if @unsent.is_empty() { return }
  match Net.write_some(@connection, @unsent) {
    :sent(count) => @unsent.remove_range(0, count)
    :closed | :secured => @unsent.clear()  // What it sent before it left still has to be read.
  }
}

pub type Clients {
  pub readonly listener: net.Conn,
  room: Int,
  all: List<Client> = [],
  next_id: Int = 0,
  had_newcomers: Bool = false,  // in the last round, so more may be waiting
}
  // Requests are kept by their connection's id, so no id is given out twice.
  claim every method { @next_id >= old @next_id }

pub fn Clients.listen(socket: Path) -> Clients {
  room = measure_room()
  if room < min_clients {
    fail error.other("too few files can be opened to be sure of hearing a stop (see ulimit -n)")
  }

  Clients { listener: net.listen_at(socket), room }
}

// Returns how many connections there are files for, given those that the daemon inherited.
fn measure_room() -> Int {
  :ok(limit, _) = Process.resource_limit(:files) else return max_clients
  open = io.list_names("/proc/self/fd") catch e {
    match e.reason {
      :too_many | :denied => return 0  // With almost no files, the link can't be followed.
      :missing => []                   // Only a simulated machine can start a helper without /proc.
      else => fail e
    }
  }

  // The limit is on a file's number, so one that was opened under a higher limit may not count.
  free = limit - open.count(name => name.to_int() is some(number) and number < limit)
  min(min(max_clients, limit / 2), free - reserved_files)
}

// Waits about this long, or until there's input, unless newcomers or a reset may be waiting. Then
// takes in newcomers, and reads what there is.
pub fn Clients.receive(edit self, timeout: Duration) {
  // The listener gets a turn of its own. `wait_for_any` would always call it ready, and in a race
  // it would always lose to a flood.
  if not @had_newcomers and @all.all(client => client.held is none) {
    watched = @all.map(client => client.connection.id())
    _ = tasks.limit_waits(timeout - accept_time, () => Net.wait_for_any(watched, []))
  }

  // A turn that the daemon was frozen in times out without looking, so it's taken again.
  began = uptime.now()
  first_id = @next_id
  @accept_waiting()
  if uptime.now() - began > overrun_ms { @accept_waiting() }
  @had_newcomers = @next_id > first_id

  var is_quiet = not @had_newcomers
  for edit client in @all {
    if client.read() { is_quiet = false }
  }

  @advance_resets(is_quiet)
}

// Only the earliest reset's wait ends in a round, so that what follows it is heard before the next.
fn Clients.advance_resets(edit self, is_quiet: Bool) {
  for edit client in @all {
    if edit client.held is some(held) { held.wait.rounds += 1 }
  }

  earliest = @all.find_min_by(client => client.held?.wait.sent_at else Time.max_value()) else return
  if edit @all[earliest].held is some(held) {
    held.wait.is_over = is_quiet or held.wait.rounds >= max_reset_rounds
  }
}

// Takes in a crowd together, so that a stop doesn't wait a round for each one ahead of it.
fn Clients.accept_waiting(edit self) {
  tasks.limit_waits(accept_time, () => {
    for _ in 0..newcomers_per_round {
      :ok(connection) = Net.accept(@listener) else break
      @add(connection)
    }
  })
}

fn Clients.add(edit self, take connection: net.Conn) {
  claim @all.last()?.id == old @next_id and @next_id > old @next_id

  if @all.count(client => not client.is_evicted) >= @room { @evict_one() }

  // The system also reports 0 for a process in another container.
  process = if Sockets.peer_credentials(connection) is :known(peer) { peer.process } else { 0 }
  @all.push(Client { id: @next_id, process, connection, heard_at: uptime.now() })
  @next_id += 1
}

// A newcomer may want to say stop, so it's never turned away. The process with the most connections
// is probably leaking them, and loses its quietest, sparing those that have said hello.
fn Clients.evict_one(edit self) {
  var counts = Map<Int, Int>()
  for client in @all { counts.increment(client.process) }

  victim = @all.find_max_by(client => {
    (not client.is_evicted, counts[client.process], client.sender is none, -client.heard_at)
  }) else panic("there's room for at least one")

  @all[victim].is_evicted = true
  @all[victim].has_ended = true
}

// Gives each client a turn, sends the replies, and closes the connections that are done with.
pub fn Clients.take_turns(edit self, turn: fn(edit Client)) {
  for edit client in @all {
    turn(edit client)
    client.flush()
  }

  @all.retain(client => not client.has_ended or client.held is not none)
}

// The daemon's event loop, and its answer to each message.
import cli
import error
import serving
import sockets
import system
import tasks
import ./clients { Client, Clients }
import ./controller { Controller }
import ./helper { HelperFailed }
import ./journal
import ./motors { Time }
import ./part { Leaving }
import ./protocol { Message, Mistake }
import ./requests { Request, Sender }
import ./robot { Refusal }
import ./socket_file { SocketFile }
import ./turns { Turn }
import ./uptime

// A daemon that's still running this long after a signal is killed by it. Shutting down waits out
// the helper's grace, so this has to be longer. The rest is a margin for a busy machine.
const shutdown_time = helper.grace * 3

pub data SocketGone {}

// Runs until a signal asks it to stop, or fails once the path no longer leads to its socket.
pub fn serve(socket: Path, helper_program: cli.Setting?) {
  (is_gone, _) = sockets.until_signal([:int, :term, :hup], shutdown_time, () => {
    // From here on, a log that nobody reads loses lines, and doesn't hold up the ticks.
    _serving = serving.begin()

    // The socket comes first, so that a second daemon gives up before it starts a second helper.
    var connected = Clients.listen(socket)
    file = SocketFile.at(socket, connected.listener)
    var control = Controller.start(file, helper_program) catch HelperFailed(failure) {
      fail error.other("the motor helper {system.unquoted_line(failure.how)}")
    }

    while not tasks.is_canceled() and not control.socket.is_gone() {
      connected.receive(control.time_to_tick())
      read_at = uptime.now()
      connected.take_turns((edit client) => hear(edit control, edit client, read_at))
      control.tick_if_due()
    }

    control.shut_down()
    control.socket.is_gone()
  })

  if is_gone { fail SocketGone {} }
}

// Answers all that has been read from a client, up to any reset that has to wait.
fn hear(edit control: Controller, edit client: Client, read_at: Time) {
  // A program that has left has no requests.
  claim if client.has_ended {
    (every request in control.state.wheels.requests.latest { request.sender.id != client.id })
      and (every request in control.state.arm.requests.latest { request.sender.id != client.id })
  }

  // It has let go, unless it was the daemon that ended its connection.
  claim if client.has_ended {
    how: Leaving = if client.is_evicted { :dropped } else { :let_go }
    last Controller.release(_, :wheels, _, wheels_how) returned _
      and last Controller.release(_, :arm, _, arm_how) returned _
      and wheels_how == how
      and arm_how == how
  }

  // Every stop is acted on.
  claim after protocol.parse returned :stop { Controller.stop called }

  loop {
    control.tick_if_overdue(read_at)
    if control.socket.is_gone() { break }
    line = client.next_line() else break
    {
      message = protocol.parse(line.bytes)
      if message is :reset(sent_at) and control.state.latch is not none {
        // One that's sure to be refused doesn't wait, or it would hide the requests behind it.
        control.state.check_reset_time(sent_at, uptime.now())
        if client.hold_reset(line, sent_at) { break }
      }

      answer(edit control, edit client, message)
    } catch e {
      client.reply(match e {
        Mistake(mistake) => "error {mistake.text}"
        Refusal(refusal) => "error {journal.describe_refusal(refusal)}"
        HelperFailed(failure) => "error the motor helper {failure.how}"
      })
    }
  }

  if client.has_ended {
    how: Leaving = if client.is_evicted { :dropped } else { :let_go }
    control.release(:wheels, client.id, how)
    control.release(:arm, client.id, how)
  }
}

// Requests and releases get a reply only if they're refused, so a simple program needn't read any.
fn answer(edit control: Controller, edit client: Client, message: Message) {
  proved require not control.socket.is_gone()

  // Anyone may say stop, and only a reset ends it.
  claim if message is :stop { succeeds and control.state.latch is not none }
  claim if message is not :reset(_) and old control.state.latch is not none {
    control.state.latch is not none
  }

  // A request or a release is for the part that it names, from the program that sent it.
  claim if message is :hello(source, _) and succeeds {
    client.sender is some(sender) and sender.id == client.id and sender.source == source
  }

  claim if message is :wheels(lease) and client.sender is some(sender) {
    fails Refusal.deadline_too_far
      or control.state.wheels.requests.is_with(
        Request { sender, lease },
        old control.state.wheels.requests,
      )
  }

  claim if message is :arm(lease) and client.sender is some(sender) {
    fails Refusal.deadline_too_far
      or control.state.arm.requests.is_with(
        Request { sender, lease },
        old control.state.arm.requests,
      )
  }

  claim if message is :release(:wheels) {
    control.state.wheels.requests.is_without(client.id, old control.state.wheels.requests)
  }

  claim if message is :release(:arm) {
    control.state.arm.requests.is_without(client.id, old control.state.arm.requests)
  }

  // A release counts as letting go.
  claim before Controller.release(_, _, _, how) { how is :let_go }

  // Nothing else changes a request, so a stop or a reset can't make an input look neutral.
  claim if message is not :wheels(_) | :release(:wheels) {
    control.state.wheels.requests.latest == old control.state.wheels.requests.latest
  }

  claim if message is not :arm(_) | :release(:arm) {
    control.state.arm.requests.latest == old control.state.arm.requests.latest
  }

  match message {
    :hello(source, name) => {
      if client.sender is not none { fail Mistake.second_hello }
      client.sender = Sender { id: client.id, source, name, process: client.process }
      client.reply("ok")
    }
    :wheels(lease) => control.ask_wheels(Request { sender: sender_of(client), lease })
    :arm(lease) => control.ask_arm(Request { sender: sender_of(client), lease })
    :release(name) => control.release(name, client.id, :let_go)
    :stop => {
      control.stop(client.process)
      client.reply("ok")
    }
    :reset(sent_at) => {
      control.reset(client.process, sent_at)
      client.reply("ok")
    }
    :book(name, source, length) => {
      control.book(client.process, Turn { name, source, ms_left: length })
      client.reply("ok")
    }
    :cancel(name) => {
      control.cancel(client.process, name)
      client.reply("ok")
    }
    :status => client.reply("ok {control.status(client.id).to_json()}")
  }
}

fn sender_of(client: Client) -> Sender { client.sender else fail Mistake.no_hello }

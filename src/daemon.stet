// The daemon's event loop, and its answer to each message.
import cli
import error
import serving
import sockets
import system
import tasks
import ./clients { Client, Clients }
import ./controller { Controller }
import ./helper { HelperFailed }
import ./journal
import ./protocol { Message, Mistake }
import ./requests { Request, Sender }
import ./robot { Refusal }

// Runs until a signal asks it to stop.
pub fn serve(socket: Path, helper_program: cli.Setting?) {
  _ = sockets.until_signal([:int, :term, :hup], helper.grace * 3, () => {
    // From here on, a log that nobody reads loses lines, and doesn't hold up the ticks.
    _serving = serving.begin()

    // The socket comes first, so that a second daemon gives up before it starts a second helper.
    var connected = Clients.listen(socket)
    var control = Controller.start(helper_program) catch HelperFailed(failure) {
      fail error.other("the motor helper {system.unquoted_line(failure.how)}")
    }

    while not tasks.is_canceled() {
      connected.receive(control.time_to_tick())
      connected.take_turns((edit client) => hear(edit control, edit client))
      control.tick_if_due()
    }

    control.shut_down()
  })
}

// Answers all that has been read from a client.
fn hear(edit control: Controller, edit client: Client) {
  loop {
    // This keeps the ticks on time in a flood, and notices a stall before any reset that waited it
    // out.
    control.tick_if_due()
    {
      message = client.next_message() else break
      answer(edit control, edit client, message)
    } catch e {
      client.reply(match e {
        Mistake(mistake) => "error {mistake.text}"
        Refusal(refusal) => "error {journal.describe_refusal(refusal)}"
        HelperFailed(failure) => "error the motor helper {failure.how}"
      })
    }
  }

  if client.has_ended {
    control.release_wheels(client.id)
    control.release_arm(client.id)
  }
}

// Requests and releases get a reply only if they're refused, so a simple program needn't read any.
fn answer(edit control: Controller, edit client: Client, message: Message) {
  match message {
    :hello(source, name) => {
      if client.sender is not none { fail Mistake.second_hello }
      client.sender = Sender { id: client.id, source, name, process: client.process }
      client.reply("ok")
    }
    :wheels(lease) => control.ask_wheels(Request { sender: sender_of(client), lease })
    :arm(lease) => control.ask_arm(Request { sender: sender_of(client), lease })
    :release_wheels => control.release_wheels(client.id)
    :release_arm => control.release_arm(client.id)
    :stop => {
      control.stop(client.process)
      client.reply("ok")
    }
    :reset(sent_at) => {
      control.reset(client.process, sent_at)
      client.reply("ok")
    }
    :status => client.reply("ok {control.status().to_json()}")
  }
}

fn sender_of(client: Client) -> Sender { client.sender else fail Mistake.no_hello }

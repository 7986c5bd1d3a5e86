# Who Drives the Robot

This is a Linux daemon for a robotics club, where several programs all want to steer one simulated practice robot. Each program sends short-lived requests to the daemon's Unix socket. The daemon chooses whom to obey, keeps the robot from lurching, and logs who had control and why. Anyone can stop the robot, and it stays stopped until someone resets it.

**Don't use this with real motors, which would need a watchdog of their own.**

## Try it
Build the program, and put it on your PATH:

    stet build -o tmp/robot
    export PATH="$PWD/tmp:$PATH"

Then type these commands, or run them as a script. Ann's autonomous program drives for three seconds, and Bo's joystick takes the wheels from her for one of them.

```sh
robot serve 2> robot.log &    # The daemon listens on ./robot.sock.
daemon=$!
sleep 1
robot reset                   # The robot always starts stopped.
robot drive --as autonomous --name ann --wheels 60 60 --arm 50 --for 3s &
ann=$!
sleep 1
robot drive --as joystick --name bo --wheels -20 20 --for 1s
robot status
wait $ann
robot stop
cat robot.log
kill $daemon
```

The log goes to standard error. It has lines such as this one, each after its time:

    wheels: autonomous ann (process 412), the only live request; joystick bo (process 413) let go

`robot --help` lists the commands, and `robot drive --help` lists that command's options.

## Who drives
The robot has two *parts*, the wheels and the arm. A program sends a *request* for a part, with a power from -100 to 100 for each motor and a deadline at most 1 s ahead. Every 20 ms the daemon *ticks*: it picks one program as the *driver* of each part, and works out the motors' power. It sends that in a line called a *frame* to the *motor helper*, which is the program that moves the robot. The built-in helper is a simulator.

- **Priority.** Each program says what its *source* is. A joystick beats an autonomous program, which beats a test. Among equals, whoever has control keeps it, or else the latest request wins.
- **Expiry.** A request is *live* until 40 ms before its deadline, which leaves time to hand over. When the last live request runs out, the power is cut.
- **Acceleration.** Power moves 5 points on each tick, even in a handover.
- **A raised arm.** While the arm is above a quarter of its height, the wheels aim for 30% of what's asked.
- **Letting go.** A driver lets go when it releases a part or disconnects. If nobody takes over, the part *eases*: its motors slow by 5 points a tick, until they halt or the request's deadline comes.

## Stop and reset
`robot stop` cuts all power at once. **Killing a driver only eases the robot,** since that counts as letting go, so use `robot stop` to halt it. The command may be in any capitals, and it ignores further words that don't start with a dash, as in `robot STOP now`.

The daemon also stops the robot when it starts, when the helper fails, and when it was itself frozen for over a second.

`robot reset` ends a stop, but only if every connected program is at *neutral*. That means that its latest request for each part is for zero, or that it has none. A request for motion still counts after it has expired.

## Take turns
This books a practice match for Ann, with 15 seconds of autonomous and then two minutes of joystick:

    robot stop                                # a turn's time waits while the robot is stopped
    robot book ann --as autonomous --for 15s
    robot book ann --as joystick --for 2m
    robot status                              # has a line for each turn, with its time left
    robot reset                               # go

`robot cancel ann` removes all of her turns, even the current one, and is refused if she has none.

- **The line.** It holds 16 turns, each from 1 s to 10 minutes, and the first is the current one. A name may have several turns, and needn't be connected. Turns outlast the connection that booked them, but not the daemon.
- **Who's let in.** A turn lets in the programs that have exactly its name, and its source unless that's `any`, which is the default. The usual rules choose among them. When there are no turns, everyone is let in.
- **Who's shut out.** Every other program is *shut out*. A driver that's shut out loses control on the next tick, and the power is cut unless someone takes over. Its requests are still kept, and still block a reset. Anyone may stop and reset.
- **Time.** A turn runs by the clock, except while the robot is stopped, or in a freeze that stops it. It ends on the first tick with no time left, and the next starts with its whole length.
- **Who's held.** Someone may be standing by the robot when a turn ends. So a program that's let back in is *held* for each part where it isn't at neutral. It's passed over until it releases that part or asks for zero. In the match above, Ann's joystick has to be centered at or after the start of its turn.

**A program that reconnects isn't held.** So one that's run in a retry loop moves the robot as soon as a turn ends.

The log tells of each booking, cancel, start, end and hold. `robot drive` exits with 1 as soon as it's shut out or held, so start it during its turn.

## Write a program that drives
This program drives in circles for two seconds, once the robot has been reset:

```python
import socket, time

def now():
    return time.clock_gettime_ns(time.CLOCK_BOOTTIME) // 1_000_000

robot = socket.socket(socket.AF_UNIX)
robot.connect("robot.sock")
robot.sendall(b"hello autonomous circles\n")
for _ in range(40):
    robot.sendall(f"wheels 30 50 {now() + 250}\n".encode())
    time.sleep(0.05)
```

Times are milliseconds since the machine started, which is the clock in /proc/uptime. The sender sets the deadline, so a request that's held up on the way gains no time by it.

**A deadline has to be over 40 ms past the next renewal.** One that's too short gets no error, but the power keeps being cut, or never comes.

| Send | To | Reply |
|-|-|-|
| `hello SOURCE NAME` | say who you are, once, before any request | `ok` |
| `wheels LEFT RIGHT UNTIL` | ask for the wheels, in place of your last request | none |
| `arm POWER UNTIL` | ask for the arm, where positive is up | none |
| `release wheels`, `release arm` | let another program have it, or else ease it to a halt. Asking for zero holds it still instead | none |
| `stop` | stop the robot | `ok` |
| `reset NOW` | end a stop, where NOW is the time of sending | `ok` |
| `book NAME SOURCE MS` | add a turn of 1000 to 600000 ms, where SOURCE may be `any` | `ok` |
| `cancel NAME` | remove all of that name's turns | `ok` |
| `status` | see the powers, the drivers, the arm's height, the turns and your holds | `ok` and JSON |

A line that's refused gets `error` and the reason. Only `wheels` and `arm` need a hello.

A reset has to be from a later millisecond than the stop, so wait a moment between the two, as `robot reset` does. It's also refused if it's over 1000 ms old when it's judged, including any wait in the daemon.

In the JSON, `turns` is the line in order, each as `{"name":"ann","source":"any","ms_left":5000}`, and `held` has the parts for which your connection is held, such as `["wheels","arm"]`.

## Write a motor helper
`robot serve --helper PROGRAM` runs your own helper in place of the simulator. On each tick it reads a frame, which is a line `LEFT RIGHT UNTIL ARM UNTIL`. It has to answer at once with a line that gives the arm's height, from 0 to 100. It may add a note for `robot status`, as in `42 near the wall`. The note has to be UTF-8 and follow a space, or else the helper has failed. Other output belongs on standard error.

**The helper has to cut the wheels at the first UNTIL and the arm at the second,** even if no other frame comes. Those times are at most 100 ms ahead, and are what stops the robot if the daemon freezes or dies. Only the helper can keep them, so if it crashes or freezes, the daemon can't cut the power.

**When its input ends, or an answer meets a broken pipe, it has to cut the power and exit.** It gets a second for that before it's killed, even if it has failed or the daemon was killed.

A helper may be a script. It has quit once the script ends, which the daemon sees in /proc. Whatever it started still gets that second, and a reset is refused until all of it is gone.

## Details
### The commands
- Every command takes `--socket PATH`, ahead of the command or anywhere among its options and words. Anyone who may write to the socket may drive, stop, reset, book and cancel. To share it between users, start the daemon with `umask 007` in a folder of the club's group.
- A command exits with 1 if it's refused or gets no answer in 2 s, and with 2 for a wrong option.
- A command that timed out may still take effect when the daemon wakes. Look at `robot status` before you book again.
- The status describes the last tick, so just after a freeze it may show power that has run out.

### Easing
- Easing takes up to 400 ms, and the wheels and the arm ease separately. Meanwhile the part has no driver, so any program that may drive can take it, and ramps from the power that it has then.
- Any power that's left at the request's deadline is cut. To ease all the way, send a request with a longer deadline and its release in one write. `robot drive` does so at its normal end, but if it's frozen or killed, its power ends within 250 ms.
- A driver that's shut out or held when it lets go is cut at once, and so is one whose request has already expired. Whatever cuts all power, such as a stop, ends the easing for good.
- The status gives the driver as `nobody, as it's easing to a halt`. The log says so once, with who let go. If the first step reaches zero, neither speaks of easing.

### When something goes wrong
- **The helper falls behind.** While it has four frames unanswered, the power is cut, and it ramps from zero once the helper catches up. Whoever had a part still counts as having it then, unless it has let go or the robot was stopped meanwhile.
- **The socket is lost.** A robot that nobody can stop mustn't move. So if the socket's file or its folder is deleted, moved or replaced, the daemon cuts all power within 100 ms, logs why, lets its helper exit, and exits with 1. It makes no new socket, and leaves alone whatever is at the path. Changing the file's permissions or times does nothing, even if nobody can then connect.
- **There are too many connections.** The daemon keeps 256, and drops one to make room for each newcomer. A driver that's dropped is cut, and the log says that it `was dropped`.
- **There are too few files.** Give the daemon a limit of at least 30 open files (`ulimit -n`), plus one for each that it inherits besides the standard streams. When it's short of files it keeps fewer connections, down to 4. With too few to be sure of hearing a stop, it says so and exits with 1.

### Known faults
- The log says that a driver `was overridden` when the helper falls behind, though nobody else was there.
- The log can say that a driver `let go` when it was cut for being shut out or held, if the turns change again before the next tick.
- When the helper lags by about 70 ms, the status says `height unknown` and has no note, though the ticks still use the height.
- A reset from the same millisecond as a stop is told that it came before the stop, even if it came after.
- Rapid stops and resets can make the daemon give up on a helper that has been silent for much less than a second.
- If the daemon drops a connection in the middle of a line, it obeys the half that it has, so `cancel anna` can become `cancel ann`.
- A relative socket path that starts with `@` is refused. Give the absolute path instead.

## What's proved, and what's tested
What's proved holds for every input, and `stet prove` checks it. What's only tested has been tried on some inputs, by `stet test --scripts`. Here, a program is one connection.

These are proved of the rules in src/robot.stet and src/part.stet, for all requests and times:
- A request is refused exactly when its deadline is over a second ahead, and then nothing changes. Otherwise it replaces just its sender's last one for that part, and a release withdraws just that one. A tick, a stop and a reset leave the requests alone.
- A tick never grants power for more than 100 ms, or beyond the deadline of the request that it obeys. In easing, that's the driver's latest request for the part when it first let go. A part that another program has taken over may still be slowing after its last driver's deadline.
- A stopped robot's motors are granted no power, even if they were easing, and only a reset ends a stop. A new robot is stopped, and so is one that goes over a second between ticks.
- A reset of a stopped robot is allowed exactly when every input is at neutral and its time is after the latest stop, not in the future and at most 1000 ms ago. The daemon may still refuse it, as when a failed helper hasn't exited.
- While the robot is running and its arm's height is known, each part moves toward a live request of the highest priority among those that aren't shut out or held. If there is none, it's easing or has no power. Among equals, whoever has control keeps it, or else the latest request wins.
- A driver keeps that place among equals while the arm's height isn't known, unless it leaves or the robot is stopped.
- A part that nobody takes over eases exactly when its driver let go while it still had control, and wasn't shut out, held or past its deadline. Control can end 40 ms before the deadline, so letting go that late may be a cut.
- On each tick of easing, each of the part's motors moves 5 points toward zero, until no power is left. Easing ends for good at its request's deadline, at a stop, when a late tick lets the power run out, or when the arm's height isn't known.
- A motor that's easing never gains power or changes direction.
- On each tick, a motor's power changes by at most 5 points or is cut to zero.
- While the arm is reported raised, each wheel is at 30 or less, or is slowing by at least 5 a tick.
- No tick obeys a program that the current turn shuts out, or that's held for that part.
- A program that was shut out can't drive a part again until it's both let in and at neutral for it. It becomes held only if it isn't at neutral when it's let back in. It lifts the hold by releasing the part, or by a request for zero that isn't refused.
- A booking goes to the end of the line, and is refused exactly when that has 16 turns. A cancel removes just that name's turns, and is refused exactly when it has none. A refusal changes nothing. Neither a booking nor a cancel touches the stop or the requests. A new robot has no turns.
- Only the current turn loses time, and none during a stop or a gap of over a second between ticks. It ends on the first tick with no time left, and the next has its whole length.

These are proved of the daemon around those rules, in src/main.stet and the modules that it calls.
- A tick that powers a motor comes at least 20 ms after the tick before, by the clock.
- The helper is sent each tick's frame, or else has failed, and is sent no other frames. One that fails is sent a frame with no power, if it will take one, and isn't killed in that tick. Without a helper the robot is stopped.
- While the helper has four frames unanswered, or has never answered, its frames grant no power.
- No power is granted for more than 100 ms after the file that was at the socket's path at the start was last seen there. Once a check has missed it, the robot is stopped and no reset is heard.
- A line that's read as a stop stops the robot. If it was running, the helper is sent a frame with no power, or has failed, before the daemon goes on to anything else.
- Ticks, requests, resets, bookings and cancels are timed by Linux's boot clock, which counts a machine's sleep.
- Requests and releases reach the rules as they were read, and count for the connection that sent them. No other message changes a request.
- When a connection ends, its requests are withdrawn. That counts as letting go, unless the daemon dropped it.
- A reset, a booking or a cancel isn't altered on its way to the rules.

**The proofs begin at a line that has been parsed, and end at a frame that's handed over to be written.** They don't say that the daemon keeps running, or how soon it gets to anything. These are only tested:
- reading and writing the lines of both protocols, including the arm's height
- that a reset, a booking or a cancel reaches the rules at all, even if it's answered `ok`
- that a turn judges a program by the name in its hello
- the socket, its limits, having enough files to hear a newcomer, and noticing that a program has left or was dropped
- that the file found at the start is the daemon's own socket, and that the daemon exits once it's gone
- that ticks aren't late, and how soon a stop is read
- that a tick or a reset goes by what was sent before it, and not just by what has been parsed
- noticing that the helper has failed, and giving it, and all that it started, a second to exit
- that the simulator keeps to its deadlines
- the log, the status and the commands, including the reasons that they give
- that a command does the same in any order of its options, and uses only the socket and the helper that it's given

The tests compare the rules with a plain model, run the whole program on a simulated machine with a helper that records its frames, search generated sessions for harm in those frames, run programs at once with short and long delays, delete and replace its socket, run the built commands with their options in every order, and freeze, kill and flood real processes.

Nothing checks that a helper of your own keeps to its deadlines or reports the true height. A machine's sleep is only simulated.

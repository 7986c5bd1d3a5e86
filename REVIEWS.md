# Reviews

## 2027-01-07, at feb4825
I found three small bugs. None of them gives a motor the wrong power, or defeats a stop.

### What I tried
All of it was on the built program, mostly with a helper that records its frames.
- **Easing** beside a takeover, a stop and a reset, a turn, a hold, a deadline, a raised arm, a lost socket, a signal, and a daemon or a helper frozen for 50 ms to 1.2 s.
- **Input:** the edges of the numbers, odd and long lines and names, and odd socket paths, including links and ordinary files, which were left alone.
- **Failures:** helpers that quit or babble, a closed or full log, the program's file deleted while it runs, a restart during easing, and three daemons started at once.
- **Load:** four random drivers for 90 s, with 54 stops and 211 easings. No frame lurched, outlasted 100 ms or had power during a stop, and memory and open files didn't grow. In floods from 250 connections, a stop took up to 138 ms, and a release from full power took up to 458 ms to halt, against 390 to 405 ms with no flood.

### Bugs
1. **After a short freeze, the status shows power that the motors no longer have.**
   - Input: run `robot drive --wheels 100 100 --for 600ms`, and send the daemon SIGSTOP 50 ms after that exits. Start `robot status` 700 ms later, and send SIGCONT 50 ms after that.
   - Right answer: `wheels 0 0: nobody, as there's no live request`. The ticket says that the status shows the real power, and NOTES.md that easing is over once its frame runs out, which was 600 ms before the question.
   - It printed `wheels 85 85: nobody, as it's easing to a halt`, or 90 90, in five runs of five. The next status was right. In the same way, a joystick whose request had expired 500 ms before was shown as driving at 100 100.
2. **The log can say that a driver let go, when it was cut for being shut out or held.**
   - Input: joystick bo has the wheels at 40 -20. In one write, he sends `book ann any 1000`, `release wheels` and `cancel ann`.
   - Right answer: the power is cut, and the log says that he was shut out. By NOTES.md, "A driver that's shut out or held, and leaves before the next tick, isn't said to have let go."
   - It cut the power, but logged `wheels: nobody, as there's no live request; joystick bo (process N) let go`. It logs the same when he's held, after `book ann any 1000`, `cancel ann`, `release wheels` and `book bo any 1000`.
3. **A relative socket path that starts with `@` is refused.**
   - Input: `mkdir @x`, and then `robot serve --socket @x/r.sock`.
   - Right answer: it listens there, as it does when given the same file by its absolute path. README.md puts no limit on PATH.
   - It exited with 1, saying `Limits: denied listening on "./@x/r.sock" port 0, which package.stet doesn't list`. `robot stop` is refused in the same way.

### For the owner to decide
These look deliberate, but could hurt someone. I saw each of them.
- **Should a driver that's killed be cut?** It counts as letting go, so the robot rolls on for 400 ms from full power. That holds for one that was frozen too, so killing it just before its request runs out makes the robot go further than leaving it alone.
- **Should `robot stop now` and `robot STOP` stop the robot?** Both exit with 2, and the robot drives on. On the socket, both are obeyed.
- **Should a new connection be held just after a turn?** `robot drive --wheels 100 100` in a retry loop took the robot to full power as soon as ann's turn ended, without ever being at neutral.
- **Should a request for zero keep the robot moving longer than no request would?** When a joystick at 100 100 expired while a test program held 0 0, the wheels had power for 352 ms past the deadline. With nobody else there, they're cut.
- **Should the log say when the daemon dropped a driver?** It's cut, but logged as having let go. This is the open question in NOTES.md.
- **Should a socket that nobody may write to count as lost?** After `chmod 000 robot.sock` the robot drives on, though Linux then lets only root connect to say stop.
- **Is the warning about real motors enough?** When the helper was killed at full power, the daemon stopped the robot, but the helper's last frame was 100 100 and nothing was left to cut it.

## 2027-01-07, at 56d9a35
I looked where the review above didn't, and found seven bugs. The first can leave a motor at full power, and the second defeats a stop, though both need an unusual setup. The rest are small. The code hasn't changed since that review, so its three bugs still stand.

### What I tried
All of it was on the built program.
- **Helpers:** scripts around the real helper, odd paths, notes and environments, answers that lag by 50 to 90 ms, a file that goes missing, and 300 failures in a row, which leaked nothing.
- **How the daemon is run:** few open files, closed standard streams, umasks, `nohup`, other signals, another program's live socket at its path, and a log that's shared with the helper, or on a paused or hung-up terminal.
- **Callers:** odd options and durations, many lines in one write, half a line, short deadlines, a forked driver, and commands that time out.
- **Resets:** none of 600 beat a stop sent up to 3 ms after it. Beside eight programs that sent without a pause, a stop took 5 ms and a reset about 310 ms.
- **README.md's practice match,** at full length. Each turn ended within 10 ms of its time.

### Bugs
1. **A helper that a script started is killed as soon as the script ends, and can leave a motor at full power.**
   - Input: `--helper` is a bash script that runs `./bridge`, without `exec`, where that's `BRIDGE` from test/processes.py. Drive at 100 100, and send SIGTERM to the script's process alone.
   - Right answer: the bridge, which is still healthy, sees its input end and cuts the power. README.md says that a helper "gets a second for that before it's killed, even if it has failed".
   - Its motor was left at 100, in five runs of five.
   - An ordinary shutdown can do it too. With the script `tee >(./bridge) > frames.log`, SIGINT or SIGTERM to the daemon left the motor at 100 in one run of ten. With a helper whose motor takes 10 ms to set, SIGTERM did so in five of five, and the helper was dead within 12 ms. `tee frames.log | ./bridge` is fine.
2. **When the daemon is short of files, idle connections keep a stop from being heard.**
   - Input: start it with a limit of 24 open files. While one program drives at 50 50, open ten idle connections, and run `robot stop`.
   - Right answer: the robot stops, or else the daemon refuses to start with so few files. NOTES.md says that "A newcomer is never refused", and that once anyone says stop, nothing moves.
   - The command exited with 1, saying `the daemon didn't answer: the peer timed out`, and the wheels stayed at 50 50. A limit of 28 failed too, and 30 worked. Higher limits fail if the daemon inherits open files: 64 with 20 inherited, 256 with 120, and 1024 with 800, beside 40, 200 and 300 connections.
3. **Half a line is obeyed when the daemon drops its connection.**
   - Input: ann and anna each have a turn. A program sends `cancel anna` in two writes, the first of which is `cancel ann`. Between them, it opens 256 more connections.
   - Right answer: ann keeps her turn, since nobody asked to cancel it. A last line counts without its newline, but this sender hadn't ended its line or its connection.
   - Ann's turn was removed, and the log said `process N canceled ann's turns`.
4. **The log says that a driver was overridden when nobody else was there.**
   - Input: joystick ann is the only program, and is driving. Freeze the helper for 150 ms.
   - Right answer: the log gives only the helper as why she lost control. SPEC.md has it log "who had control and why", and there was neither a rival nor a stop.
   - It logged `wheels: nobody, until the motor helper answers; joystick ann (process N) was overridden`.
5. **The status says that the height is unknown, while the wheels are being slowed for it.**
   - Input: a helper answers `80 hi` to each frame, 70 ms after it comes, while it goes on reading. Ask for 100 100, and run `robot status`.
   - Right answer: `height 80: raised, so the wheels are slowed`, and the note, as with a lag of 50 ms. README.md says that the status shows the height, and every tick was using it.
   - It printed `wheels 30 30`, `height unknown` and no note. The height was missing from 50 answers of 50.
6. **A reset that's sent just after a stop is told that it came before it.**
   - Input: on one connection, send `stop`, read its `ok`, and only then read the clock and send `reset NOW`.
   - Right answer: `ok`, or else a true reason. README.md says that a reset ends a stop that came before it, and doesn't say to wait a millisecond.
   - It answered `error the robot was stopped after that reset was sent`, 197 times in 200.
7. **A helper can be called failed long before it has been silent for a second.**
   - Input: freeze the helper for 300 ms, while a program repeats `stop`, a wait of 2 ms and `reset NOW`.
   - Right answer: the helper is only behind, since NOTES.md allows it a second of silence.
   - It logged `stopped: the motor helper isn't answering`.

### For the owner to decide
These look deliberate, but could hurt someone. I saw each of them.
- **Should a driver keep its place among equals when the helper is briefly behind?** Joystick ann had the wheels at 60 60, while joystick bo asked for -60 -60. After the helper froze for 150 ms, bo had them and the robot reversed, in eight runs of ten. When the daemon froze for as long, ann always kept them.
- **Should a booking or a cancel that timed out still count?** With the daemon frozen, `robot book ann --for 1m` and `robot cancel bo` exited with 1, but both took effect when it woke. Booking again gave ann two turns.
- **Should a program that reads promptly lose replies?** With 16 turns booked, 100 `status` lines and a `stop` in one write got 56 replies, and no sign of the rest, though a thread was reading all along.
- **Should a refused reset name a process that's dead?** When a driver was killed, a child that it had forked kept its connection open. Resets were refused in the dead driver's name until the child ended, and nothing pointed to the child.
- **Should a request that's too short to drive get a warning?** Deadlines 80 ms ahead, renewed every 50 ms, never lapse, but the wheels were cut 27 times in 3 s and never passed 20. With 40 ms they never moved. That follows from README.md's 40 ms rule, but the sender isn't told.
- **Should an odd note fail the helper?** README.md allows "any note", but a tab after the height, or a byte that isn't UTF-8, stops the robot with `answered with something other than the arm's height`.

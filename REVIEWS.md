# Reviews

## 2027-01-07, at feb4825
I found three small bugs. None of them gives a motor the wrong power, or defeats a stop.

### What I tried
All of it was on the built program, mostly with a helper that records its frames.
- **Easing** beside a takeover, a stop and a reset, a turn, a hold, a deadline, a raised arm, a lost socket, a signal, and a daemon or a helper frozen for 50 ms to 1.2 s.
- **Input:** the edges of the numbers, odd and long lines and names, and odd socket paths, including links and ordinary files, which were left alone.
- **Failures:** helpers that quit or babble, a closed or full log, the program's file deleted while it runs, a restart during easing, and three daemons started at once.
- **Load:** four random drivers for 90 s, with 54 stops and 211 easings. No frame lurched, outlasted 100 ms or had power during a stop, and memory and open files didn't grow. In floods from 250 connections, a stop took up to 138 ms, and a release from full power took up to 458 ms to halt, against 390 to 405 ms with no flood.

### Bugs
1. **After a short freeze, the status shows power that the motors no longer have.**
   - Input: run `robot drive --wheels 100 100 --for 600ms`, and send the daemon SIGSTOP 50 ms after that exits. Start `robot status` 700 ms later, and send SIGCONT 50 ms after that.
   - Right answer: `wheels 0 0: nobody, as there's no live request`. The ticket says that the status shows the real power, and NOTES.md that easing is over once its frame runs out, which was 600 ms before the question.
   - It printed `wheels 85 85: nobody, as it's easing to a halt`, or 90 90, in five runs of five. The next status was right. In the same way, a joystick whose request had expired 500 ms before was shown as driving at 100 100.
2. **The log can say that a driver let go, when it was cut for being shut out or held.**
   - Input: joystick bo has the wheels at 40 -20. In one write, he sends `book ann any 1000`, `release wheels` and `cancel ann`.
   - Right answer: the power is cut, and the log says that he was shut out. By NOTES.md, "A driver that's shut out or held, and leaves before the next tick, isn't said to have let go."
   - It cut the power, but logged `wheels: nobody, as there's no live request; joystick bo (process N) let go`. It logs the same when he's held, after `book ann any 1000`, `cancel ann`, `release wheels` and `book bo any 1000`.
3. **A relative socket path that starts with `@` is refused.**
   - Input: `mkdir @x`, and then `robot serve --socket @x/r.sock`.
   - Right answer: it listens there, as it does when given the same file by its absolute path. README.md puts no limit on PATH.
   - It exited with 1, saying `Limits: denied listening on "./@x/r.sock" port 0, which package.stet doesn't list`. `robot stop` is refused in the same way.

### For the owner to decide
These look deliberate, but could hurt someone. I saw each of them.
- **Should a driver that's killed be cut?** It counts as letting go, so the robot rolls on for 400 ms from full power. That holds for one that was frozen too, so killing it just before its request runs out makes the robot go further than leaving it alone.
- **Should `robot stop now` and `robot STOP` stop the robot?** Both exit with 2, and the robot drives on. On the socket, both are obeyed.
- **Should a new connection be held just after a turn?** `robot drive --wheels 100 100` in a retry loop took the robot to full power as soon as ann's turn ended, without ever being at neutral.
- **Should a request for zero keep the robot moving longer than no request would?** When a joystick at 100 100 expired while a test program held 0 0, the wheels had power for 352 ms past the deadline. With nobody else there, they're cut.
- **Should the log say when the daemon dropped a driver?** It's cut, but logged as having let go. This is the open question in NOTES.md.
- **Should a socket that nobody may write to count as lost?** After `chmod 000 robot.sock` the robot drives on, though Linux then lets only root connect to say stop.
- **Is the warning about real motors enough?** When the helper was killed at full power, the daemon stopped the robot, but the helper's last frame was 100 100 and nothing was left to cut it.

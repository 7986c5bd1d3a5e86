# Notes

## Open questions
None.

## Rules that must always hold
1. An expired request never drives a motor, even while it's easing, or if its sender or the daemon is frozen.
2. Anyone may stop the robot, whoever's turn it is. A stop cuts all power at once, even in easing, and nothing moves until someone resets it. The daemon always starts stopped.
3. A reset works only while every input is at neutral, and never if it was sent before the stop or over a second ago.
4. The wheels and the arm each obey the highest-priority program that has a live request for them, and never one that's shut out or held. Among equals, a driver that keeps asking keeps control, even if the helper is briefly behind.
5. A program that was shut out never moves a part again without first being at neutral for it, when or after it's let back in.
6. The robot never lurches: power changes by a small step on each tick, unless it's being cut. A motor that's easing never gains power or changes direction.
7. The wheels slow down while the arm is raised.
8. The robot never has power for more than 100 ms after its daemon's socket has gone from its path.
9. A command does the same thing whatever the order of its options, as long as none is given twice.
10. A command reaches only the socket that it's given, or robot.sock if it's given none. The daemon runs only the helper that it's given, or the simulator.
11. A way of typing a stop that works never stops working.

## Other rules

### Driving
- The order of the sources and the numbers in README.md are the ones that the owner wants, so they're constants in the source.
- A request for zero has its source's priority like any other, and takes over by the usual ramp. So a robot at full power may still be slowing down 360 ms after its last driver's deadline.
- Whether a driver eases, and until when, is settled when it first lets go. Later turns and holds don't change that, and nor does a request that doesn't take the part. The driver is whoever had the part on the last tick, even if its request has since entered its last 40 ms. If a frame runs out, as in a freeze, the easing is over.
- A driver that lets go just before the helper falls behind loses its place among equals, as it would during the pause. A request that lapses during the pause doesn't cost it that place, and nor does a turn or a higher priority that comes and goes.
- If the arm goes up while the wheels are fast, they slow down at the usual acceleration limit, since a jolt could tip the robot.
- A request that arrives already expired still replaces its sender's last one.

### Stops and resets
- On the command line, a stop may also follow `--`, as in `robot -- STOP now`.
- On the socket too, `stop` may be in any capitals. Anything may follow it after a space, however long.
- A reset is judged on all that was sent before it. So it waits, with whatever follows it on its connection, for a round of reading in which nothing comes, or else for 128 rounds, which is enough for Linux's default socket buffers. A flood can therefore make it too old.
- A reset that's refused for its time changes nothing, and its connection can try again. One that's refused for an input names the process that made that connection, even if only a child of it is left.
- A reset of a robot that isn't stopped does nothing, and is answered `ok`, whatever its time.
- `robot drive` exits with 1 as soon as the robot is stopped, so that it doesn't block the reset. It gives that reason first, then a turn that shuts it out, and then a hold on either part.

### Turns
- A booking or a cancel takes effect when the daemon hears it, without waiting for what other programs have sent, and the motors follow on the next tick. So a turn that's booked and canceled between two ticks still holds those that it shut out.
- A hold lasts through stops and later turns, and can be lifted during them. It's logged once, when it begins.
- A turn's time runs while the helper is behind, and through a freeze of a second or less. A longer freeze costs it nothing from the last tick on.
- A turn or a hold is given as why nobody has a part only while it keeps a live request from driving. If both do, the hold is given, and of several held programs the one that connected first.
- A driver that's shut out or held, and leaves before the next tick, is logged as shut out or held, and not as having let go, but for a fault that README.md lists. One that's held and then dropped is logged as dropped.

### Connections
- A name is 1 to 32 letters, digits, dots, dashes or underscores. Any line but a stop is at most 256 bytes with its newline, from a program or from the helper. A program's last line counts even without its newline.
- The daemon keeps no more connections than half its limit on open files, or 16 fewer than it can still open as it starts. To make room for a newcomer, the process with the most loses its quietest, and those that never said hello go first.
- Up to 4 KB is read from each connection in a round. A tick waits for that to be handled, but for no more than 5 ms, and not for what's still to be read.
- A program that has 64 KB of replies waiting in the daemon loses later ones, but is still obeyed. One write with many lines can cause that, however promptly it reads.

### The helper and the daemon
- The helper has failed if it quits, answers wrongly, leaves 50 frames in a row unanswered once it has started, or falls 500 behind. At the usual pace those are one second and ten. It's then told to cut the power, and its input is ended. The next reset that works starts another.
- The simulated robot starts again from the origin, with its arm down, whenever its helper does.
- If the helper can't be started at first, or another daemon has the socket, the daemon exits with 1. With only a file or two to spare, Stet's runtime may exit with 102 before the daemon can say that it has too few.
- SIGINT, SIGTERM and SIGHUP cut the power and end the daemon with 0. The socket's file stays, and the next daemon replaces it.
- The socket's path is checked on every tick, following links, and a relative one from the daemon's working folder even if that has moved. A path that can't be followed, as in a folder that the daemon may no longer enter, counts as gone. One miss is final: the daemon hears no more lines, and exits with 1 even if the file comes back or a signal comes too.
- If nobody reads the log, lines are lost and the robot carries on. But a helper that writes there too may block, and then it has failed. A terminal that's paused with Ctrl-S can first hold the daemon up for half a second, during which the motors lose power.

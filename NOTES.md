# Notes

## Open questions
None.

## Rules that must always hold
1. An expired request never drives a motor, even while it's easing, or if its sender or the daemon is frozen.
2. Once anyone says stop, nothing moves until someone resets it. A reset that was sent before the stop doesn't count.
3. A reset works only while every input is at neutral.
4. The robot is always stopped when the daemon starts.
5. The wheels and the arm each obey the highest-priority program that has a live request for them, and isn't shut out or held.
6. The robot never lurches: power changes by a small step on each tick, unless it's being cut.
7. The wheels slow down while the arm is raised.
8. The robot never has power for more than 100 ms after its daemon's socket has gone from its path.
9. A reset that's over a second old never ends a stop.
10. During a turn, no tick obeys a program that the turn shuts out.
11. A program that was shut out never moves a part again without first being at neutral for it, when or after it's let back in.
12. Nothing about turns ends a stop, or keeps anyone from stopping the robot.
13. A motor that's easing never gains power or changes direction.
14. A stop cuts all power at once, even in the middle of easing.
15. Among equals, a driver that keeps asking keeps control, even if the helper is briefly behind.

## Other rules
- When the last request runs out, the motors lose power at once, as they do at a stop. If another program's request takes over, power ramps from where it was to what that one asks, even if that's zero. So a robot at full power may still be slowing down 360 ms after the first one's deadline.
- A frame of easing lasts 100 ms, or until the deadline of the request that was let go if that's sooner. If one runs out, as in a freeze, the easing is over.
- A part's driver is whoever had it on the last tick. So one that lets go before the next tick eases until its deadline, even if that tick would have found its request in its last 40 ms.
- Whether a driver eases, and until when, is settled when it first lets go. A turn or a hold that begins or ends after that doesn't change it, and nor does a request that doesn't take the part.
- While the helper is behind, a driver loses its place only by letting go, even just before the first tick without power, or at a stop. A request that lapses meanwhile, or a turn or a higher priority that comes and goes, doesn't cost it that.
- An expired request isn't neutral. A program that last asked for motion blocks a reset until it sends zeros, lets go or disconnects, and the refusal names its process.
- A request for zero holds the robot still, and has its source's priority like any other.
- If the arm goes up while the wheels are fast, they slow down at the usual acceleration limit, since a jolt could tip the robot.
- The order of the sources, the tick, the acceleration limit, the raised height and the other numbers in README.md are the ones that the owner wants. They're constants in the source.
- There are no real motors.
- A request that arrives already expired still replaces its sender's last one. One that's refused doesn't.
- `stop` needs no hello, may be in any capitals, and may have anything after a space, however long. A last line counts even without its newline.
- A reset is judged on all that was sent before it. So it waits, with whatever follows it on its connection, for a round in which nothing comes, or else for 128 rounds, which is enough for Linux's default socket buffers. That wait counts toward its age, so a flood can make it too old.
- A reset that's refused for its time changes nothing, and its connection can try again.
- A reset of a robot that isn't stopped does nothing, and is answered `ok`, whatever its time.
- A booking or a cancel takes effect when the daemon hears it, and the motors follow on the next tick. So a turn that's booked and canceled between two ticks still holds those that it shut out.
- A hold goes by the requests that the daemon has heard. Unlike a reset, a cancel doesn't wait for what other programs have sent.
- A hold belongs to a connection. It lasts through stops and later turns, and can be lifted during them. It's logged once, when it begins.
- A turn's time runs while the helper is behind, and through a freeze of a second or less. A longer freeze costs it nothing from the last tick on. `ms_left` is as of the last tick.
- A turn or a hold is given as why nobody has a part only while it keeps a live request from driving. If both do, the hold is given, and of several held programs the one that connected first. A driver that's shut out or held, and leaves before the next tick, isn't said to have let go or been dropped.
- A name is 1 to 32 letters, digits, dots, dashes or underscores. Any line but a stop is at most 256 bytes with its newline, from a program or from the helper.
- There are at most 256 connections, and no more than half the daemon's limit on open files, or 16 fewer than it can still open as it starts. A newcomer is never refused: the process with the most loses its quietest, and those that never said hello go first.
- Up to 4 KB is read from each connection in a round. A tick waits for that to be handled, but for no more than 5 ms, and not for what's still to be read.
- A program that leaves 64 KB of replies unread loses later ones, but is still obeyed.
- While the helper is four frames behind, the motors get no power. It has failed if it quits, answers wrongly, is silent for a second once it has started, or falls ten seconds behind. It's then told to cut the power, its input is ended, and it's killed if it hasn't exited in a second. A reset is refused until it's gone, with all that it started, and then starts another.
- If the helper can't be started at first, or another daemon has the socket, the daemon exits with 1. With only a file or two to spare, Stet's runtime may exit with 102 before the daemon can say that it has too few.
- SIGINT, SIGTERM and SIGHUP cut the power and end the daemon with 0. The socket's file stays, and the next daemon replaces it.
- The socket's path is checked on every tick, following links, and a relative one from the daemon's working folder even if that has moved. A path that can't be followed, as in a folder that the daemon may no longer enter, counts as gone. One miss is final: the daemon hears no more lines, and exits with 1 even if the file comes back or a signal comes too.
- The log goes to standard error. If nobody reads it, lines are lost and the robot carries on. But a helper that writes there too may block, and then it has failed. A terminal that's paused with Ctrl-S can first hold the daemon up for half a second, during which the motors lose power.
- `robot drive` exits with 1 as soon as the robot is stopped, so that it doesn't block the reset. It gives that reason first, then a turn that shuts it out, and then a hold on either part.
- The simulated robot starts again from the origin, with its arm down, whenever its helper does.

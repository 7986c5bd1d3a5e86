# Notes

## Open questions
SPEC.md leaves these open. Each has the answer that the program gives today.

1. **When the last request runs out, should the motors ramp down or lose power?** They lose power at once, as they do at a stop, since a ramp would go on driving them on an expired request. If another program's request takes over, power ramps from where it was to what that one asks. So if that one asks for zero, a robot at full power is still slowing down 360 ms after the first one's deadline. A cut would keep more strictly to "never drives a motor", and less to "smooth handovers".
2. **Does an expired request count as neutral for a reset?** No. A program that last asked for motion blocks a reset until it sends zeros, lets go or disconnects, so that it can't thaw and move a robot that someone has just reset. The refusal names its process.
3. **Which source wins?** Joystick, then autonomous, then test. A joystick that asks for zero is holding the robot still, so it wins too.
4. **What if the arm goes up while the wheels are fast?** They slow down at the usual acceleration limit, rather than at once, since a jolt could tip the robot.
5. **What are the numbers?** SPEC.md gives none. The tick, the acceleration limit, the raised height and the rest are our choices, and are constants in the source.
6. **Should a reset expire, as a request does?** It doesn't. One whose sender was frozen for an hour still works, if there has been no stop since and the inputs are at neutral. It could be refused once it's a second old.
7. **Will there be real motors?** We assume not. Only the helper keeps a frame's deadline, so if it crashes or freezes, the daemon can't cut the power. Real motors would need a watchdog of their own.

## Rules that must always hold
1. An expired request never drives a motor, even if its sender, or the daemon, is frozen.
2. Once anyone says stop, nothing moves until someone resets it. A reset that was sent before the stop doesn't count.
3. A reset works only while every input is at neutral.
4. The robot is always stopped when the daemon starts.
5. The wheels and the arm each obey the highest-priority program that has a live request for them.
6. The robot never lurches: power changes by a small step on each tick, unless it's being cut.
7. The wheels slow down while the arm is raised.
8. The robot never has power for more than 100 ms after its daemon's socket has gone from its path.

## Other rules
- A request that arrives already expired still replaces its sender's last one. One that's refused doesn't.
- `stop` needs no hello, may be in any capitals, and may have anything after a space, however long. A last line counts even without its newline.
- A reset is judged on all that was sent before it. So it waits, with whatever follows it on its connection, for a round in which nothing comes, or else for 128 rounds, which is enough for Linux's default socket buffers. If a flood makes that take over a second, it's refused.
- A reset of a robot that isn't stopped does nothing, and is answered `ok`.
- A name is 1 to 32 letters, digits, dots, dashes or underscores. Any line but a stop is at most 256 bytes with its newline, from a program or from the helper.
- There are at most 256 connections, or half the daemon's limit on open files if that's fewer. A newcomer is never refused: the process with the most loses its quietest, and those that never said hello go first.
- Up to 4 KB is read from each connection in a round. A tick waits for that to be handled, but for no more than 5 ms, and not for what's still to be read.
- A program that leaves 64 KB of replies unread loses later ones, but is still obeyed.
- While the helper is four frames behind, the motors get no power. It has failed if it quits, answers wrongly, is silent for a second once it has started, or falls ten seconds behind. It's then told to cut the power, its input is ended, and it's killed if it hasn't exited in a second. A reset is refused until it's gone, and then starts another.
- If the helper can't be started at first, or another daemon has the socket, the daemon exits with 1.
- SIGINT, SIGTERM and SIGHUP cut the power and end the daemon with 0. The socket's file stays, and the next daemon replaces it.
- The socket's path is checked on every tick, following links, and a relative one from the daemon's working folder even if that has moved. A path that can't be followed, as in a folder that the daemon may no longer enter, counts as gone. One miss is final: the daemon hears no more lines, and exits with 1 even if the file comes back or a signal comes too.
- The log goes to standard error. If nobody reads it, lines are lost and the robot carries on. But a helper that writes there too may block, and then it has failed. A terminal that's paused with Ctrl-S can first hold the daemon up for half a second, during which the motors lose power.
- `robot drive` exits with 1 as soon as the robot is stopped, so that it doesn't block the reset.
- The simulated robot starts again from the origin, with its arm down, whenever its helper does.

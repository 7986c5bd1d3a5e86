#!/usr/bin/env python3
# Tests which socket and helper a command line leads to. Only the built program enforces the limits
# in package.stet, so a scene can't show that.
import contextlib, os, subprocess, sys

sys.dont_write_bytecode = True
from harness import *

QUIET = (0, "", "")


def run(line):
    """Returns the exit code, the output and the errors."""
    ran = subprocess.run([PROGRAM, *line.split()], capture_output=True, text=True, timeout=15)
    return ran.returncode, ran.stdout, ran.stderr


def shown(path="club.sock"):
    return run(f"status --socket {path}")[1]


@contextlib.contextmanager
def club(path="club.sock"):
    with running(PROGRAM, "serve", "--socket", path):
        wait_for(lambda: "height 0" in shown(path))
        assert run(f"reset --socket {path}") == QUIET
        yield


def test_book_takes_the_socket_after_its_options():
    for line, turn in [
        ("book ann --for 1m --socket club.sock", "now: ann's turn,"),
        ("book --for=1m bo --as joystick --socket=club.sock", "now: bo's turn (joystick only),"),
    ]:
        with club():
            assert (ran := run(line)) == QUIET, ran
            assert turn in shown()


def test_drive_takes_the_socket_after_its_options():
    steer = "drive --as joystick --name bo --wheels -20 20 --for 1s --socket"
    for line, driving in [
        (f"{steer} club.sock", "wheels -20 20: joystick bo"),
        (f"{steer} {os.path.abspath('club.sock')}", "wheels -20 20: joystick bo"),
        ("drive --arm 10 --socket club.sock --for 1s", "arm 10: test drive"),
    ]:
        pipes = {"stdout": subprocess.PIPE, "stderr": subprocess.PIPE, "text": True}
        with club(), running(PROGRAM, *line.split(), **pipes) as process:
            seen = set()
            while process.poll() is None:
                seen.update(shown().splitlines())
            assert (ran := (process.returncode, *process.communicate())) == QUIET, ran
            assert f"{driving} (process {process.pid}), the only live request" in seen, seen


def test_a_booking_goes_to_no_other_daemon():
    with club(), club("robot.sock"):
        refused = 'robot: can\'t reach the daemon: "./other.sock": refused\n'
        assert run("book ann --for 1m --socket other.sock") == (1, "", refused)
        assert "turn" not in shown()

        assert (ran := run("book ann --for 1m --socket club.sock")) == QUIET, ran
        assert "now: ann's turn," in shown()
        assert (ran := run("status"))[0] == 0 and "turn" not in ran[1], ran


def test_a_mistake_does_nothing_and_a_hurried_stop_stops():
    with club():
        hint = "robot: unknown option --sock. Did you mean --socket? (see --help)\n"
        assert run("book ann --for 1m --sock club.sock") == (2, "", hint)
        assert run("stop - now --socket club.sock")[0] == 2
        assert shown().startswith("running\n") and "turn" not in shown()
        assert run("STOP now --socket club.sock") == QUIET
        assert shown().startswith("stopped: ")


run_tests(globals())

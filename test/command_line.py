#!/usr/bin/env python3
# Tests which socket and helper a command line leads to. Only the built program enforces the limits
# in package.stet, so a scene can't show that.
import contextlib, itertools, os, re, socketserver, subprocess, sys, threading

sys.dont_write_bytecode = True
from harness import *

QUIET = (0, "", "")


def run(line):
    """Returns the exit code, the output and the errors."""
    ran = subprocess.run([PROGRAM, *line.split()], capture_output=True, text=True, timeout=15)
    return ran.returncode, ran.stdout, ran.stderr


def shown(path="club.sock"):
    return run(f"status --socket {path}")[1]


@contextlib.contextmanager
def club(path="club.sock"):
    with running(PROGRAM, "serve", "--socket", path):
        wait_for(lambda: "height 0" in shown(path))
        assert run(f"reset --socket {path}") == QUIET
        yield


def test_book_takes_the_socket_after_its_options():
    for line, turn in [
        ("book ann --for 1m --socket club.sock", "now: ann's turn,"),
        ("book --for=1m bo --as joystick --socket=club.sock", "now: bo's turn (joystick only),"),
    ]:
        with club():
            assert (ran := run(line)) == QUIET, ran
            assert turn in shown()


def test_drive_takes_the_socket_after_its_options():
    steer = "drive --as joystick --name bo --wheels -20 20 --for 1s --socket"
    for line, driving in [
        (f"{steer} club.sock", "wheels -20 20: joystick bo"),
        (f"{steer} {os.path.abspath('club.sock')}", "wheels -20 20: joystick bo"),
        ("drive --arm 10 --socket club.sock --for 1s", "arm 10: test drive"),
    ]:
        pipes = {"stdout": subprocess.PIPE, "stderr": subprocess.PIPE, "text": True}
        with club(), running(PROGRAM, *line.split(), **pipes) as process:
            seen = set()
            while process.poll() is None:
                seen.update(shown().splitlines())
            assert (ran := (process.returncode, *process.communicate())) == QUIET, ran
            assert f"{driving} (process {process.pid}), the only live request" in seen, seen


def test_a_booking_goes_to_no_other_daemon():
    with club(), club("robot.sock"):
        refused = 'robot: can\'t reach the daemon: "./other.sock": refused\n'
        assert run("book ann --for 1m --socket other.sock") == (1, "", refused)
        assert "turn" not in shown()

        assert (ran := run("book ann --for 1m --socket club.sock")) == QUIET, ran
        assert "now: ann's turn," in shown()
        assert (ran := run("status"))[0] == 0 and "turn" not in ran[1], ran


def test_a_mistake_does_nothing_and_a_hurried_stop_stops():
    with club():
        hint = "robot: unknown option --sock. Did you mean --socket? (see --help)\n"
        assert run("book ann --for 1m --sock club.sock") == (2, "", hint)
        assert run("stop - now --socket club.sock")[0] == 2
        assert shown().startswith("running\n") and "turn" not in shown()
        assert run("STOP now --socket club.sock") == QUIET
        assert shown().startswith("stopped: ")


# Each command that talks to a daemon, with all that it takes besides --socket, and what it then
# says. TIME is a reading of the clock.
COMMANDS = {
    "drive": (
        ["--as joystick", "--name bo", "--wheels -20 20", "--arm -5", "--for 1m"],
        ["hello joystick bo", "wheels -20 20 TIME", "arm -5 TIME", "status"],
    ),
    "stop": (["now", "drive"], ["stop"]),
    "reset": ([], ["reset TIME"]),
    "book": (["ann", "--as test", "--for 2m"], ["book ann test 120000"]),
    "cancel": (["ann"], ["cancel ann"]),
    "status": ([], ["status"]),
}

SERVE_OPTIONS = ["--helper ./recorder"]

# The last two could be taken for commands.
SOCKETS = ["robot.sock", "club.sock", "book", "STOP"]


@contextlib.contextmanager
def stand_ins():
    """Listens at all SOCKETS. Yields a check that a line says just this, at just this socket."""
    heard = []

    class StandIn(socketserver.StreamRequestHandler):
        def handle(self):
            said = []
            heard.append((self.server.server_address, said))
            for line in self.rfile:
                said.append(line.decode().strip())
                if line.startswith(b"hello"):
                    self.wfile.write(b"ok\n")
                elif not line.startswith((b"wheels", b"arm")):
                    self.wfile.write(b"error heard\n")  # A refusal ends any command, even drive.

    def check(line, path, expected):
        heard.clear()
        assert (ran := run(line)) == (1, "", "robot: refused: heard\n"), (line, ran)
        assert [where for where, _ in heard] == [path], (line, heard)
        pattern = "\n".join(expected).replace("TIME", r"\d+")
        assert re.fullmatch(pattern, "\n".join(heard[0][1])), (line, heard)

    with contextlib.ExitStack() as stack:
        for path in SOCKETS:
            with contextlib.suppress(FileNotFoundError):
                os.remove(path)
            server = stack.enter_context(socketserver.UnixStreamServer(path, StandIn))
            stack.callback(os.remove, path)
            threading.Thread(target=server.serve_forever, args=[0.02]).start()
            stack.callback(server.shutdown)
        yield check


def orders(command, pieces, path):
    """Yields the command with its pieces in every order, and any --socket in every place."""
    for order in itertools.permutations(pieces):
        words = [command, *order]
        if path is None:
            yield " ".join(words)
        else:
            for at in range(len(words) + 1):
                yield " ".join([*words[:at], f"--socket {path}", *words[at:]])


def spellings(line):
    """Returns the line as it is, and as --name=value but for --wheels, which has two values."""
    return sorted({line, re.sub(r"(--(?!wheels)\w+) ", r"\1=", line)})


def test_every_command_and_option_in_the_help_is_tried_here():
    taken = {command: pieces for command, (pieces, _) in COMMANDS.items()}
    taken |= {"serve": SERVE_OPTIONS, "motors": []}
    assert set(re.findall(r"^  (\w+)", run("--help")[1], re.MULTILINE)) == set(taken)
    for command, pieces in taken.items():
        listed = set(re.findall(r"--[\w-]+", run(f"{command} --help")[1]))
        assert listed == {"--socket", "--help", *re.findall(r"--[\w-]+", " ".join(pieces))}, command


def test_in_any_order_a_command_says_the_same_to_just_its_own_socket():
    with stand_ins() as check:
        for command, (pieces, expected) in COMMANDS.items():
            for path in [None, "club.sock"]:
                for order in orders(command, pieces, path):
                    for line in spellings(order):
                        check(line, path or "robot.sock", expected)


def test_a_socket_or_a_name_may_look_like_another_part_of_the_line():
    with stand_ins() as check:
        for path in SOCKETS:
            for name in [*COMMANDS, "serve", "STOP", "help", "-5"]:
                for line in orders("book", [name, "--for 1m"], path):
                    check(line, path, [f"book {name} any 60000"])
                for line in orders("cancel", [name], path):
                    check(line, path, [f"cancel {name}"])

            for name in ["--socket", "--help", "--"]:
                check(f"book --for 1m --socket {path} -- {name}", path, [f"book {name} any 60000"])
                check(f"cancel --socket {path} -- {name}", path, [f"cancel {name}"])
                for line in orders("drive", [f"--name={name}", "--arm 1"], path):
                    check(line, path, [f"hello test {name}", "arm 1 TIME", "status"])


def test_every_way_of_typing_a_stop_reaches_its_socket():
    afterwords = [[], ["the", "arm"], *([word] for word in [*COMMANDS, "serve", "STOP", "help"])]
    with stand_ins() as check:
        for verb, words in itertools.product(["stop", "STOP", "sToP"], afterwords):
            for path in [None, *SOCKETS]:
                option = f"--socket {path}" if path else ""
                for line in [
                    *orders(verb, words, path),
                    " ".join([option, "--", verb, *words]),
                    " ".join([option, verb, "--", *words]),
                ]:
                    check(line, path or "robot.sock", ["stop"])


def test_in_any_order_serve_has_just_its_own_socket_and_helper():
    for path, pieces in itertools.product([None, "club.sock", "book"], [[], SERVE_OPTIONS]):
        for order in orders("serve", pieces, path):
            for line in spellings(order):
                for name in [*SOCKETS, "helper.pid"]:
                    with contextlib.suppress(FileNotFoundError):
                        os.remove(name)

                own = path or "robot.sock"
                with running(PROGRAM, *line.split(), stderr=subprocess.DEVNULL) as process:
                    wait_for(lambda: process.poll() is not None or "height 0" in shown(own))
                    assert [name for name in SOCKETS if os.path.exists(name)] == [own], line
                    assert "height 0" in shown(own), line
                    assert os.path.exists("helper.pid") == ("--helper" in line), line
                    assert ("helper: x=" in shown(own)) == ("--helper" not in line), line


run_tests(globals())

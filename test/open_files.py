#!/usr/bin/env python3
# Tests daemons that start with few files to spare.
import contextlib, os, resource, signal, subprocess, sys

sys.dont_write_bytecode = True
from harness import *

_, most_files = resource.getrlimit(resource.RLIMIT_NOFILE)
resource.setrlimit(resource.RLIMIT_NOFILE, (most_files, most_files))

# The daemon mustn't inherit what this script did.
for number in map(int, os.listdir("/proc/self/fd")):
    with contextlib.suppress(OSError):
        os.set_inheritable(number, number <= 2)


def with_files(limit, inherited):
    """Returns Popen's options for this limit, with this many open besides the standard streams."""

    def prepare():
        for _ in range(inherited):
            os.set_inheritable(os.open("/dev/null", os.O_RDONLY), True)
        resource.setrlimit(resource.RLIMIT_NOFILE, (limit, limit))

    return {"preexec_fn": prepare, "close_fds": False}


def test_idle_connections_dont_keep_a_stop_from_a_daemon_that_inherited_files():
    for limit, inherited, idle in [(64, 20, 40), (1024, 800, 300)]:
        with daemon(**with_files(limit, inherited)), contextlib.ExitStack() as others:
            others.enter_context(driver("test", "50"))
            wait_for(lambda: status()["left"] == 50)
            for _ in range(idle):
                others.enter_context(connect())
            assert robot("stop") == 0, limit
            wait_for(lambda: frames()[-1][1:] == (0, 0, 0, 0, 0))


def starts_with(limit, inherited):
    """Checks that the daemon refuses to start, or else works in a crowd, and returns which."""
    case = (limit, inherited)

    # A path with a folder in it, and a log that's a pipe, each take more files.
    command = [PROGRAM, "serve", "--socket", os.path.abspath("robot.sock")]
    with contextlib.ExitStack() as stack:
        options = with_files(limit, inherited)
        process = stack.enter_context(running(*command, stderr=subprocess.PIPE, **options))
        first_line = process.stderr.readline()
        if not first_line.endswith(b"stopped: the daemon started\n"):
            assert process.wait(15) == 1, case
            assert b"too few files" in first_line + process.stderr.read(), case
            return False

        assert robot("reset") == 0, case
        ann = stack.enter_context(driver("test", "5"))
        wait_for(lambda: status()["left"] == 5)
        for _ in range(limit - inherited):
            stack.enter_context(connect())
        assert robot("status") == 0 and ann.poll() is None, case
        assert robot("stop") == 0 and status()["stopped"].endswith("said stop"), case
        return True


def test_whatever_its_files_a_daemon_hears_a_stop_or_refuses_to_start():
    for inherited in [0, 1, 20, 800]:
        for free in [*range(12, 34), 48, 64, 224, 270, 280, 290]:
            has_started = starts_with(inherited + free, inherited)

            # A thread of Stet's opens two files, before or after the daemon counts them.
            if free not in [28, 29]:
                assert has_started == (free >= 30), (free, inherited)


def test_with_the_fewest_files_a_crowd_leaves_enough_to_replace_a_helper():
    options = {"path": os.path.abspath("robot.sock"), "stderr": subprocess.PIPE}
    with daemon(**options, **with_files(30, 0)), contextlib.ExitStack() as crowd:
        os.kill(helper_pid(), signal.SIGKILL)
        wait_for(lambda: status()["stopped"] is not None and is_helper_gone())
        for _ in range(600):
            crowd.enter_context(connect())
        wait_for(lambda: robot("reset") == 0)
        wait_for(lambda: status()["arm_height"] == 0)


def test_a_crowd_cant_shut_out_a_stop_by_using_up_the_daemons_files():
    for files in [64, 128, 256, 280, 512]:
        with daemon(**with_files(files, 0)), contextlib.ExitStack() as crowd:
            for _ in range(600):
                crowd.enter_context(connect())
            assert robot("stop") == 0 and robot("reset") == 0, files


def test_a_crowd_cant_make_the_daemon_miss_its_socket():
    path = os.path.abspath("robot.sock")  # Checking a path with a folder in it takes a file.
    for files in [32, 48, 64, 80, 128]:
        with daemon(path=path, **with_files(files, 0)) as process, contextlib.ExitStack() as crowd:
            process.send_signal(signal.SIGSTOP)
            for _ in range(600):
                # That's enough for ticks to fall due in the middle of a round.
                crowd.enter_context(connect()).sendall(b"status\n" * 1000)
            process.send_signal(signal.SIGCONT)
            assert robot("stop") == 0 and process.poll() is None, files


run_tests(globals())

#!/usr/bin/env python3
# Tests daemons that start with few files to spare.
import contextlib, os, resource, sys

sys.dont_write_bytecode = True
from harness import *

_, most_files = resource.getrlimit(resource.RLIMIT_NOFILE)
resource.setrlimit(resource.RLIMIT_NOFILE, (most_files, most_files))


def with_files(limit, inherited):
    """Returns Popen's options for this limit, with this many open besides the standard streams."""

    def prepare():
        for _ in range(inherited):
            os.set_inheritable(os.open("/dev/null", os.O_RDONLY), True)
        resource.setrlimit(resource.RLIMIT_NOFILE, (limit, limit))

    return {"preexec_fn": prepare, "close_fds": False}


def test_idle_connections_dont_keep_a_stop_from_a_daemon_that_inherited_files():
    for limit, inherited, idle in [(64, 20, 40), (1024, 800, 300)]:
        with daemon(**with_files(limit, inherited)), contextlib.ExitStack() as others:
            others.enter_context(driver("test", "50"))
            wait_for(lambda: status()["left"] == 50)
            for _ in range(idle):
                others.enter_context(connect())
            assert robot("stop") == 0, limit
            wait_for(lambda: frames()[-1][1:] == (0, 0, 0, 0, 0))


run_tests(globals())

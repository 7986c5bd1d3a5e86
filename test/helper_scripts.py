#!/usr/bin/env python3
# Tests helpers that are scripts, where the motor belongs to a process that the script started.
import contextlib, os, signal, sys

sys.dont_write_bytecode = True
from harness import *


@contextlib.contextmanager
def under_way(line):
    """Drives with a script that runs this line. Gives the daemon, and the script's process id."""
    write_program("script", f"#!/bin/bash\necho $$ > script.pid\n{line}\nexit\n")
    set_answer("0\n")
    with daemon("./script") as process, driver("test", "10"):
        wait_for(lambda: open("power").read() == "10")
        yield process, int(open("script.pid").read())


def test_a_motor_is_turned_off_when_its_script_is_ended():
    with under_way("./bridge") as (_, script):
        first = helper_pid()
        os.kill(script, signal.SIGTERM)
        wait_for(is_helper_gone)
        assert open("power").read() == "0"
        assert status()["stopped"] == "the motor helper quit"

        wait_for(lambda: robot("reset") == 0)
        wait_for(lambda: status()["arm_height"] == 0)
        assert helper_pid() != first


run_tests(globals())

#!/usr/bin/env python3
# Tests helpers that are scripts, where the motor belongs to a process that the script started.
import contextlib, os, signal, sys, time

sys.dont_write_bytecode = True
from harness import *


@contextlib.contextmanager
def under_way(line):
    """Drives with a script that runs this line. Gives the daemon, and the script's process id."""
    write_program("script", f"#!/bin/bash\necho $$ > script.pid\n{line}\nexit\n")
    set_answer("0\n")
    with daemon("./script") as process, driver("test", "10"):
        wait_for(lambda: open("power").read() == "10")
        yield process, int(open("script.pid").read())


def test_a_motor_is_turned_off_when_its_script_is_ended():
    with under_way("./bridge") as (_, script):
        first = helper_pid()
        os.kill(script, signal.SIGTERM)
        wait_for(is_helper_gone)
        assert open("power").read() == "0"
        assert status()["stopped"] == "the motor helper quit"

        wait_for(lambda: robot("reset") == 0)
        wait_for(lambda: status()["arm_height"] == 0)
        assert helper_pid() != first


# The ways that a script may run the real helper. The last leaves the script's process group.
SCRIPTS = ["{}", "tee >({}) > frames.log", "cat | {}", "setsid --wait {}"]

ENDINGS = [
    "term script",
    "kill script",
    "term daemon",
    "kill daemon",
    "lose socket",
    "answer wrongly",
    "term script, term daemon",
    "term script, kill daemon",
]


def bring_about(ending, process, script):
    steps = {
        "term script": lambda: os.kill(script, signal.SIGTERM),
        "kill script": lambda: os.kill(script, signal.SIGKILL),
        "term daemon": process.terminate,
        "kill daemon": process.kill,
        "lose socket": lambda: os.remove("robot.sock"),
        "answer wrongly": lambda: set_answer("101\n"),
    }
    for step in ending.split(", "):
        steps[step]()
        time.sleep(0.05)


def wait_until_done_with(ending, process):
    """Waits for the helper to be gone, and for the daemon to exit or else to allow a reset."""
    codes = {"term daemon": 0, "kill daemon": -9, "lose socket": 1}
    code = codes.get(ending.split(", ")[-1])
    if code is not None:
        assert process.wait(15) == code
        wait_for(is_helper_gone)
        return

    # The reset can't start another helper, which would hide what this one left its motor at.
    os.chmod("script", 0o644)
    wait_for(lambda: ask(f"reset {now()}").startswith("error the motor helper didn't start"))
    assert is_helper_gone(), ending


def test_however_a_script_ends_what_it_started_gets_to_exit_and_nothing_waits_longer():
    write_program("prompt", BRIDGE + "set_power('0, and exited')\n")
    for line in SCRIPTS:
        for ending in ENDINGS:
            with under_way(line.format("./prompt")) as (process, script):
                bring_about(ending, process, script)
                wait_until_done_with(ending, process)
                assert open("power").read() == "0, and exited", (line, ending)
                assert time.time() - os.path.getmtime("power") < 0.7, (line, ending)


def test_what_a_script_started_is_killed_only_after_its_second():
    write_program("lingerer", BRIDGE + "time.sleep(60)\n")
    cases = [(line, ending) for line in SCRIPTS[1:] for ending in ["term script", "term daemon"]]
    for line, ending in [(SCRIPTS[0], ending) for ending in ENDINGS] + cases:
        with under_way(line.format("./lingerer")) as (process, script):
            began = now()
            bring_about(ending, process, script)
            wait_until_done_with(ending, process)
            assert 1000 <= now() - began <= 3000, (line, ending, now() - began)
            assert open("power").read() == "0", (line, ending)


run_tests(globals())

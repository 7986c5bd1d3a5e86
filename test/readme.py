#!/usr/bin/env python3
# Runs README.md's first example as a script.
import os, re, subprocess, sys

sys.dont_write_bytecode = True
from harness import *


def test_the_first_example_runs_as_shown():
    readme = open(os.path.join(os.path.dirname(__file__), "../README.md")).read()
    example = re.search(r"```sh\n(.*?)```", readme, re.DOTALL)[1]
    os.symlink(PROGRAM, "robot")
    env = {**os.environ, "PATH": f"{os.getcwd()}:{os.environ['PATH']}"}

    # A command that fails mustn't leave the daemon running.
    script = f"trap 'kill $daemon 2> /dev/null || true; wait' EXIT\n{example}"
    ran = subprocess.run(["sh", "-ec", script], env=env, capture_output=True, text=True)
    assert (ran.returncode, ran.stderr) == (0, ""), ran
    assert re.search(r"wheels: joystick bo \(process \d+\), the highest priority", ran.stdout), ran
    assert "said stop" in ran.stdout, ran


run_tests(globals())

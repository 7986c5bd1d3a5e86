# What the scripts share. Each tests the built program, $PROGRAM, and runs in an empty folder.
import contextlib, json, os, socket, subprocess, sys, time

PROGRAM = os.environ["PROGRAM"]

# A motor helper that records its process id, and each frame with the time that it arrived.
RECORDER = f"""#!{sys.executable}
import os, sys, time
open("helper.pid", "w").write(str(os.getpid()))
with open("frames", "w", buffering=1) as frames:
    for line in sys.stdin:
        frames.write(f"{{time.clock_gettime_ns(time.CLOCK_BOOTTIME) // 10**6}} {{line}}")
        print(0, flush=True)
"""

STUBBORN = RECORDER + "time.sleep(60)\n"

# A helper that does what README.md asks and no more, for a motor that keeps its power until it's
# told otherwise. The file "power" is that motor. It answers with what's in the file "answer".
BRIDGE = f"""#!{sys.executable}
import os, select, sys, time
open("helper.pid", "w").write(str(os.getpid()))
frames = open(0, "rb", buffering=0)

def set_power(power):
    open("power.new", "w").write(str(power))
    os.rename("power.new", "power")

left = until = 0
set_power(0)
while True:
    if select.select([frames], [], [], 0.01)[0]:
        line = frames.readline()
        if not line:
            break
        left, _, until, _, _ = map(int, line.split())
        try:
            os.write(1, open("answer", "rb").read())
        except BrokenPipeError:
            break
    set_power(left if time.clock_gettime_ns(time.CLOCK_BOOTTIME) // 10**6 < until else 0)
time.sleep(0.1)  # A motor takes a moment to hear.
set_power(0)
"""


def now():
    return time.clock_gettime_ns(time.CLOCK_BOOTTIME) // 10**6


def wait_for(condition):
    deadline = now() + 15_000
    while not condition():
        assert now() < deadline, "waited too long"
        time.sleep(0.02)


def connect():
    connection = socket.socket(socket.AF_UNIX)
    connection.connect("robot.sock")
    connection.settimeout(15)
    return connection


def ask(line):
    with connect() as connection:
        connection.sendall(f"{line}\n".encode())
        return connection.makefile().readline().strip()


def status():
    return json.loads(ask("status").removeprefix("ok "))


def robot(*arguments):
    return subprocess.run([PROGRAM, *arguments], capture_output=True).returncode


def frames():
    """Returns (arrived, left, right, until, arm, arm_until) for each frame."""
    return [tuple(map(int, line.split())) for line in open("frames") if line.endswith("\n")]


def helper_pid():
    return int(open("helper.pid").read())


def is_helper_gone():
    return not os.path.exists(f"/proc/{helper_pid()}")


def write_program(name, text):
    with open(name, "w") as script:
        script.write(text)
    os.chmod(name, 0o755)


@contextlib.contextmanager
def running(*command, **options):
    process = subprocess.Popen(command, **options)
    try:
        yield process
    finally:
        process.kill()
        process.wait()


@contextlib.contextmanager
def daemon(helper="./recorder", path="robot.sock", **options):
    with running(PROGRAM, "serve", "--helper", helper, "--socket", path, **options) as process:
        wait_for(lambda: robot("status") == 0 and status()["arm_height"] is not None)
        assert status()["stopped"] == "the daemon started"
        assert robot("reset") == 0
        yield process


def driver(source, power):
    return running(PROGRAM, "drive", "--as", source, "--wheels", power, power, "--for", "1m")


def set_answer(text):
    open("answer.new", "w").write(text)
    os.rename("answer.new", "answer")


def run_tests(script):
    for name, text in [("recorder", RECORDER), ("stubborn", STUBBORN), ("bridge", BRIDGE)]:
        write_program(name, text)

    for name, test in list(script.items()):
        if name.startswith("test_"):
            print(name, flush=True)
            test()

#!/usr/bin/env python3
# Tests the built program with real processes, sockets and signals.
import contextlib, glob, os, shutil, signal, socket, subprocess, sys, time

sys.dont_write_bytecode = True
from harness import *


def test_a_frozen_sender_loses_the_wheels_and_blocks_a_reset():
    with daemon(), driver("joystick", "60") as joystick:
        wait_for(lambda: status()["left"] == 60)
        joystick.send_signal(signal.SIGSTOP)
        os.waitpid(joystick.pid, os.WUNTRACED)
        last_deadline = now() + 250
        wait_for(lambda: now() > last_deadline and status()["left"] == 0)
        assert all(until <= last_deadline for _, left, _, until, _, _ in frames() if left)

        assert robot("stop") == 0
        time.sleep(0.002)
        refusal = f"error joystick drive (process {joystick.pid}) isn't at neutral"
        assert ask(f"reset {now()}") == refusal
        joystick.kill()
        joystick.wait()
        assert robot("reset") == 0


def test_an_old_reset_is_refused():
    with daemon():
        assert robot("stop") == 0
        time.sleep(1.1)
        assert ask(f"reset {now() - 1001}").startswith("error that reset is too old")
        assert status()["stopped"] is not None and robot("reset") == 0


def test_a_handover_is_smooth():
    with daemon(), driver("autonomous", "-50"), driver("joystick", "50") as joystick:
        wait_for(lambda: status()["left"] == 50)
        joystick.send_signal(signal.SIGSTOP)
        wait_for(lambda: status()["left"] == -50)
        sent = frames()
        for before, after in zip(sent, sent[1:]):
            # On a busy machine a frame can run out, and power then starts again from nothing.
            ran_out = after[0] >= before[3]
            assert abs(after[1] - before[1]) <= 5 or after[1] == 0 or ran_out and abs(after[1]) <= 5


def test_a_driver_thats_killed_at_full_power_eases_until_its_deadline():
    with daemon(), driver("joystick", "100") as joystick:
        wait_for(lambda: status()["left"] == 100)
        joystick.kill()
        joystick.wait()
        last_deadline = now() + 250
        wait_for(lambda: frames()[-1][1] == 0)
        sent = frames()
        assert all(until <= last_deadline for _, _, _, until, _, _ in sent)
        last_full = max(at for at, frame in enumerate(sent) if frame[1] == 100)
        for at in range(last_full + 1, len(sent)):
            before, after = sent[at - 1], sent[at]
            # On a busy machine a frame can run out or the helper fall behind, which ends the easing.
            was_behind = any(frame[0] >= frame[3] - 60 for frame in sent[at - 4 : at])
            if after[0] >= before[3] or was_behind:
                break
            assert after[1] == after[2] == max(before[1] - 5, 0)


def test_a_frozen_daemon_leaves_no_power_on():
    with daemon() as process, driver("test", "60"):
        wait_for(lambda: status()["left"] == 60)
        process.send_signal(signal.SIGSTOP)
        os.waitpid(process.pid, os.WUNTRACED)
        last_deadline = now() + 100
        time.sleep(1.2)
        process.send_signal(signal.SIGCONT)
        assert status()["stopped"] == "the daemon was frozen or asleep"
        assert all(until <= last_deadline for _, left, _, until, _, _ in frames() if left)


def test_a_failed_helper_is_a_stop_and_a_reset_replaces_it():
    with daemon():
        for kind, how in [(signal.SIGSTOP, "isn't answering"), (signal.SIGKILL, "quit")]:
            pid = helper_pid()
            os.kill(pid, kind)
            wait_for(lambda: status()["stopped"] == f"the motor helper {how}")
            wait_for(lambda: not os.path.exists(f"/proc/{pid}"))
            assert robot("reset") == 0
            wait_for(lambda: status()["arm_height"] == 0)


def test_the_helper_ends_with_the_daemon_and_a_restart_is_stopped():
    for kind, code in [(signal.SIGKILL, -9), (signal.SIGTERM, 0)]:
        with daemon() as process, driver("test", "60"):
            wait_for(lambda: status()["left"] == 60)
            assert robot("serve") == 1
            process.send_signal(kind)
            assert process.wait() == code
            wait_for(is_helper_gone)
    assert frames()[-1][1:] == (0, 0, 0, 0, 0)


def power_left_on_after(ending):
    set_answer("0\n")
    with daemon("./bridge") as process, driver("test", "60"):
        wait_for(lambda: open("power").read() == "60")
        ending(process)
        wait_for(is_helper_gone)
        return int(open("power").read())


def test_however_a_helper_is_ended_it_gets_to_cut_the_power():
    for answer in ["101\n", "0\n0\n", "0 " + "x" * 300 + "\n", ""]:
        assert power_left_on_after(lambda _: set_answer(answer)) == 0, answer

    for kind in [signal.SIGKILL, signal.SIGUSR1, signal.SIGTERM, signal.SIGINT, signal.SIGHUP]:
        assert power_left_on_after(lambda process: process.send_signal(kind)) == 0, kind

    assert power_left_on_after(lambda _: os.remove("robot.sock")) == 0

    def fail_and_then(action):
        set_answer("101\n")
        wait_for(lambda: status()["stopped"] is not None)
        action()

    assert power_left_on_after(lambda process: fail_and_then(process.terminate)) == 0
    assert power_left_on_after(lambda process: fail_and_then(process.kill)) == 0


def test_a_helper_that_never_exits_doesnt_outlive_a_killed_daemon():
    with daemon("./stubborn") as process:
        process.kill()
        wait_for(is_helper_gone)


def test_a_stop_counts_from_a_program_that_reads_nothing_and_leaves():
    with daemon():
        with connect() as connection:
            connection.sendall(b"status\n" * 20_000 + b"stop")
        wait_for(lambda: status()["stopped"] == f"process {os.getpid()} said stop")


def test_replies_wait_for_a_slow_reader_but_not_without_limit():
    def replies_kept(count):
        assert robot("reset") == 0
        with connect() as connection:
            connection.sendall(b"status\n" * count + b"stop\n")
            wait_for(lambda: status()["stopped"] is not None)
            connection.settimeout(1)
            replies = b""
            with contextlib.suppress(TimeoutError):
                while more := connection.recv(1 << 16):
                    replies += more
            return replies, connection.getsockopt(socket.SOL_SOCKET, socket.SO_SNDBUF)

    with daemon():
        replies, _ = replies_kept(300)  # That's nearly 64 KB of them.
        assert replies.count(b"\n") == 301
        replies, system_buffer = replies_kept(50_000)
        assert replies.endswith(b"\n") and len(replies) < (64 << 10) + 2 * system_buffer


FLOOD = """
import socket, time
sockets = [socket.socket(socket.AF_UNIX) for _ in range(400)]
for each in sockets: each.connect("robot.sock")
print("connected", flush=True)
while True:
    for each in sockets:
        try: each.send(b"status\\n" * 1000, socket.MSG_DONTWAIT)
        except OSError: pass
    time.sleep(0.01)
"""


def test_a_flood_from_every_connection_holds_up_neither_ticks_nor_a_stop():
    with daemon(), connect() as stop_button:
        with running(sys.executable, "-c", FLOOD, stdout=subprocess.PIPE) as flood:
            flood.stdout.readline()
            time.sleep(2)
            assert status()["stopped"] is None  # A gap in the ticks would have stopped it.
            began = now()
            stop_button.sendall(b"stop\n")
            assert stop_button.recv(3) == b"ok\n"
            print("a stop in a flood took", now() - began, "ms")
            assert robot("stop") == 0


def test_a_crowd_that_books_and_cancels_holds_up_neither_ticks_nor_a_stop():
    name = "a" * 32
    burst = f"book {name} autonomous 600000\n" * 16 + "status\n" * 16 + f"cancel {name}\n"
    with daemon(stderr=subprocess.DEVNULL), contextlib.ExitStack() as stack:
        crowd = [stack.enter_context(connect()) for _ in range(250)]
        for program in crowd:
            program.sendall(b"hello test bo\nwheels 9 9 0\narm 9 0\n")
            assert program.recv(3) == b"ok\n"
        assert robot("book", name, "--for", "10m") == 0 and robot("cancel", name) == 0
        crowd[0].sendall(b"status\n")
        assert b'"turns":[],"held":["wheels","arm"]' in crowd[0].recv(4096)

        for program in crowd:
            program.sendall(burst.encode() * 50)
        assert status()["stopped"] is None  # A gap in the ticks would have stopped it.
        assert robot("stop") == 0


def test_an_idle_daemon_sleeps_between_ticks():
    with daemon() as process, connect():

        def wakes():
            fields = open(f"/proc/{process.pid}/status").read().split()
            return int(fields[fields.index("voluntary_ctxt_switches:") + 1])

        began, before = now(), wakes()
        time.sleep(1)
        ticks = (now() - began) / 20
        assert wakes() - before < 8 * ticks  # Polling every millisecond would take 20 a tick.


def test_a_log_that_nobody_reads_holds_up_nothing():
    with daemon(stderr=subprocess.PIPE):
        for _ in range(400):
            assert ask("stop") == "ok"
            time.sleep(0.002)
            assert ask(f"reset {now()}") == "ok"


def test_a_daemon_that_loses_its_socket_cuts_the_power_and_exits():
    def delete(_):
        os.remove("robot.sock")

    def rename(_):
        os.rename("robot.sock", "old.sock")

    def overwrite(_):
        open("homework", "w").close()
        os.rename("homework", "robot.sock")

    def delete_in_a_flood(others):
        flood = others.enter_context(running(sys.executable, "-c", FLOOD, stdout=subprocess.PIPE))
        flood.stdout.readline()
        time.sleep(0.1)
        os.remove("robot.sock")

    for lose, left in [
        (delete, []),
        (rename, ["old.sock"]),
        (overwrite, ["robot.sock"]),
        (delete_in_a_flood, []),
    ]:
        with daemon(stderr=subprocess.PIPE) as process, contextlib.ExitStack() as others:
            ann = others.enter_context(driver("autonomous", "60"))
            wait_for(lambda: status()["left"] == 60)
            lose(others)
            lost_at = now()
            assert process.wait(15) == 1 and ann.wait(15) == 1
            assert b"socket is gone from robot.sock\n" in process.stderr.read()
            assert is_helper_gone()
            assert all(until <= lost_at + 100 for _, _, _, until, _, _ in frames())
            assert frames()[-1][1:] == (0, 0, 0, 0, 0)
            assert glob.glob("*.sock") == left
        for name in left:
            os.remove(name)


def test_a_daemon_that_loses_its_sockets_folder_exits():
    option = ["--socket", "run/robot.sock"]
    for lose in [lambda: shutil.rmtree("run"), lambda: os.rename("run", "ran")]:
        os.mkdir("run")
        with running(PROGRAM, "serve", *option, stderr=subprocess.PIPE) as process:
            wait_for(lambda: robot("status", *option) == 0)
            lose()
            assert process.wait(15) == 1
            assert b"socket is gone from run/robot.sock\n" in process.stderr.read()
            assert not os.path.exists("run")


def test_a_daemon_doesnt_take_a_second_ones_socket_for_its_own():
    with daemon() as first:
        first.send_signal(signal.SIGSTOP)  # It never sees the path empty.
        os.waitpid(first.pid, os.WUNTRACED)
        os.remove("robot.sock")
        with running(PROGRAM, "serve"):
            wait_for(lambda: robot("status") == 0)
            first.send_signal(signal.SIGCONT)
            assert first.wait(15) == 1
            assert status()["stopped"] == "the daemon started" and robot("reset") == 0


def test_a_daemon_doesnt_adopt_what_replaces_its_socket_as_it_starts():
    for kind in ["file", "dead socket", "live socket"] * 20:
        with contextlib.suppress(FileNotFoundError):
            os.remove("robot.sock")
        with socket.socket(socket.AF_UNIX) as usurper:
            if kind == "file":
                open("usurper", "w").close()
            else:
                usurper.bind("usurper")
            if kind == "live socket":
                usurper.listen()

            with running(PROGRAM, "serve", stderr=subprocess.DEVNULL) as process:
                while not os.access("robot.sock", os.F_OK):
                    assert process.poll() is None
                os.rename("usurper", "robot.sock")
                assert process.wait(15) == 1, kind


def test_a_sockets_permissions_and_times_dont_matter():
    with daemon(), driver("autonomous", "60"):
        os.chmod("robot.sock", 0o770)
        os.utime("robot.sock")
        time.sleep(0.2)
        wait_for(lambda: status()["left"] == 60)
        assert robot("stop") == 0


def test_a_log_thats_full_or_closed_doesnt_keep_a_daemon_with_no_socket_from_exiting():
    for is_closed in [False, True]:
        with daemon(stderr=subprocess.PIPE) as process:
            if is_closed:
                process.stderr.close()
            else:
                pipe = f"/proc/self/fd/{process.stderr.fileno()}"
                log = os.open(pipe, os.O_WRONLY | os.O_NONBLOCK)
                with contextlib.suppress(BlockingIOError):
                    while True:
                        os.write(log, b"x")
                os.close(log)
            os.remove("robot.sock")
            assert process.wait(15) == 1


run_tests(globals())

#!/usr/bin/env python3
"""Checks which real processes the auditor finds."""
import ctypes
import re
import subprocess

from harness import PROGRAM, audit, daemon, expect, run_tests


def test_children_of_every_thread_are_found_and_zombies_are_not():
    with daemon("""
        started = threading.Event()
        def other_thread():
            spawn()
            started.set()
            time.sleep(60)
        threading.Thread(target=other_thread).start()
        started.wait()
        spawn()
        zombie = spawn("true")
        os.waitid(os.P_PID, zombie.pid, os.WEXITED | os.WNOWAIT)
        ready()
    """) as (pid, _):
        assert audit("inspect", pid, status=0) == "0 findings in 3 processes.\n"


def test_the_family_is_left_as_it_was_and_outsiders_are_left_out():
    with daemon("""
        fcntl.flock(leaky("outer.lock"), fcntl.LOCK_EX)
        outsider = spawn()
        if os.fork() == 0:
            ready(os.getpid(), outsider.pid, spawn().pid)
        time.sleep(60)
    """) as (pid, [root, outsider, child]):
        output = audit("inspect", root, status=1)
        expect(output, f"({root}): fd 3", f"cat ({child})", "1 finding in 2 processes.")
        assert f"({pid})" not in output and f"({outsider})" not in output, output
        assert audit("inspect", root, status=1) == output


def test_a_family_that_never_stops_changing():
    with daemon("""
        def churn():
            while True:
                spare = leaky("spare", os.O_RDONLY)
                os.set_inheritable(spare, False)
                spawn("sh", "-c", "sleep 0.0$(($$ % 9)); exit").wait()
                os.close(spare)
                threading.Thread(target=time.sleep, args=[0.01]).start()
        fcntl.flock(leaky("churn.lock"), fcntl.LOCK_EX)
        steady = spawn()
        for _ in range(8):
            threading.Thread(target=churn).start()
        ready(steady.pid)
    """) as (pid, [steady]):
        for _ in range(40):
            output = audit("inspect", pid, status=1)
            expect(output, "1. [high] Exclusive lock", f"cat ({steady}): fd 3, strong")
            assert output.count("churn.lock\n") == 1 and "Warning" not in output, output


def test_descriptors_that_close_while_they_are_read():
    with daemon("""
        print(flush=True)
        while True:
            fds = [leaky("brief") for _ in range(10)] + [fd for _ in range(5) for fd in os.pipe()]
            time.sleep(0.0001)
            for fd in fds:
                os.close(fd)
            time.sleep(0.0001)
    """) as (pid, _):
        for _ in range(60):
            assert audit("inspect", pid, status=0) == "0 findings in 1 process.\n"


def test_a_family_that_cannot_be_read_gets_no_all_clear():
    def give_up_ptrace():  # Root could read it otherwise. For anyone else, this does nothing.
        PR_CAPBSET_DROP, CAP_SYS_PTRACE = 24, 19
        ctypes.CDLL(None).prctl(PR_CAPBSET_DROP, CAP_SYS_PTRACE, 0, 0, 0)

    with daemon("""
        PR_SET_DUMPABLE = 4
        ctypes.CDLL(None).prctl(PR_SET_DUMPABLE, 0, 0, 0, 0)
        ready()
    """) as (pid, _):
        run = subprocess.run([PROGRAM, "inspect", str(pid)], capture_output=True, text=True,
                             preexec_fn=give_up_ptrace)
        expect(run.stdout, f"Warning: process {pid}", "permission denied", "there may be more")
        assert run.returncode == 3 and run.stderr == "", run


def test_a_file_with_a_very_long_path_hides_no_other_descriptor():
    with daemon("""
        fcntl.flock(leaky("near.lock"), fcntl.LOCK_EX)
        os.chdir(HERE)
        for _ in range(20):
            os.mkdir("d" * 250)
            os.chdir("d" * 250)
        deep = os.open("deep.lock", os.O_RDWR | os.O_CREAT)
        os.set_inheritable(deep, True)
        fcntl.flock(deep, fcntl.LOCK_EX)
        os.chdir("/")
        ready(spawn().pid)
    """) as (pid, [worker]):
        output = audit("inspect", pid, status=1)
        expect(output, "1. [high] Exclusive lock on file /", "near.lock\n", f"({pid}). The trail ends there",
               f"Warning: process {pid}: its descriptor 4 couldn't be read.\n",
               f"Warning: process {worker}: its descriptor 4 couldn't be read.\n", "1 finding in 2 processes.")
        assert "denied" not in output and output.count("Warning") == 2, output
        audit("inspect", pid, "--intended", "file */near.lock", status=3)


# Each of a worker's links in /proc that can have a long path, and what a warning would call it.
LINKS = [
    ("os.open(name, os.O_RDWR | os.O_CREAT)", "its descriptor 3"),
    ("os.mkdir(name); os.open(name, os.O_RDONLY)", "its descriptor 3"),
    ("os.mkfifo(name); os.open(name, os.O_RDWR)", "its descriptor 3"),
    ("os.open(name, os.O_RDWR | os.O_CREAT); os.unlink(name)", "its descriptor 3"),
    ("os.mkdir(name); folder = name", "its working folder"),
    ("shutil.copy('/bin/sleep', name); program = f'./{name}'; folder = '.'", "its working folder"),
]


def test_any_link_of_any_length_costs_only_itself_and_a_true_warning():
    for serial, (making, subject) in enumerate(LINKS):
        for length in [4000, 4095, 4096, 4097, 9000]:
            with daemon(f"""
                import shutil
                os.chdir(HERE)
                left = {length} - len(HERE)
                while left > 250:
                    os.makedirs("e" * 199, exist_ok=True)
                    os.chdir("e" * 199)
                    left -= 200
                name, folder, program = "{serial}" * (left - 1), "/", "sleep"
                {making}
                if os.path.lexists("/proc/self/fd/3"):
                    os.set_inheritable(3, True)
                fcntl.flock(leaky("beside.lock"), fcntl.LOCK_EX)
                worker = spawn("sleep", "60", executable=program, cwd=folder)
                os.chdir("/")
                ready(worker.pid)
            """) as (pid, [worker]):
                output = audit("inspect", pid, status=1)
                expect(output, "1. [high] Exclusive lock on file /", "beside.lock\n")
                warnings = set(re.findall(r"^Warning: process \d+: (.*)", output, re.M))
                assert warnings <= {f"{subject} couldn't be read."} and "denied" not in output, output
                if length == 4000:
                    assert not warnings, output
                if length == 9000:
                    expect(output, f"Warning: process {worker}: {subject}")
                if subject == "its descriptor 3":
                    assert warnings or f"({worker}): fd 3" in output, output


def test_only_a_running_process_can_be_inspected():
    expect(audit("inspect", 2**22 + 1, status=2), "no process 4194305 is running")
    audit("inspect", 0, status=2)
    with daemon("""
        threading.Thread(target=lambda: ready(threading.get_native_id())).start()
    """) as (_, [thread]):
        expect(audit("inspect", thread, status=2), "is a thread")


run_tests(globals())

#!/usr/bin/env python3
"""Has the auditor launch daemons. Each runs until the file "alive" is removed, or for a minute."""
import os
import re
import subprocess
import time

from harness import PROGRAM, audit, default_signals, expect, launch, python, run_tests

LINGER = """
def linger():
    for _ in range(600):
        if os.path.exists(f"{HERE}/alive"):
            time.sleep(0.1)
    os._exit(0)
"""

# One process, which lasts as long as this script.
IDLE = f"tail --pid={os.getpid()} -f /dev/null >/dev/null 2>&1"


def test_a_daemon_that_forks_twice_is_followed_and_left_running():
    output = audit("launch", "--settle", "3s", "--output", "log", "--", *python(LINGER, """
if os.fork(): os._exit(0)
os.setsid()
if os.fork(): os._exit(0)
fcntl.flock(leaky("daemon.lock"), fcntl.LOCK_EX)
if os.fork(): print(os.getpid(), file=sys.stderr, flush=True)
linger()
"""), status=1)
    pid = int(open("log").read())
    expect(output, "daemon.lock", f"({pid}). The trail ends there: its parent has exited.",
           "1 finding in 2 processes.")
    assert re.search(rf"Left running: \S+ \({pid}\)", output), output
    time.sleep(0.2)
    expect(audit("inspect", pid, status=1), "1 finding in 2 processes.")


def test_the_auditor_leaks_nothing_into_the_daemon():
    script = f"cd /; {IDLE}; true"
    with open("alive") as held:
        run = subprocess.run([PROGRAM, "launch", "sh", "-c", script], pass_fds=[held.fileno()],
                             stdout=subprocess.PIPE, text=True, preexec_fn=default_signals)
    expect(run.stdout, "0 findings in 2 processes.")
    assert run.returncode == 0


def test_children_of_the_shell_that_ran_the_auditor_are_outsiders():
    script = f'{IDLE} & (sleep 1; {IDLE} &) & exec "$0" launch --settle 3s -- sh -c "exec {IDLE}"'
    run = subprocess.run(["sh", "-c", script, PROGRAM], stdout=subprocess.PIPE, text=True)
    expect(run.stdout, "0 findings in 1 process.", "may not be the daemon's")
    assert run.returncode == 3


def test_a_daemon_that_detaches_during_the_inspection_is_never_lost():
    for delay in range(0, 120, 8):
        script = f"cd /; sleep 0.{delay:03}; {IDLE} & exit"
        run = subprocess.run([PROGRAM, "launch", "--settle", "50ms", "sh", "-c", script],
                             capture_output=True, text=True)
        assert "Left running" in run.stdout or "was orphaned" in run.stdout, run


def test_a_daemon_that_fails_at_once_or_is_missing_is_an_error():
    expect(audit("launch", "--", "sh", "-c", "exit 7", status=2), "sh exited with 7")
    expect(audit("launch", "./missing", status=2), "can't start ./missing")


def test_a_daemon_that_exits_with_0_and_leaves_nothing_is_an_error():
    assert audit("launch", "true", status=2) == (
        "inherit-audit: true exited with 0, and left nothing to inspect\n")


def test_a_program_that_cannot_be_run_leaves_an_old_output_as_it_was():
    for name, text in [("daemon.sh", "#!/missing\n"), ("old.log", "an earlier run\n")]:
        with open(name, "w") as file:
            file.write(text)
    for mode in [0o644, 0o755]:
        os.chmod("daemon.sh", mode)
        output = audit("launch", "--output", "old.log", "./daemon.sh", status=2)
        assert "can't start ./daemon.sh: " in output and "old.log" not in output, output
        assert open("old.log").read() == "an earlier run\n"


def test_an_output_that_cannot_be_opened_is_named_and_nothing_is_launched():
    os.mkdir("folder")
    for path, reason in [("missing/log", "no such file or folder"), ("folder", "it's a folder")]:
        output = audit("launch", "--output", path, "sh", "-c", "touch started; sleep 2", status=2)
        expect(output, f"inherit-audit: can't open {path} for the daemon's output: {reason}\n")
        assert "can't start" not in output and not os.path.exists("started"), output


def test_whichever_of_the_program_and_the_output_is_at_fault_is_named():
    with open("no-interpreter", "w") as script:
        script.write("#!/missing\n")
    os.chmod("no-interpreter", 0o755)
    os.mkfifo("unread")
    os.symlink("loop", "loop")
    os.symlink("missing/log", "dangling")
    for path in [".", "alive/log", "unread", "loop", "dangling", "n" * 300, "/proc/version", "/sys/log",
                 "/dev/stdout", "missing/."]:
        output = audit("launch", "--output", path, "sh", "-c", "touch started", status=2)
        assert f"can't open {path} " in output and not os.path.exists("started"), output
    for path in ["new.log", "alive", "/dev/null"]:
        for program in ["./missing", "./alive", "./no-interpreter"]:
            output = audit("launch", "--output", path, program, status=2)
            assert f"can't start {program}: " in output and "can't open" not in output, output
    audit("launch", "--output", "unmade.log", "./missing", status=2)
    assert not os.path.exists("unmade.log")


def test_a_daemon_that_is_killed_and_leaves_one_worker_with_its_lock():
    output = launch("sh", "-c", "exec 9>killed.lock; flock 9; cd /; sleep 30 & kill -KILL $$", status=1)
    expect(output, "1. [medium] Exclusive lock on file /", "killed.lock", "The evidence for that is thin.",
           "whatever passed it down has exited", "1 finding in 1 process.")
    assert re.search(r"^Warning: .* was killed by signal 9\.$", output, re.M), output


def test_a_daemon_that_fails_and_leaves_a_worker():
    output = launch("sh", "-c", "cd /; sleep 30 & exit 7", status=3)
    expect(output, "0 findings in 1 process.")
    assert re.search(r"^Warning: .* exited with 7\.$", output, re.M), output


def test_a_daemon_that_fails_at_any_moment_of_the_inspection_gets_no_all_clear():
    for delay in range(0, 160, 8):
        script = f"cd /; {IDLE} & sleep 0.{delay:03}; exit 7"
        run = subprocess.run([PROGRAM, "launch", "--settle", "50ms", "sh", "-c", script],
                             capture_output=True, text=True)
        outlasted = "Left running: sh (" in run.stdout
        assert outlasted or ("exited with 7" in run.stdout and run.returncode in (1, 3)), run


def test_a_daemon_that_is_only_stopped_has_not_failed():
    assert "Warning" not in launch("sh", "-c", "cd /; sleep 30 & kill -STOP $$", status=0)


def test_a_daemon_that_locks_and_then_detaches():
    output = launch("sh", "-c", "exec 9>detached.lock; flock 9; cd /; sleep 30 & exit 0", status=0)
    assert output.startswith("0 findings in 1 process.\n"), output


open("alive", "w").close()
try:
    run_tests(globals())
finally:
    os.remove("alive")

#!/usr/bin/env python3
"""Passes real signal settings and working folders down, and checks who is blamed."""
import os
import signal
import sys

from harness import audit, daemon, expect, launch, run_tests


def test_a_worker_that_ignores_a_request_to_stop():
    with daemon("""
        signal.pthread_sigmask(signal.SIG_BLOCK, [signal.SIGTERM, signal.SIGUSR1])
        signal.signal(signal.SIGHUP, signal.SIG_IGN)
        ready(spawn().pid)
    """) as (pid, [worker]):
        expect(audit("inspect", pid, status=1), "1. [high] Blocked SIGUSR1, SIGTERM",
               "2. [medium] Ignored SIGHUP", "Probably passed down by", "2 findings")
        os.kill(int(worker), signal.SIGTERM)
        expect(audit("inspect", pid, status=1), "has been asked to stop")


def test_a_worker_that_is_deaf_to_a_reload_while_the_daemon_is_in_sigwait():
    output = launch("--output", "worker", "--settle", "3s", sys.executable, "-c", """
import os, signal, subprocess
os.chdir("/")
signal.pthread_sigmask(signal.SIG_SETMASK, [signal.SIGHUP])
workers = [subprocess.Popen(["sleep", "30"]) for _ in range(3)]
workers[0].send_signal(signal.SIGHUP)
print(workers[0].pid, flush=True)
signal.sigtimedwait([signal.SIGHUP], 30)
""", status=1)
    expect(output, "1. [low] Blocked SIGHUP\n", "The evidence for that is thin.", "1 finding in 4 processes.",
           f"└─ sleep ({int(open('worker').read())}): has it, thin")
    assert output.count("has it") == 1, output


def test_a_mask_from_one_thread():
    with daemon("""
        def other_thread():
            signal.pthread_sigmask(signal.SIG_BLOCK, [signal.SIGUSR2])
            ready(spawn().pid)
        threading.Thread(target=other_thread).start()
    """) as (pid, _):
        expect(audit("inspect", pid, status=1), "Blocked SIGUSR2", "only some of the parent's threads")


def test_a_working_folder_that_is_then_deleted():
    os.mkdir("release")
    with daemon("""
        os.chdir(f"{HERE}/release")
        workers = [spawn(), spawn(cwd="/")]
        ready(workers[0].pid)
    """) as (pid, [worker]):
        expect(audit("inspect", pid, status=1), f"1. [low] Working folder {os.getcwd()}/release",
               f"cat ({worker})", "1 finding in 3 processes.")
        os.rmdir("release")
        expect(audit("inspect", pid, status=1), "1. [medium] Deleted working folder")


def test_a_closed_pipe_comes_before_a_deleted_working_folder():
    with daemon("""
        os.mkdir(f"{HERE}/old")
        os.chdir(f"{HERE}/old")
        reader, writer = os.pipe()
        workers = [subprocess.Popen(["sleep", "30"], pass_fds=[writer]) for _ in range(2)]
        os.close(writer)
        os.rmdir(f"{HERE}/old")
        ready()
    """) as (pid, _):
        pipe, folder, summary = audit("inspect", pid, status=1).split("\n\n")
        expect(pipe, "1. [medium] Open write end of a pipe", f"({pid}) may once have had it", "sleep x2 (")
        expect(folder, "2. [medium] Deleted working folder", "sleep x2 (")
        assert summary == "2 findings in 3 processes.\n"


def test_a_busy_shell_script_is_not_reported_for_what_it_blocks_as_it_starts_a_command():
    with open("daemon.sh", "w") as script:
        script.write("""cd /
work='for i in $(seq 4000); do /bin/true; done'
for n in 1 2 3 4; do sh -c "$work" & done
eval "$work"
wait
""")
    for _ in range(20):
        expect(launch("--settle", "300ms", "--min-rank", "medium", "sh", "daemon.sh", status=0),
               "0 findings in ")


def test_a_worker_that_keeps_every_signal_blocked_is_reported_busy_or_idle():
    for work in ["time.sleep(60)", "[subprocess.run('true') for _ in range(60_000)]"]:
        with daemon(f"""
            signal.pthread_sigmask(signal.SIG_BLOCK, signal.valid_signals())
            ready(spawn(sys.executable, "-c", "import subprocess, time; {work}").pid)
        """) as (pid, [worker]):
            expect(audit("inspect", pid, "--expand", status=1),
                   "1. [high] Blocked SIGHUP, SIGINT, SIGQUIT, SIGTERM and ", f"({worker}): has it, likely")


run_tests(globals())

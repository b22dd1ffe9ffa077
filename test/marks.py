#!/usr/bin/env python3
"""Marks real leaks as intended, and checks what's still reported."""
from harness import audit, daemon, expect, launch, run_tests

NAMELESS_LOCK = "exec 9>d.lock; flock 9; rm d.lock; cd /; sleep 30 & wait"


def test_the_mark_for_a_socket_leaves_another_workers_lock_reported():
    with daemon("""
        listener = socket.create_server(("127.0.0.1", 0))
        listener.set_inheritable(True)
        spawn(), spawn()
        listener.close()
        fcntl.flock(leaky("beside.lock"), fcntl.LOCK_EX)
        spawn()
        ready()
    """) as (pid, _):
        expect(audit("inspect", pid, status=1), "Listener tcp", "--intended 'listener tcp 127.0.0.1:")
        expect(audit("inspect", pid, "--intended", "fd 3 in cat", status=1), "1. [high] Exclusive lock",
               "1 finding in 4 processes. 1 more marked as intended.")


def test_an_fd_mark_does_not_hide_a_lock():
    expect(launch("--intended", "fd 9 in sleep", "sh", "-c", NAMELESS_LOCK, status=1),
           "1. [high] Exclusive lock", "--intended 'lock 9 in sleep'", "1 finding in 2 processes.\n",
           "Note: the mark 'fd 9 in sleep' matched nothing.")


def test_a_lock_mark_hides_a_lock():
    expect(launch("--intended", "lock 9 in sleep", "sh", "-c", NAMELESS_LOCK, status=0),
           "0 findings in 2 processes. 1 more marked as intended.")


def test_a_lock_mark_does_not_hide_an_unlocked_file():
    expect(launch("--intended", "lock 9", "sh", "-c", "exec 9>plain; cd /; sleep 30 & wait", status=1),
           "1. [low] Open file", "1 finding in 2 processes.\n", "Note: the mark 'lock 9' matched nothing.")


def test_a_mark_for_one_ignored_signal_leaves_another_reported():
    with daemon("""
        for number in (signal.SIGHUP, signal.SIGTERM):
            signal.signal(number, signal.SIG_IGN)
        worker = spawn("sleep", "30")
        ready()
    """) as (pid, _):
        expect(audit("inspect", pid, "--intended", "ignored HUP in sleep", status=1),
               "1. [high] Ignored SIGTERM\n", "1 finding in 2 processes. 1 more marked as intended.\n")


def test_marks_from_options_and_from_a_file():
    with daemon("""
        signal.pthread_sigmask(signal.SIG_BLOCK, [signal.SIGTERM, signal.SIGUSR1])
        ready(spawn().pid)
    """) as (pid, _):
        expect(audit("inspect", pid, "--intended", "blocked TERM in cat", status=1),
               "1. [medium] Blocked SIGUSR1\n", "1 more marked as intended.")
        with open("marks", "w") as marks:
            marks.write("# The worker waits for this one.\nblocked USR1\n")
        audit("inspect", pid, "--intended", "blocked TERM", "--intended-file", "marks", status=0)
        expect(audit("inspect", pid, "--intended", "blocked TERN", status=2), "invalid mark")
        expect(audit("inspect", pid, "--intended-file", "missing", status=2), "no such file")


def test_every_file_of_marks_counts():
    for name in "ab":
        with open(f"{name}.marks", "w") as marks:
            marks.write(f"file */{name}.lock\n")
    command = ["sh", "-c", "exec 8>a.lock 9>b.lock; flock 8; flock 9; cd /; sleep 30 & wait"]
    expect(launch("--intended-file", "a.marks", "--intended-file", "b.marks", *command, status=0),
           "0 findings in 2 processes. 2 more marked as intended.")
    expect(launch("--intended-file", "missing", "--intended-file", "b.marks", *command, status=2),
           "missing: no such file")


run_tests(globals())

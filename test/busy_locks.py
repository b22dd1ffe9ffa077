#!/usr/bin/env python3
"""Audits daemons that take and release locks many times a second."""
import re

from harness import audit, daemon, expect, run_tests

# The pauses are uneven, so that the auditor's readings can't fall in step with them.
LOCKING = """
        import random, struct
        def lock_bytes(fd, how, start):
            fcntl.fcntl(fd, fcntl.F_OFD_SETLK, struct.pack("hhqqi4x", how, os.SEEK_SET, start, 10, 0))
        def keep_doing(*actions):
            print(flush=True)
            for _ in range(30_000):
                for action in actions:
                    action()
                    time.sleep(random.uniform(0, 0.004))
"""


def test_a_leaked_lock_is_reported_while_its_descriptor_locks_a_range_on_and_off():
    with daemon(LOCKING + """
        fd = leaky("both.lock")
        fcntl.flock(fd, fcntl.LOCK_SH)
        worker = spawn()
        keep_doing(lambda: lock_bytes(fd, fcntl.F_WRLCK, 0), lambda: lock_bytes(fd, fcntl.F_UNLCK, 0))
    """) as (pid, _):
        for _ in range(30):
            output = audit("inspect", pid, status=1)
            assert re.match(r"1\. \[high\] \w+ lock on file /.*/both.lock\n", output), output
            expect(output, "1 finding in 2 processes.")


def test_a_busy_lock_in_forty_workers_appears_once():
    with daemon(LOCKING + """
        fd = leaky("busy.lock")
        workers = [spawn() for _ in range(40)]
        keep_doing(lambda: fcntl.flock(fd, fcntl.LOCK_EX), lambda: fcntl.flock(fd, fcntl.LOCK_UN))
    """) as (pid, _):
        outputs = [audit("inspect", pid, status=1) for _ in range(30)]
        for output in outputs:
            expect(output, "cat x40 (", f"({pid}). The trail ends there", "1 finding in 41 processes.")
        # On a busy machine, the daemon can be kept waiting for a whole inspection.
        assert any("[low] Open file" in output and "The lock kept changing" in output for output in outputs)


def test_a_leaked_lock_is_reported_beside_busy_ones_on_the_same_file():
    with daemon(LOCKING + """
        lock_bytes(leaky("ranges.lock"), fcntl.F_WRLCK, 0)
        workers = [spawn() for _ in range(5)]
        fd = leaky("ranges.lock")
        keep_doing(lambda: (lock_bytes(fd, fcntl.F_WRLCK, 10), fcntl.flock(fd, fcntl.LOCK_EX)),
                   lambda: (lock_bytes(fd, fcntl.F_UNLCK, 10), fcntl.flock(fd, fcntl.LOCK_UN)))
    """) as (pid, _):
        for _ in range(20):
            output = audit("inspect", pid, status=1)
            expect(output, "1. [high] Exclusive lock", "cat x5 (", "1 finding in 6 processes.")
            assert "kept changing" not in output, output


def test_a_leaked_lock_is_reported_while_copies_of_it_come_and_go():
    with daemon(LOCKING + """
        fd = leaky("copied.lock")
        fcntl.flock(fd, fcntl.LOCK_EX)
        worker = spawn()
        keep_doing(lambda: os.dup2(fd, 9), lambda: os.close(9))
    """) as (pid, _):
        for _ in range(20):
            expect(audit("inspect", pid, status=1), "1. [high] Exclusive lock", "1 finding in 2 processes.")


run_tests(globals())

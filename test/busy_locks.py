#!/usr/bin/env python3
"""Audits daemons that take and release locks many times a second."""
import re

from harness import audit, daemon, expect, run_tests

# The pauses are uneven, so that the auditor's readings can't fall in step with them.
LOCKING = """
        import random, struct
        def lock_bytes(fd, how, start):
            fcntl.fcntl(fd, fcntl.F_OFD_SETLK, struct.pack("hhqqi4x", how, os.SEEK_SET, start, 10, 0))
        def keep_doing(*actions):
            print(flush=True)
            for _ in range(30_000):
                for action in actions:
                    action()
                    time.sleep(random.uniform(0, 0.004))
"""


def test_a_leaked_lock_is_reported_while_its_descriptor_locks_a_range_on_and_off():
    with daemon(LOCKING + """
        fd = leaky("both.lock")
        fcntl.flock(fd, fcntl.LOCK_SH)
        worker = spawn()
        keep_doing(lambda: lock_bytes(fd, fcntl.F_WRLCK, 0), lambda: lock_bytes(fd, fcntl.F_UNLCK, 0))
    """) as (pid, _):
        for _ in range(30):
            output = audit("inspect", pid, status=1)
            assert re.match(r"1\. \[high\] \w+ lock on file /.*/both.lock\n", output), output
            expect(output, "1 finding in 2 processes.")


run_tests(globals())

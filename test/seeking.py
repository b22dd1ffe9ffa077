#!/usr/bin/env python3
"""Audits daemons that seek back and forth in a locked file many times a second."""
from harness import audit, daemon, expect, run_tests

SEEKING = """
        fd = leaky("data")
        os.write(fd, b"x" * 8192)
        fcntl.flock(fd, fcntl.LOCK_SH)
        def keep_seeking(pause):
            print(flush=True)
            end, at = time.monotonic() + 100, 0
            while time.monotonic() < end:
                at = 4096 - at
                os.lseek(fd, at, 0)
                os.read(fd, 100)
                time.sleep(pause)
"""


def test_a_shared_lock_in_forty_workers_appears_once_while_the_daemon_seeks():
    with daemon(SEEKING + """
        workers = [spawn() for _ in range(40)]
        keep_seeking(0.007)
    """) as (pid, _):
        for _ in range(30):
            output = audit("inspect", pid, "--expand", status=1)
            expect(output, "1. [high] Shared lock", f"({pid}). The trail ends there", f"({pid}): fd 3\n",
                   "1 finding in 41 processes.")
            assert output.count("): fd 3, likely: ") == 40, output


def test_seeking_does_not_hide_a_shared_lock_in_one_worker_under_any_number():
    for worker in ["spawn()", "subprocess.Popen(['sleep', '100'], stdin=fd)"]:
        with daemon(SEEKING + f"""
        worker = {worker}
        keep_seeking(0)
        """) as (pid, _):
            for _ in range(30):
                expect(audit("inspect", pid, status=1), "] Shared lock", f"({pid}): fd 3\n",
                       "1 finding in 2 processes.")


run_tests(globals())

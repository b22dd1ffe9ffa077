#!/usr/bin/env python3
"""Checks which real processes the auditor finds."""
from harness import audit, daemon, expect, run_tests


def test_children_of_every_thread_are_found_and_zombies_are_not():
    with daemon("""
        started = threading.Event()
        def other_thread():
            spawn()
            started.set()
            time.sleep(60)
        threading.Thread(target=other_thread).start()
        started.wait()
        spawn()
        zombie = spawn("true")
        os.waitid(os.P_PID, zombie.pid, os.WEXITED | os.WNOWAIT)
        ready()
    """) as (pid, _):
        assert len(audit("inspect", pid, status=0).splitlines()) == 3


def test_only_a_running_process_can_be_inspected():
    expect(audit("inspect", 2**22 + 1, status=2), "no process 4194305 is running")
    audit("inspect", 0, status=2)
    with daemon("""
        threading.Thread(target=lambda: ready(threading.get_native_id())).start()
    """) as (_, [thread]):
        expect(audit("inspect", thread, status=2), "is a thread")


run_tests(globals())

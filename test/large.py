#!/usr/bin/env python3
"""Audits families that are wide, deep or hold many descriptors."""
import time

from harness import audit, daemon, expect, run_tests


def timed_audit(pid, status):
    began = time.monotonic()
    output = audit("inspect", pid, status=status)
    print(f"  {time.monotonic() - began:.1f} s, {len(output)} characters")
    return output


def test_a_thousand_workers_with_a_hundred_leaks_each():
    with daemon("""
        for number in range(100):
            os.write(leaky(f"leak{number}"), b"x")
        workers = [spawn() for _ in range(1000)]
        ready()
    """) as (pid, _):
        expect(timed_audit(pid, 1), "cat x1000 (", "100 findings in 1,001 processes.")


def test_a_chain_of_five_hundred_generations():
    with open("descend", "w") as script:
        script.write('if [ $1 = 1 ]; then echo; read _; else sh $0 $(($1 - 1)); true; fi\n')
    with daemon("""
        fcntl.flock(leaky("deep.lock"), fcntl.LOCK_EX)
        top = spawn("sh", f"{HERE}/descend", "500", stdout=subprocess.PIPE)
        top.stdout.readline()
        ready()
    """) as (pid, _):
        expect(timed_audit(pid, 1), f"({pid}). The trail ends there", "1 finding in 501 processes.")


def test_everyone_opens_one_file_many_times():
    with daemon("""
        def open_many(start):
            for number in range(900):
                os.lseek(leaky("popular"), start + number, os.SEEK_SET)
        for worker in range(1, 41):
            if os.fork() == 0:
                open_many(worker * 1000)
                os.kill(os.getpid(), signal.SIGSTOP)
            os.wait3(os.WUNTRACED)
        open_many(0)
        ready()
    """) as (pid, _):
        expect(timed_audit(pid, 0), "0 findings in 41 processes.")


run_tests(globals())

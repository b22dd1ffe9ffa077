#!/usr/bin/env python3
"""Audits families that are wide, deep or hold many descriptors."""
import time

from harness import audit, daemon, expect, has_namespaces, run_tests


def timed_audit(pid, status):
    began = time.monotonic()
    output = audit("inspect", pid, status=status)
    print(f"  {time.monotonic() - began:.1f} s, {len(output)} characters")
    return output


def test_a_thousand_workers_with_a_hundred_leaks_each():
    with daemon("""
        for number in range(100):
            os.write(leaky(f"leak{number}"), b"x")
        workers = [spawn() for _ in range(1000)]
        ready()
    """) as (pid, _):
        expect(timed_audit(pid, 1), "cat x1000 (", "100 findings in 1,001 processes.")


def test_a_chain_of_five_hundred_generations():
    with open("descend", "w") as script:
        script.write('if [ $1 = 1 ]; then echo; read _; else sh $0 $(($1 - 1)); true; fi\n')
    with daemon("""
        fcntl.flock(leaky("deep.lock"), fcntl.LOCK_EX)
        top = spawn("sh", f"{HERE}/descend", "500", stdout=subprocess.PIPE)
        top.stdout.readline()
        ready()
    """) as (pid, _):
        expect(timed_audit(pid, 1), f"({pid}). The trail ends there", "1 finding in 501 processes.")


def test_everyone_opens_one_file_many_times():
    with daemon("""
        def open_many(start):
            for number in range(900):
                os.lseek(leaky("popular"), start + number, os.SEEK_SET)
        for worker in range(1, 41):
            if os.fork() == 0:
                open_many(worker * 1000)
                os.kill(os.getpid(), signal.SIGSTOP)
            os.wait3(os.WUNTRACED)
        open_many(0)
        ready()
    """) as (pid, _):
        expect(timed_audit(pid, 0), "0 findings in 41 processes.")


def test_twenty_thousand_unrelated_sockets_beside_a_thousand_workers():
    # Half of the workers move to networks of their own, where that's allowed.
    with daemon(f"""
        web = socket.create_server(("127.0.0.1", 0))
        unlisted = socket.socket(socket.AF_NETLINK, socket.SOCK_RAW)
        for worker in range(1000):
            if os.fork() == 0:
                if worker % 2 and {has_namespaces()}:
                    CLONE_NEWUSER, CLONE_NEWNET = 0x10000000, 0x40000000
                    ctypes.CDLL(None).unshare(CLONE_NEWUSER | CLONE_NEWNET)
                os.kill(os.getpid(), signal.SIGSTOP)
            os.wait3(os.WUNTRACED)
        ready()
    """) as (pid, _):
        began = time.monotonic()
        quiet = timed_audit(pid, 1)
        quiet_time = time.monotonic() - began
        expect(quiet, "Listener tcp 127.0.0.1:", " x1000 (", "2 findings in 1,001 processes.\n")
        with daemon("""
            for batch in range(25):
                if os.fork() == 0:
                    pairs = [socket.socketpair() for _ in range(200)]
                    servers = [socket.create_server((f"127.0.1.{batch}", 0)) for _ in range(400)]
                    os.kill(os.getpid(), signal.SIGSTOP)
                os.wait3(os.WUNTRACED)
            ready()
        """):
            began = time.monotonic()
            assert timed_audit(pid, 1) == quiet
            assert time.monotonic() - began < 2 * quiet_time + 5


run_tests(globals())

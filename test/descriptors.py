#!/usr/bin/env python3
"""Leaks real descriptors, and checks who is blamed."""
from harness import audit, daemon, expect, run_tests


def test_a_lock_in_forty_workers_appears_once():
    with daemon("""
        fcntl.flock(leaky("forty.lock"), fcntl.LOCK_EX)
        workers = [spawn() for _ in range(40)]
        ready()
    """) as (pid, _):
        expect(audit("inspect", pid, status=1), "1. [high] Exclusive lock on file /", "forty.lock",
               f"({pid}). The trail ends there", "cat x40 (", "1 finding in 41 processes.")
        assert audit("inspect", pid, "--expand", status=1).count("─ cat (") == 40


def test_a_lock_that_the_daemon_has_closed():
    with daemon("""
        lock = leaky("closed.lock")
        fcntl.flock(lock, fcntl.LOCK_EX)
        worker = spawn()
        os.close(lock)
        ready()
    """) as (pid, _):
        expect(audit("inspect", pid, status=1), f"({pid}) may once have had it", "is thin")


def test_the_same_name_earns_no_blame():
    with daemon("""
        def child_opens(name, number):
            child = spawn("sh", "-c", f"exec {number}<>{HERE}/{name}; echo; exec cat", stdout=subprocess.PIPE)
            child.stdout.readline()
            return child
        # The same name, number, flags and offset, but the file has been replaced.
        replaced = os.open(f"{HERE}/replaced", os.O_RDWR | os.O_CREAT)
        os.unlink(f"{HERE}/replaced")
        # The same file, number and flags, at another offset.
        reopened = os.open(f"{HERE}/reopened", os.O_RDWR | os.O_CREAT)
        os.write(reopened, b"hello")
        children = [child_opens("replaced", replaced), child_opens("reopened", reopened)]
        ready()
    """) as (pid, _):
        audit("inspect", pid, status=0)


def test_each_kind_of_descriptor():
    with daemon("""
        listener = socket.create_server(("127.0.0.1", 0))
        others = [listener.fileno(), *os.pipe(), os.eventfd(0), *os.openpty()]
        for fd in others:
            os.set_inheritable(fd, True)
        os.write(leaky("rotated"), b"hello")
        os.unlink(f"{HERE}/rotated")
        os.mkfifo(f"{HERE}/fifo")
        leaky("fifo")
        leaky("odd\\udcff\\nname")
        worker = spawn()
        ready()
    """) as (pid, _):
        expect(audit("inspect", pid, status=1), "[medium] Open socket", "[medium] Open write end",
               "[low] Open read end", "Open eventfd", "Open master side", "Open device /dev/pts/",
               "[medium] Open deleted", "Open named pipe", "odd\ufffd\ufffdname", "9 findings",
               f"readlink /proc/{pid}/fd/9")


def test_a_worker_whose_first_thread_has_ended():
    with daemon("""
        fcntl.flock(leaky("threads.lock"), fcntl.LOCK_EX)
        if os.fork() == 0:
            def outlive():
                while "zombie" not in open("/proc/self/status").read():
                    time.sleep(0.01)
                ready(os.getpid())
            threading.Thread(target=outlive).start()
            ctypes.CDLL(None).pthread_exit(None)
        time.sleep(60)
    """) as (pid, [worker]):
        expect(audit("inspect", pid, status=1), f"({worker}): fd 3, strong", "Only forks")


run_tests(globals())

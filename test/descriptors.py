#!/usr/bin/env python3
"""Leaks real descriptors, and checks who is blamed."""
import sys

from harness import audit, daemon, expect, launch, run_tests


def test_a_lock_in_forty_workers_appears_once():
    with daemon("""
        fcntl.flock(leaky("forty.lock"), fcntl.LOCK_EX)
        workers = [spawn() for _ in range(40)]
        ready()
    """) as (pid, _):
        expect(audit("inspect", pid, status=1), "1. [high] Exclusive lock on file /", "forty.lock",
               f"({pid}). The trail ends there", "cat x40 (", "1 finding in 41 processes.")
        assert audit("inspect", pid, "--expand", status=1).count("─ cat (") == 40


def test_a_shared_lock_and_its_dup_appear_once():
    with daemon("""
        lock = leaky("shared.lock")
        fcntl.flock(lock, fcntl.LOCK_SH)
        os.set_inheritable(os.dup(lock), True)
        workers = [spawn() for _ in range(3)]
        ready()
    """) as (pid, _):
        expect(audit("inspect", pid, status=1), "1. [high] Shared lock on file /",
               f"({pid}): fd 3; fd 4", "cat x3 (", "1 finding in 4 processes.")


def test_two_opens_that_one_process_has_locked_are_one_finding():
    with daemon("""
        for offset in (10, 20):
            fd = leaky("twice.lock")
            os.write(fd, b"x" * 100)
            os.lseek(fd, offset, os.SEEK_SET)
            fcntl.flock(fd, fcntl.LOCK_SH)
        ready(spawn().pid)
    """) as (pid, [worker]):
        expect(audit("inspect", pid, status=1), "1. [high] Shared lock on file /",
               f"({worker}): fd 3, likely: ", "; fd 4, likely: ", "1 finding in 2 processes.\n")


def test_a_lock_that_the_daemon_has_closed():
    with daemon("""
        lock = leaky("closed.lock")
        fcntl.flock(lock, fcntl.LOCK_EX)
        worker = spawn()
        os.close(lock)
        ready()
    """) as (pid, _):
        expect(audit("inspect", pid, status=1), f"({pid}) may once have had it", "is thin")


def test_the_same_name_earns_no_blame():
    with daemon("""
        def child_opens(name, number):
            child = spawn("sh", "-c", f"exec {number}<>{HERE}/{name}; echo; exec cat", stdout=subprocess.PIPE)
            child.stdout.readline()
            return child
        # The same name, number, flags and offset, but the file has been replaced.
        replaced = os.open(f"{HERE}/replaced", os.O_RDWR | os.O_CREAT)
        os.unlink(f"{HERE}/replaced")
        # The same file, number and flags, at another offset.
        reopened = os.open(f"{HERE}/reopened", os.O_RDWR | os.O_CREAT)
        os.write(reopened, b"hello")
        children = [child_opens("replaced", replaced), child_opens("reopened", reopened)]
        ready()
    """) as (pid, _):
        audit("inspect", pid, status=0)


def test_a_worker_that_opens_the_daemons_file_under_the_same_number():
    output = launch("--settle", "2s", sys.executable, "-c", """
import os, subprocess, time
path = os.path.abspath("again")
fd = os.open(path, os.O_RDWR | os.O_CREAT)
os.write(fd, b"hello")
os.chdir("/")
worker = subprocess.Popen(["sh", "-c", f'exec sleep 30 {fd}<>"$0"', path])
time.sleep(30)
""", status=0)
    assert output.startswith("0 findings in 2 processes.\n"), output


def test_opening_a_file_in_the_usual_way_earns_no_blame():
    with daemon("""
        with open(f"{HERE}/usual", "w") as usual:
            usual.write("hello")
        def open_all():
            log = open(f"{HERE}/usual", "ab", buffering=0)
            for path, flags in [(f"{HERE}/usual", os.O_RDWR), ("/proc/version", os.O_RDONLY),
                                ("/sys/devices/system/cpu/online", os.O_RDONLY)]:
                if os.path.exists(path):
                    os.read(os.open(path, flags), 9999)
            listing = os.scandir(HERE)
            next(listing)
            return log, listing
        if os.fork() == 0:
            padding = [os.eventfd(0) for _ in range(10)]  # So that the numbers differ.
            own = open_all()
            os.kill(os.getpid(), signal.SIGSTOP)
        os.wait3(os.WUNTRACED)
        own = open_all()
        ready()
    """) as (pid, _):
        assert audit("inspect", pid, status=0) == "0 findings in 2 processes.\n"


def test_a_worker_that_opens_dev_stdout_for_itself():
    with daemon("""
        if os.fork() == 0:
            padding = os.eventfd(0)  # So that the numbers differ.
            log = open("/dev/stdout", "w")
            os.kill(os.getpid(), signal.SIGSTOP)
        os.wait3(os.WUNTRACED)
        log = open("/dev/stdout", "w")
        ready()
    """) as (pid, _):
        audit("inspect", pid, status=0)


def test_forks_that_make_their_own_kernel_objects():
    # Every epoll instance, inotify instance and timerfd has the same inode.
    with daemon("""
        libc = ctypes.CDLL(None)
        def make_objects(serial):
            poll = select.epoll()
            watcher, timer = libc.inotify_init(), libc.timerfd_create(time.CLOCK_MONOTONIC, 0)
            reader, writer = os.pipe()
            poll.register(reader)
            os.close(leaky(f"watched{serial}"))
            libc.inotify_add_watch(watcher, f"{HERE}/watched{serial}".encode(), 2)
            libc.timerfd_settime(timer, 0, (ctypes.c_long * 4)(100 + serial, 0, 100, 0), None)
            return poll
        original = make_objects(0)
        for serial in range(1, 5):
            if os.fork() == 0:
                os.closerange(3, 8)
                own = make_objects(serial)
                os.kill(os.getpid(), signal.SIGSTOP)
            os.wait3(os.WUNTRACED)
        ready(original.fileno())
    """) as (pid, [number]):
        assert number == "3"
        assert audit("inspect", pid, status=0) == "0 findings in 5 processes.\n"


def test_an_epoll_instance_that_really_is_inherited():
    with daemon("""
        poll = select.epoll()
        poll.register(os.pipe()[0])
        os.set_inheritable(poll.fileno(), True)
        workers = [spawn() for _ in range(4)]
        ready()
    """) as (pid, _):
        output = audit("inspect", pid, status=1)
        expect(output, "Open epoll instance", "cat x4 (", "thin: same kind of kernel object", "1 finding")
        assert "same inode" not in output, output


def test_each_kind_of_descriptor():
    with daemon("""
        listener = socket.create_server(("127.0.0.1", 0))
        others = [listener.fileno(), *os.pipe(), os.eventfd(0), *os.openpty()]
        for fd in others:
            os.set_inheritable(fd, True)
        os.write(leaky("rotated", os.O_WRONLY), b"hello")
        os.unlink(f"{HERE}/rotated")
        os.mkfifo(f"{HERE}/fifo")
        leaky("fifo")
        leaky("odd\\udcff\\nname")
        worker = spawn()
        ready()
    """) as (pid, _):
        expect(audit("inspect", pid, status=1), "[high] Listener tcp 127.0.0.1:", "[medium] Open write end",
               "[low] Open read end", "Open eventfd", "Open master side", "Open device /dev/pts/",
               "[medium] Open deleted", "Open named pipe", "odd\ufffd\ufffdname", "9 findings",
               f"readlink /proc/{pid}/fd/9")


def test_a_worker_whose_first_thread_has_ended():
    with daemon("""
        fcntl.flock(leaky("threads.lock"), fcntl.LOCK_EX)
        if os.fork() == 0:
            def outlive():
                while "zombie" not in open("/proc/self/status").read():
                    time.sleep(0.01)
                ready(os.getpid())
            threading.Thread(target=outlive).start()
            ctypes.CDLL(None).pthread_exit(None)
        time.sleep(60)
    """) as (pid, [worker]):
        expect(audit("inspect", pid, status=1), f"({worker}): fd 3, strong", "Only forks")


SHARED_RANGE = """
import fcntl, os, struct, subprocess, time
def locked(name):
    fd = os.open(name, os.O_RDWR | os.O_CREAT)
    fcntl.fcntl(fd, fcntl.F_OFD_SETLK, struct.pack("hhqqi4x", fcntl.F_RDLCK, 0, 100, 50, 0))
    return fd
"""


def test_a_shared_range_that_is_closed_in_the_background_or_a_standard_input():
    output = launch("--settle", "3s", "--expand", sys.executable, "-c", SHARED_RANGE + """
closed, background, given = locked("closed"), locked("background"), locked("input")
os.chdir("/")
workers = [subprocess.Popen(["sleep", "30"], pass_fds=[closed]) for _ in range(40)]
os.close(closed)
subprocess.run("sleep 30 &", shell=True, pass_fds=[background])
reader = subprocess.Popen(["sleep", "30"], stdin=given)
time.sleep(30)
""", status=1)
    expect(output, "3 findings in 43 processes.\n")
    for name, heirs in [("closed", 40), ("background", 1), ("input", 1)]:
        [finding] = [text for text in output.split("\n\n") if f"/{name}\n" in text]
        expect(finding, "[medium] Shared lock on file /", "The evidence for that is thin.")
        assert finding.count(", thin: ") == heirs, finding


def test_a_shared_range_that_a_detached_daemon_leaks_to_the_background():
    output = launch("--settle", "3s", sys.executable, "-c", SHARED_RANGE + """
if os.fork(): os._exit(0)
fd = locked("detached")
os.chdir("/")
subprocess.run("sleep 30 &", shell=True, pass_fds=[fd])
time.sleep(30)
""", status=1)
    expect(output, "1. [medium] Shared lock on file /", "orphaned: fd 3\n", "orphaned: fd 3, thin: ",
           "1 finding in 2 processes.\n")


def test_a_file_that_the_daemon_has_closed_appears_once_though_each_worker_has_a_wrapper():
    output = launch("--settle", "3s", sys.executable, "-c", """
import os, subprocess, time
fd = os.open("data", os.O_RDWR | os.O_CREAT)
os.chdir("/")
workers = [subprocess.Popen("sleep 30; :", shell=True, pass_fds=[fd]) for _ in range(40)]
os.close(fd)
time.sleep(30)
""", status=1)
    expect(output, "1 finding in 81 processes.\n", "1. [low] Open file /", "Possibly passed down by sh x40 (",
           "The evidence for that is thin.", "...): fd 3\n", "└─ sleep x40 (", "...): fd 3, thin: ")


run_tests(globals())

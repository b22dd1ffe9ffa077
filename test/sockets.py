#!/usr/bin/env python3
"""Leaks real sockets, and checks how they're named, marked and joined."""
import os
import re
import shlex
import socket

from harness import FORTY_CHANNELS, audit, daemon, expect, has_namespaces, launch, python, run_tests


def titles(output):
    return re.findall(r"^\d+\. \[\w+\] (.*)", output, re.M)


def has_ipv6():
    try:
        socket.create_server(("::1", 0), family=socket.AF_INET6).close()
        return True
    except OSError:
        print("  skipped, since this machine has no IPv6")
        return False


def test_each_kind_of_socket():
    with daemon("""
        def unix(kind=socket.SOCK_STREAM, name=None):
            made = socket.socket(socket.AF_UNIX, kind)
            if name:
                made.bind(name)
            return made
        web = socket.create_server(("0.0.0.0", 0))
        port = web.getsockname()[1]
        client = socket.create_connection(("127.0.0.1", port))
        web.accept()[0].close()
        bound, sender = socket.socket(type=socket.SOCK_DGRAM), socket.socket(type=socket.SOCK_DGRAM)
        bound.bind(("127.0.0.1", 0))
        sender.connect(("127.0.0.1", 8125))
        control, caller = unix(name=f"\\0control{port}"), unix()
        control.listen()
        caller.connect(control.getsockname())
        accepted, _ = control.accept()
        log, logger = unix(socket.SOCK_DGRAM, f"{HERE}/a log\\n"), unix(socket.SOCK_DGRAM)
        logger.connect(log.getsockname())
        forsaken = socket.socketpair()[0]
        others = [socket.socket(), unix(name=f"{HERE}/bound"), socket.socket(socket.AF_NETLINK, socket.SOCK_RAW)]
        for leak in [web, client, bound, sender, control, accepted, log, forsaken, *others]:
            leak.set_inheritable(True)
        worker = spawn()
        ready(HERE, *[leak.getsockname()[1] for leak in [web, client, bound, sender]],
              *[os.fstat(other.fileno()).st_ino for other in others])
    """) as (pid, [here, web, client, bound, sender, *inodes]):
        output = audit("inspect", pid, status=1)
        assert sorted(titles(output)) == sorted([
            f"Listener tcp 0.0.0.0:{web}",
            f"Connection tcp 127.0.0.1:{client} to 127.0.0.1:{web}",
            f"Listener udp 127.0.0.1:{bound}",
            f"Connection udp 127.0.0.1:{sender} to 127.0.0.1:8125",
            f"Listener unix @control{web}",
            f"Connection unix @control{web}",
            f"Listener unix {here}/a log\ufffd",
            "Connection unix (unnamed)",
            *[f"Open socket (inode {inode})" for inode in inodes]]), output
        assert "Warning" not in output, output
        suggested = shlex.split(" ".join(re.findall(r"If it's on purpose: (.*)", output)))
        assert audit("inspect", pid, *suggested, status=0) == (
            "0 findings in 2 processes. 11 more marked as intended.\n")


def test_an_ipv6_listener_is_shown_by_its_address():
    if has_ipv6():
        with daemon("""
            web = socket.create_server(("::1", 0), family=socket.AF_INET6)
            web.set_inheritable(True)
            worker = spawn()
            ready(web.getsockname()[1])
        """) as (pid, [port]):
            assert titles(audit("inspect", pid, status=1)) == [f"Listener tcp [::1]:{port}"]


def test_processes_that_have_left_the_network_of_their_sockets():
    if has_namespaces():
        with daemon("""
            CLONE_NEWUSER, CLONE_NEWNET = 0x10000000, 0x40000000
            outer = socket.create_server(("127.0.0.1", 0))
            assert ctypes.CDLL(None).unshare(CLONE_NEWUSER | CLONE_NEWNET) == 0
            inner = socket.create_server(("0.0.0.0", 8080))
            if os.fork() == 0:
                assert ctypes.CDLL(None).unshare(CLONE_NEWNET) == 0
                ready(outer.getsockname()[1])
            time.sleep(60)
        """) as (pid, [port]):
            assert titles(audit("inspect", pid, status=1)) == [
                f"Listener tcp 127.0.0.1:{port}", "Listener tcp 0.0.0.0:8080"]


def test_an_outsiders_name_that_imitates_a_row():
    # The true row is too long to be part of a name, so it's the one that's believed.
    with daemon("""
        ours, name = socket.socket(socket.AF_UNIX), f"{os.getpid():060}"
        ours.bind(f"\\0{name}")
        ours.listen()
        ours.set_inheritable(True)
        worker = spawn()
        ready(os.fstat(ours.fileno()).st_ino, name)
    """) as (pid, [inode, name]), socket.socket(socket.AF_UNIX) as imitator:
        imitator.bind(f"\0\n{0:016}: 00000002 00000000 00010000 0001 01 {inode:>5} /false")
        assert titles(audit("inspect", pid, status=1)) == [f"Listener unix @{name}"]


SETTLE = ["--settle", "2s", "--"]

SERVER = """
    listener = socket.create_server(("127.0.0.1", 0))
    client = socket.create_connection(listener.getsockname())
    accepted, _ = listener.accept()
    control = socket.socket(socket.AF_UNIX)
    control.bind(f"{HERE}/ctl.sock")
    control.listen()
    leaked = [listener.fileno(), accepted.fileno(), control.fileno()]
    workers = [subprocess.Popen(["sleep", "30"], pass_fds=leaked) for _ in range(3)]
    time.sleep(30)
"""


def test_a_server_that_leaks_two_listeners_and_a_connection():
    output = launch(*SETTLE, *python(SERVER), status=1)
    os.remove("ctl.sock")
    port = re.search(r"\[high\] Listener tcp 127.0.0.1:(\d+)\n", output)[1]
    expect(output, f"[high] Listener unix {os.getcwd()}/ctl.sock\n", "3 findings in 4 processes.",
           f"3. [medium] Connection tcp 127.0.0.1:{port} to 127.0.0.1:",
           f"--intended 'connection tcp 127.0.0.1:{port} in sleep'")
    assert output.count("Passed down by python") == output.count("sleep x3 (") == 3, output


def test_marking_a_servers_listeners_leaves_its_connection():
    output = launch("--intended", "listener tcp 127.0.0.1:*",
                    "--intended", "listener unix */ctl.sock in sleep", *SETTLE, *python(SERVER), status=1)
    os.remove("ctl.sock")
    expect(output, "1. [medium] Connection tcp", "1 finding in 4 processes. 2 more marked as intended.")


def test_marks_for_udp():
    if has_ipv6():
        output = launch("--intended", "listener udp [::1]:*", "--intended", "connection udp *:8125 in sleep",
                        *SETTLE, *python("""
            bound = socket.socket(socket.AF_INET6, socket.SOCK_DGRAM)
            bound.bind(("::1", 0))
            metrics = socket.socket(socket.AF_INET, socket.SOCK_DGRAM)
            metrics.connect(("127.0.0.1", 8125))
            worker = subprocess.Popen(["sleep", "30"], pass_fds=[bound.fileno(), metrics.fileno()])
            time.sleep(30)
        """), status=0)
        expect(output, "0 findings in 2 processes. 2 more marked as intended.")


def test_a_listener_that_is_left_with_one_worker():
    output = launch(*SETTLE, *python("""
        listener = socket.create_server(("127.0.0.1", 0))
        worker = subprocess.Popen(["sleep", "30"], pass_fds=[listener.fileno()])
        listener.close()
        time.sleep(30)
    """), status=1)
    expect(output, "1. [medium] Listener tcp 127.0.0.1:", "The evidence for that is thin.",
           "1 finding in 2 processes.")
    assert re.search(r"python\S* \(\d+\) may once have had it", output), output
    assert re.search(r"└─ sleep \(\d+\): fd 3, thin", output), output


def test_a_worker_with_its_own_listener_on_the_same_address():
    expect(launch(*SETTLE, *python("""
        port = int(sys.argv[1]) if sys.argv[1:] else 0
        listener = socket.create_server(("127.0.0.1", port), reuse_port=True)
        if port == 0:
            worker = subprocess.Popen([*sys.orig_argv, str(listener.getsockname()[1])])
        time.sleep(30)
    """), status=0), "0 findings in 2 processes.\n")


def test_a_channel_for_each_of_forty_workers():
    command = [*SETTLE, *python(FORTY_CHANNELS)]
    output = launch(*command, status=1)
    expect(output, "1. [low] 39 connections unix (unnamed)\n", "Passed down by python", " x39 (",
           "1 finding in 41 processes.")
    assert len(output.splitlines()) <= 15, output
    assert titles(launch("--expand", *command, status=1)) == ["Connection unix (unnamed)"] * 39


def test_a_mark_for_a_daemon_in_its_own_network():
    if has_namespaces():
        command = python("""
            listener = socket.create_server(("0.0.0.0", 8080))
            worker = subprocess.Popen(["sleep", "30"], pass_fds=[listener.fileno()])
            time.sleep(30)
        """)
        output = launch("--intended", "listener tcp 0.0.0.0:8080 in sleep", *SETTLE,
                        "unshare", "-rn", *command, status=0)
        expect(output, "0 findings in 2 processes. 1 more marked as intended.")


def test_a_mark_with_another_protocol_is_invalid():
    output = launch("--intended", "listener sctp *:8080", "sleep", "2", status=2)
    expect(output, "invalid mark")
    assert "findings" not in output, output


run_tests(globals())

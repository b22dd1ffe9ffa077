#!/usr/bin/env python3
"""Chooses the lowest rank that's reported for real families."""
import os
import re
import sys

from harness import FORTY_CHANNELS, audit, daemon, expect, launch, python, run_tests

FOLDER_ONLY = ["sh", "-c", "sleep 30 & wait"]

SERVER = [sys.executable, "-c", """
import socket, subprocess, time
listener = socket.create_server(("127.0.0.1", 0))
client = socket.create_connection(listener.getsockname())
accepted, _ = listener.accept()
leaked = [listener.fileno(), accepted.fileno()]
workers = [subprocess.Popen(["sleep", "30"], pass_fds=leaked) for _ in range(3)]
time.sleep(30)
"""]

DEAF = [sys.executable, "-c", """
import os, signal, subprocess, time
signal.pthread_sigmask(signal.SIG_SETMASK, [signal.SIGTERM])
_, writer = os.pipe()
workers = [subprocess.Popen(["sleep", "30"], pass_fds=[writer]) for _ in range(2)]
time.sleep(30)
"""]

POOL = python('listener = socket.create_server(("127.0.0.1", 0))', FORTY_CHANNELS)


def expect_report(output, beginnings, summary):
    headings = re.findall(r"^\d+\. \[.*", output, re.M)
    assert len(headings) == len(beginnings) and all(map(str.startswith, headings, beginnings)), output
    assert summary in output.splitlines() and "Note:" not in output, output


def test_a_low_finding_only_fails_the_audit_at_low():
    expect_report(launch("--min-rank", "medium", *FOLDER_ONLY, status=0),
                  [], "0 findings in 2 processes. 1 more ranked below medium.")
    expect_report(launch("--min-rank", "low", *FOLDER_ONLY, status=1),
                  ["1. [low] Working folder"], "1 finding in 2 processes.")


def test_the_findings_that_stay_keep_their_order():
    expect_report(launch("--min-rank", "medium", *SERVER, status=1),
                  ["1. [high] Listener tcp", "2. [medium] Connection tcp"],
                  "2 findings in 4 processes. 1 more ranked below medium.")


def test_a_marked_finding_counts_as_marked_whatever_its_rank():
    marks = ["--intended", "listener tcp 127.0.0.1:*", "--intended", "folder *"]
    expect_report(launch("--min-rank", "high", *marks, *SERVER, status=0),
                  [], "0 findings in 4 processes. 2 more marked as intended. 1 more ranked below high.")


def test_a_blocked_sigterm_stays_at_high():
    expect_report(launch("--min-rank", "high", *DEAF, status=1),
                  ["1. [high] Blocked SIGTERM"], "1 finding in 3 processes. 2 more ranked below high.")


def test_findings_are_ranked_and_counted_as_they_would_have_been_shown():
    expect_report(launch("--min-rank", "high", *POOL, status=0),
                  [], "0 findings in 41 processes. 2 more ranked below high.")
    expect_report(launch("--min-rank", "medium", "--expand", *POOL, status=1),
                  ["1. [medium] Listener tcp"], "1 finding in 41 processes. 39 more ranked below medium.")


def test_an_unknown_rank_is_named_and_nothing_is_launched():
    for rank in ["urgent", "HIGH", ""]:
        assert launch("--min-rank", rank, "sh", "-c", "touch started; sleep 2", status=2) == (
            f"inherit-audit: invalid rank '{rank}': expected high, medium or low\n")
        assert not os.path.exists("started")
    expect(audit("inspect", "--min-rank", "urgent", os.getpid(), status=2), "invalid rank 'urgent'")


def test_only_a_mark_hides_a_lock_that_has_dropped_a_rank():
    with daemon("""
        fcntl.flock(leaky("pool.lock"), fcntl.LOCK_EX)
        listener = socket.create_server(("127.0.0.1", 0))
        if os.fork() == 0:
            ready()
        time.sleep(60)
    """) as (pid, _):
        assert audit("inspect", pid, "--min-rank", "low", status=1) == audit("inspect", pid, status=1)
        expect_report(audit("inspect", pid, "--min-rank", "high", status=1),
                      ["1. [medium] Exclusive lock"], "1 finding in 2 processes. 1 more ranked below high.")
        expect_report(audit("inspect", pid, "--min-rank", "high", "--intended", "file */pool.lock", status=0),
                      [], "0 findings in 2 processes. 1 more marked as intended. 1 more ranked below high.")


def test_the_help_describes_min_rank():
    for command in [[], ["inspect"], ["launch"]]:
        expect(audit(*command, "--help", status=0), "--min-rank RANK", "high, medium or low")


run_tests(globals())

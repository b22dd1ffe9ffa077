#!/usr/bin/env python3
"""Audits the demo family, whose leaks are known."""
import os
import re
import shutil
import signal

from harness import audit, expect

DEMO = os.path.join(os.path.dirname(os.path.abspath(__file__)), "..", "demo", "leaky-daemon")

output = audit("launch", "--settle", "3s", DEMO, 30, status=1)
os.killpg(int(re.search(r"Left running: leaky-daemon \((\d+)\)", output)[1]), signal.SIGKILL)
shutil.rmtree(re.search(r"Working folder (/.*/leaky\.\w+)\n", output)[1])

findings = output.split("\n\n")


def finding(title):
    [only] = [text for text in findings if re.search(title, text.splitlines()[0])]
    return only


expect(finding("lock on"), "1. [high]", "Passed down by leaky-daemon", "worker x40")
expect(finding("Listener tcp 127.0.0.1:"), "2. [high]", "Passed down by leaky-daemon", "worker x40")
expect(finding("Blocked SIGTERM"), "3. [high]", "passed down by supervisor", "worker x40")
expect(finding("pipe"), "no ancestor was seen with it", "helper x2")
expect(finding("Working folder"), "passed down by leaky-daemon")
expect(finding("daemon.log"), "Possibly passed down by leaky-daemon")
assert "innocent" not in finding("daemon.log"), output

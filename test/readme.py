#!/usr/bin/env python3
"""Runs README.md's first audit, and checks that it prints what's shown there."""
import os
import re
import subprocess
import textwrap

from harness import PROGRAM, default_signals

with open(os.path.join(os.path.dirname(os.path.abspath(__file__)), "..", "README.md")) as page:
    section = page.read().split("## A first audit\n")[1].split("\n## ")[0]
blocks = re.findall(r"(?:^    .*\n+)+", section.replace("/tmp/", f"{os.getcwd()}/"), re.M)
_build, finding, report, marking, all_clear = (textwrap.dedent(block).strip() for block in blocks)


def without_pids(text):
    return re.sub(r"\(\d+\)", "(PID)", text)


script = f'{finding}\necho "exit $?"\n{marking}\necho "exit $?"'.replace("out/inherit-audit", '"$0"')
output = subprocess.check_output(["sh", "-c", script, PROGRAM], text=True, preexec_fn=default_signals)
assert without_pids(output) == without_pids(f"{report}\nexit 1\n{all_clear}\nexit 0\n"), output

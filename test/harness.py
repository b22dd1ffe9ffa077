"""Starts real process families for the scripts in this folder, and audits them."""
import contextlib
import os
import re
import signal
import subprocess
import sys
import textwrap

PROGRAM = os.environ["PROGRAM"]

# Each daemon starts clean: in /, with no signal blocked or ignored. It ends when its input does.
PRELUDE = """
import ctypes, fcntl, os, select, signal, socket, subprocess, sys, threading, time
HERE = os.getcwd()
os.chdir("/")
signal.pthread_sigmask(signal.SIG_SETMASK, [])
for number in signal.valid_signals() - {signal.SIGKILL, signal.SIGSTOP}:
    signal.signal(number, signal.SIG_DFL)

def leaky(name, flags=os.O_RDWR):
    fd = os.open(f"{HERE}/{name}", flags | os.O_CREAT)
    os.set_inheritable(fd, True)
    return fd

def spawn(*command, **options):
    return subprocess.Popen(command or ["cat"], close_fds=False, restore_signals=False, **options)

def ready(*words):
    print(*words, flush=True)
    sys.stdin.read()
"""

# Each worker gets one end of its own channel, and the daemon's end of all the earlier ones.
FORTY_CHANNELS = """
channels = []
for _ in range(40):
    ours, theirs = socket.socketpair()
    if os.fork() == 0:
        ours.close()
        time.sleep(30)
        os._exit(0)
    theirs.close()
    channels.append(ours)
time.sleep(30)
"""


def python(*parts):
    """Returns the command that runs the prelude and then these pieces of code."""
    return [sys.executable, "-c", "\n".join([PRELUDE, *map(textwrap.dedent, parts)])]


@contextlib.contextmanager
def daemon(code):
    """Runs the code until it calls ready(), and yields its ID and the words that it passed."""
    process = subprocess.Popen(
        python(code), stdin=subprocess.PIPE, stdout=subprocess.PIPE, text=True, start_new_session=True)
    try:
        line = process.stdout.readline()
        assert line, "the daemon didn't start"
        yield process.pid, line.split()
    finally:
        os.killpg(process.pid, signal.SIGKILL)
        process.wait()


def audit(*arguments, status, **options):
    """Runs the auditor, checks its exit code and returns all that it printed."""
    run = subprocess.run([PROGRAM, *map(str, arguments)], capture_output=True, text=True, timeout=100,
                         **options)
    output = run.stdout + run.stderr
    assert run.returncode == status, f"exit code {run.returncode}\n{output}"
    return output


def default_signals():
    for number in signal.valid_signals() - {signal.SIGKILL, signal.SIGSTOP}:
        signal.signal(number, signal.SIG_DFL)


def launch(*arguments, status):
    """Like audit(), but for a daemon that the auditor launches. Kills what that leaves running."""
    output = audit("launch", *arguments, status=status, preexec_fn=default_signals)
    for pid in re.findall(r"^Left running: .* \((\d+)\)", output, re.M):
        with contextlib.suppress(ProcessLookupError):
            os.killpg(os.getpgid(int(pid)), signal.SIGKILL)
    return output


def has_namespaces():
    if subprocess.run(["unshare", "-rn", "true"]).returncode == 0:
        return True
    print("  skipped, since this machine allows no network namespaces")
    return False


def expect(output, *parts):
    for part in parts:
        assert part in output, f"expected {part!r} in:\n{output}"


def run_tests(names):
    for name, test in list(names.items()):
        if name.startswith("test_"):
            print(name, flush=True)
            test()

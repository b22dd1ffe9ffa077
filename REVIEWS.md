# Reviews

## 2027-01-06, at 03a7780
Two bugs were found, by running the built program on real families.

These were tried too, and were right: the ticket's eight cases; odd ranks, and ranks with marks;
marks read through a link or a pipe, or with CRLF; the suggested marks for 13 odd file names; epoll,
inotify, pidfd, memfd, terminal and netlink descriptors; workers that keep exiting; and the auditor
auditing itself. Each of these took under 6 s: 1,000 workers with 20 leaks, a chain 300 deep, 3,000
connections, 2,000 locked ranges, and 27,000 opens of one file. Network namespaces, other users'
processes and reused IDs weren't tried.

### Bug 1: a helper that puts itself in the background is taken for a fork of the daemon
Run `inherit-audit launch --min-rank high python3 daemon.py` on this:

    import os, socket, subprocess, time
    os.chdir("/")
    s = socket.create_server(("127.0.0.1", 0))
    subprocess.Popen(["perl", "-e", "fork and exit; sleep 4"], pass_fds=[s.fileno()])
    time.sleep(4)

**The right answer** is a high listener and exit code 1, as it is without `fork and exit;`. The
evidence is strong, and the listener went through exec into another program, so neither of
README.md's reasons to drop a rank applies.

**The program** prints `0 findings in 2 processes. 1 more ranked below high.` and exits with 0, so CI
passes. Without the option, it shows python3 passing the listener to perl as medium, and says "Only
forks of the same program have it, so it may be deliberate", which is false.

With `s.close()` before the sleep, and no option, it prints `0 findings in 2 processes.` and exits
with 0. README.md makes that lone listener a finding, and it is one without `fork and exit;`.

### Bug 2: a file that the daemon seeks in is reported twice, or missed, even with a shared lock
Run `inherit-audit launch python3 daemon.py WORKERS PAUSE` on this:

    import os, random, subprocess, sys, time
    fd = os.open("data", os.O_RDWR | os.O_CREAT)
    os.write(fd, b"x" * 8192)
    os.chdir("/")
    subprocess.run(["flock", "-s", str(fd)], pass_fds=[fd])
    workers = [subprocess.Popen(["sleep", "3"], pass_fds=[fd]) for _ in range(int(sys.argv[1]))]
    while workers[0].poll() is None:
        os.lseek(fd, random.choice([0, 4096]), 0)
        os.read(fd, 100)
        time.sleep(float(sys.argv[2]))

**The right answer** is always one finding, for the shared lock, that names python3. It's one open
file, and its lock never changes (rules 5 and 10 in NOTES.md).

**The program:**
- With `1 0`, 2 runs of 30 printed `0 findings in 2 processes.` and exited with 0, with no warning.
  With `1 0.001`, 1 of 30 did.
- With `40 0.01`, 7 runs of 30 gave two findings, and said that the daemon "doesn't have it now",
  though it does. With `40 0.1`, none did.
- A daemon that took the two offsets in turn, 7 ms apart, had its 40 workers split between two
  findings in 30 inspections of 40. With no lock at all, it was 29 of 40.

### For the owner to decide
Each of these was seen, and may be deliberate. In the first five, a real leak gets exit code 0.
- **`--min-rank high` passes a worker that's ignoring a request to stop.** If the daemon waits in
  sigwait, the SIGTERM that it leaves blocked is thin, and so medium, even while one is waiting.
- **`--min-rank high` passes a port that one worker is left holding,** after the daemon has closed
  it, since that's thin too.
- **A working folder is missed once the daemon has left it.** A daemon started 40 workers, moved to /
  and deleted the old folder: `0 findings in 41 processes.` README.md doesn't list this gap.
- **A lock that's left with one orphan is missed** if the launched process exits with 0, even if the
  daemon then fails after detaching. README.md says so.
- **A log that the daemon has closed is missed** while its workers write to it. README.md says so.
- A finding can say "The evidence for that is thin." and not drop a rank. That happens if the step
  from the named process is thin, and a step further down is likely.
- `--min-rank urgent --min-rank high` launches the daemon, and gives no error for `urgent`.
- If the folder for `--output` is missing, the error is `can't start sh: no such file or folder`.
  Only a line from the runtime, above it, gives the real reason.

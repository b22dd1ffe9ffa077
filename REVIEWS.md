# Reviews

Bugs 1, 3, 5 and 6 have since been fixed, as have bug 2 for a locked file, the long path and the
error for `--output`. README.md gives the limits that remain.

## 2027-01-06, at 03a7780
Two bugs were found, by running the built program on real families.

These were tried too, and were right: the ticket's eight cases; odd ranks, and ranks with marks;
marks read through a link or a pipe, or with CRLF; the suggested marks for 13 odd file names; epoll,
inotify, pidfd, memfd, terminal and netlink descriptors; workers that keep exiting; and the auditor
auditing itself. Each of these took under 6 s: 1,000 workers with 20 leaks, a chain 300 deep, 3,000
connections, 2,000 locked ranges, and 27,000 opens of one file. Network namespaces, other users'
processes and reused IDs weren't tried.

### Bug 1: a helper that puts itself in the background is taken for a fork of the daemon
Run `inherit-audit launch --min-rank high python3 daemon.py` on this:

    import os, socket, subprocess, time
    os.chdir("/")
    s = socket.create_server(("127.0.0.1", 0))
    subprocess.Popen(["perl", "-e", "fork and exit; sleep 4"], pass_fds=[s.fileno()])
    time.sleep(4)

**The right answer** is a high listener and exit code 1, as it is without `fork and exit;`. The
evidence is strong, and the listener went through exec into another program, so neither of
README.md's reasons to drop a rank applies.

**The program** prints `0 findings in 2 processes. 1 more ranked below high.` and exits with 0, so CI
passes. Without the option, it shows python3 passing the listener to perl as medium, and says "Only
forks of the same program have it, so it may be deliberate", which is false.

With `s.close()` before the sleep, and no option, it prints `0 findings in 2 processes.` and exits
with 0. README.md makes that lone listener a finding, and it is one without `fork and exit;`.

### Bug 2: a file that the daemon seeks in is reported twice, or missed, even with a shared lock
Run `inherit-audit launch python3 daemon.py WORKERS PAUSE` on this:

    import os, random, subprocess, sys, time
    fd = os.open("data", os.O_RDWR | os.O_CREAT)
    os.write(fd, b"x" * 8192)
    os.chdir("/")
    subprocess.run(["flock", "-s", str(fd)], pass_fds=[fd])
    workers = [subprocess.Popen(["sleep", "3"], pass_fds=[fd]) for _ in range(int(sys.argv[1]))]
    while workers[0].poll() is None:
        os.lseek(fd, random.choice([0, 4096]), 0)
        os.read(fd, 100)
        time.sleep(float(sys.argv[2]))

**The right answer** is always one finding, for the shared lock, that names python3. It's one open
file, and its lock never changes (rules 5 and 10 in NOTES.md).

**The program:**
- With `1 0`, 2 runs of 30 printed `0 findings in 2 processes.` and exited with 0, with no warning.
  With `1 0.001`, 1 of 30 did.
- With `40 0.01`, 7 runs of 30 gave two findings, and said that the daemon "doesn't have it now",
  though it does. With `40 0.1`, none did.
- A daemon that took the two offsets in turn, 7 ms apart, had its 40 workers split between two
  findings in 30 inspections of 40. With no lock at all, it was 29 of 40.

### For the owner to decide
Each of these was seen, and may be deliberate. In the first five, a real leak gets exit code 0.
- **`--min-rank high` passes a worker that's ignoring a request to stop.** If the daemon waits in
  sigwait, the SIGTERM that it leaves blocked is thin, and so medium, even while one is waiting.
- **`--min-rank high` passes a port that one worker is left holding,** after the daemon has closed
  it, since that's thin too.
- **A working folder is missed once the daemon has left it.** A daemon started 40 workers, moved to /
  and deleted the old folder: `0 findings in 41 processes.` README.md doesn't list this gap.
- **A lock that's left with one orphan is missed** if the launched process exits with 0, even if the
  daemon then fails after detaching. README.md says so.
- **A log that the daemon has closed is missed** while its workers write to it. README.md says so.
- A finding can say "The evidence for that is thin." and not drop a rank. That happens if the step
  from the named process is thin, and a step further down is likely.
- `--min-rank urgent --min-rank high` launches the daemon, and gives no error for `urgent`.
- If the folder for `--output` is missing, the error is `can't start sh: no such file or folder`.
  Only a line from the runtime, above it, gives the real reason.

## 2027-01-06, a second review, at b8123e8
Five more bugs were found. The code hasn't changed since the review above, so its two still stand.

These were tried too, and were right: a lock file that was replaced or deleted, or whose name isn't
UTF-8; a locked folder; descriptors on broken links and on files of /proc; the highest and lowest
offsets; listeners with a backlog; the suggested marks for 16 odd process names; a stopped worker; a
first thread that has exited; 3,000 threads; an epoll with 15,000 watches in 40 workers; descriptors
that keep closing; odd arguments, `--settle` and `--output`; an auditor started with SIGCHLD ignored
or blocked; and a worker's ID reused by an outsider during the inspection. Network namespaces and
other users' processes weren't tried, and this kernel has no MPTCP.

### Bug 3: a leaked shared lock on a range gets the all-clear
Run `inherit-audit launch python3 daemon.py COMMAND keep`, or `close`, on this:

    import fcntl, os, struct, subprocess, sys, time
    fd = os.open("data", os.O_RDWR | os.O_CREAT)
    fcntl.fcntl(fd, fcntl.F_OFD_SETLK, struct.pack("hhqqi4x", fcntl.F_RDLCK, 0, 100, 50, 0))
    for _ in range(40):
        subprocess.Popen(sys.argv[1], shell=True, pass_fds=[fd], cwd="/")
    if sys.argv[2] == "close": os.close(fd)
    time.sleep(3)

**The right answer** is one finding for the lock, as it is with `'exec sleep 3' keep`. Forty workers
hold it throughout, on the same range and under the same number (rule 10). README.md's scale of
evidence gives such a lock no weight, but its list of gaps only excuses one that a single process holds.

**The program** prints `0 findings in 41 processes.` and exits with 0 for `'exec sleep 3' close`. It
does the same for `'sleep 3 &' keep`, where the daemon still has the lock too. It also misses the
lock if the daemon keeps it and gives it to one child as its standard input.

### Bug 4: an exclusive lock is missed, or reported twice, if the daemon switches O_NONBLOCK
Run `inherit-audit launch python3 daemon.py WORKERS PAUSE` on this, in a new folder each time:

    import os, subprocess, sys, time
    os.mkfifo("ctl")
    fd = os.open("ctl", os.O_RDWR)
    subprocess.run(["flock", str(fd)], pass_fds=[fd])
    os.chdir("/")
    workers = [subprocess.Popen(["sleep", "2"], pass_fds=[fd]) for _ in range(int(sys.argv[1]))]
    while workers[0].poll() is None:
        os.set_blocking(fd, not os.get_blocking(fd))
        time.sleep(float(sys.argv[2]))

**The right answer** is always one finding (rules 5 and 10). Only one open file can hold that lock,
and it never changes. Unlike in bug 2, the lock is exclusive and no offset moves.

**The program** printed `0 findings in 2 processes.` in 8 runs of 50 with `1 0`. With `40 0.01`, it
gave two findings in 14 runs of 50. With `40 0.1`, all 50 were right.

### Bug 5: a busy shell script is reported for a blocked SIGTERM that nobody inherited
Run `inherit-audit launch --settle 300ms --min-rank medium sh daemon.sh` on this, where sh is dash:

    cd /
    work='for i in $(seq 4000); do /bin/true; done'
    for n in 1 2 3 4; do sh -c "$work" & done
    eval "$work"

**The right answer** is no finding. Each shell only blocks signals for a moment, as it starts a
command. A plain kill ended 20 such workers within 3 ms.

**The program** gave a finding in 21 runs of 100, so CI fails at random. Eighteen were a medium
`Blocked SIGTERM`. Three were a high `Blocked SIGHUP, SIGINT, SIGQUIT, SIGTERM and 55 more signals`,
"Probably passed down by sh". Both kinds say "A plain kill has no effect", which is false. A Python
worker that keeps starting threads got the medium finding in 5 inspections of 200. Forty shells that
loop on `sleep 0.1` got none in 100.

### Bug 6: one leak makes 40 findings if the workers have wrappers and the daemon has closed it
Run bug 3's daemon with `'sleep 3' close`, where sh is dash, so that each sleep has a shell above it.

**The right answer** is one finding, as it is with `keep`. SPEC.md says "A leak shared by forty
workers appears once", and so does rule 5.

**The program** prints `40 findings in 81 processes.` Each names a different sh, and says "it doesn't
seem to have come from its parent". It's the same for a plain file, without the line that locks it.

### Bug 7: workers that each open one file many times take 94 s, where 15 s would do
Run `inherit-audit launch python3 daemon.py` on this, with a limit of over 15,000 open files:

    import os, subprocess, sys, time
    os.chdir("/")
    if len(sys.argv) == 1:
        workers = [subprocess.Popen([sys.executable, __file__, "worker"]) for _ in range(8)]
    fds = [os.open("/etc/passwd", os.O_RDONLY) for _ in range(15000)]
    time.sleep(40)

**The right time** is about 14 s, at README.md's 10,000 descriptors a second. With 15,000 different
files it takes 15 s. **The program** took 94 s.

### For the owner to decide
Each of these was seen, and may be deliberate. In the first two, a real leak gets exit code 0, and
README.md's list of gaps doesn't have it.
- **A pipe's write end, or a client's connection, is missed if one worker is left with it,** even
  while the daemon holds the other end, and so would wait in vain for it to close.
- **An unlocked file is missed if it leaks to helpers in the background,** as by `sh -c 'helper &'`,
  though the daemon and 40 orphans all have it under one number. So is a deleted file.
- **A daemon is drawn as the heir of a lock that it took itself,** if it leaks the lock to such a
  helper. If it has detached, the report says "whatever passed it down has exited", and marking the
  helper doesn't hide the finding. Under a wrapper, it names the wrapper, which never had the lock.
- If the daemon's output is a pipe, a bash worker in `{ sleep 2; } >/dev/null` makes a medium finding
  for descriptor 10, which is just where bash has saved its own standard output.
- A path of over 4,096 bytes makes all of a process's descriptors unreadable, so its lock is missed.
  The exit code is 3, but the warning says "permission denied", even to root.

# inherit-audit

Why is the lock still held, and why does that worker ignore a request to stop? A child process
starts out with its parent's open descriptors, blocked and ignored signals, and working folder,
whether or not the parent meant it to have them. This Linux tool is for the author of a daemon. It
reads /proc for the daemon and its descendants, finds what they probably inherited by accident, and
names the process that seems to have passed it down. It only observes, and changes nothing in them.

A few steps of the audit are proved correct, but that a leak reaches the report is only tested.
Before you rely on a clean report, read
[when a leak gets the all-clear](#when-a-leak-gets-the-all-clear).

- To get started, read [A first audit](#a-first-audit), [Reading a finding](#reading-a-finding),
  [Running it](#running-it) and [Marking things as intended](#marking-things-as-intended).
- For the rules, read [Evidence](#evidence), [Rank](#rank) and [Sockets](#sockets).
- To know how far to trust it, read [Limits](#limits) and
  [What's proved, and what's tested](#whats-proved-and-whats-tested).

## A first audit
Build the tool from the top of this project.

    stet release -o out/inherit-audit

Then have it launch a tiny daemon, which takes a lock and forgets to close it in its worker. The
daemon exits by itself after five seconds.

    daemon='exec 9>/tmp/example.lock; flock -s 9; cd /; sleep 5 & wait'
    out/inherit-audit launch sh -c "$daemon"

The tool prints this report, with other process IDs, and exits with 1.

    1. [high] Shared lock on file /tmp/example.lock
       The lock stays held until every one of these processes has closed it.
       Probably passed down by sh (4100). The trail ends there: nothing above it was inspected.
         sh (4100): fd 9
         └─ sleep (4102): fd 9, likely: same inode and flags, same descriptor number, a shared lock with the same taker, no telling offset
       If it's on purpose: --intended 'file /tmp/example.lock in sleep'

    1 finding in 2 processes.
    Left running: sh (4100) and its descendants.

You could mend the leak by closing the descriptor in the worker, with `sleep 5 9>&-`. But if the
worker is meant to hold the lock, mark it as intended with the option that the report suggests.

    out/inherit-audit launch --intended 'file /tmp/example.lock in sleep' sh -c "$daemon"

Now the tool prints this, and exits with 0.

    0 findings in 2 processes. 1 more marked as intended.
    Left running: sh (4107) and its descendants.

For a larger family, with forty workers and six leaks, run
`out/inherit-audit launch demo/leaky-daemon`. That family exits after 20 seconds.

## Reading a finding
A **finding** is one thing that seems to have leaked, however many processes have it. Its first line
gives its **rank**, which is high, medium or low, and its second says what harm it can do. The third
names the process that seems to have passed it down. The **trail** is the way up the family tree to
that process, and the line says why it goes no higher.

Next comes the **chain**, which is the processes that have the thing, and any between them. An
**heir** is a process that seems to have inherited it by accident. Each heir's line says whether the
**evidence** against it is strong, likely or thin, and why. Siblings that look alike share a line,
as in `worker x40`. The last line gives the options that would silence the finding.

The report and this page use a few more words:

- The **family** is the daemon and all its descendants.
- An **orphan** is a process whose parent has exited. A daemon that detaches becomes one.
- A **plain fork** is a child that hasn't been through exec, so it still runs its parent's program.
- A **lock** is a flock, which is on a whole file, or an open file description lock on a **range**
  of bytes. A lock's **taker** is the process that took it. Linux only records that for a flock.
- A **reading** is what /proc showed of one process at one moment. Each process is read twice, at
  least 50 ms apart, and only what's there both times counts.

## Running it
`inherit-audit inspect PID` audits a process that's already running, and its descendants. To try it
on your own shell, run `out/inherit-audit inspect $$`.

`inherit-audit launch COMMAND...` starts a daemon, audits it and **leaves it running**. It follows a
daemon that forks twice. Put any options before the daemon's command.

| Option | What it does |
|-|-|
| `--intended MARK` | It hides what the [mark](#marking-things-as-intended) covers. |
| `--intended-file FILE` | It reads marks from a file. |
| `--min-rank RANK` | It [leaves out](#choosing-the-lowest-rank) findings that rank below this. |
| `--expand` | It gives every process its own line, and every connection its own finding. |
| `--settle TIME` | It sets how long `launch` waits before it looks. The default is `1s`. |
| `--output FILE` | It keeps a launched daemon's output, which is otherwise discarded. If the file can't be opened, the error names it, and nothing is launched. |

| Exit code | What it means |
|-|-|
| 0 | There were no findings and no warnings. This page calls that the **all-clear**. |
| 1 | There were findings. |
| 2 | There was an error. |
| 3 | There were no findings, but part of the family couldn't be read, or the launched process failed. |

Only findings that are shown count, and not those that marks hide or that `--min-rank` leaves out.

A launched process has **failed** if it's killed, or exits with anything but 0, before the
inspection is over. The report then warns, giving the signal or code. A lock that one orphan is left
alone with is then a finding too, on thin evidence, unless that orphan took it itself. A launched
process that exits with 0 is taken to be detaching, and one that leaves nothing to inspect is an
error.

## Marking things as intended
A **mark** says that something is inherited on purpose. Give `--intended` once for each mark, or put
them in a file for `--intended-file`, one on each line. A line that begins with `#` is a comment.
You can give as many files as you like, and it's an error if any of them can't be read.

| Mark | What it covers |
|-|-|
| `file /var/log/*` | descriptors open on such a path, locked or not |
| `listener tcp *:8080` | `tcp`, `udp` or `unix` [listeners](#sockets) with such an address, but never a lock |
| `connection unix @control` | connections with such an address at either end, but never a lock |
| `fd 3` | that descriptor number in the child, as for a pipe, but never a lock |
| `lock 9` | that descriptor number in the child, only in a finding about a lock |
| `blocked TERM,USR1`, `ignored PIPE` | those signals |
| `folder /srv/app` | that working folder |

End a mark with `in worker` to limit it to processes of that name, which Linux cuts to 15 bytes.
Names, paths and addresses can use `*` and `?`. A backslash makes the next character an ordinary
one, as in `file /srv/work \in progress`.

An address is matched as it's shown. For a TCP or UDP connection, the report suggests its own end if
a listener in the family has that protocol and port, and otherwise the far end.

## Evidence
Two descriptors are only related if they have the same inode, mount and flags, apart from flags that
may just have been switched on a socket, pipe, eventfd or terminal master. Then the evidence is:

- **strong** for the same pipe end, socket, eventfd, terminal master or exclusive lock;
- **likely** if two of these agree: the descriptor number, a telling offset, a shared lock's taker;
- **thin** if only one does.

An offset is **telling** if separate opens of the file would be unlikely to share it. Short of
strong evidence, different offsets or locks clear a descriptor. It also loses a step if it's
close-on-exec in a process that has been through exec, and another if the parent wasn't seen with
it.

Locks have three rules of their own:

- A shared lock that's held throughout, and has the same known taker, is always at least thin
  evidence. Offsets neither clear it nor split its finding, since the daemon may be seeking. So if
  one process locks two opens of a file and leaks both, that's one finding.
- Holding the same shared lock on a range as a relative is at least thin evidence, under any number,
  if the descriptor isn't close-on-exec and nothing clears it. **Workers that each lock the range
  for themselves in that way look the same, and need a mark.**
- An exclusive lock is **busy** if it comes or goes between any process's two readings. Then neither
  it nor any lock that would conflict with it counts in that audit. Those descriptors are weighed as
  unlocked, and their findings say that the lock kept changing. It still takes a `file` or `lock`
  mark to hide one.

Trails of descriptors that agree in file, flags, number, offset and locks share a finding if they
begin in siblings, or in cousins whose ancestors have the same names. So forty wrappers that each
pass a file on are named together. That makes nobody an heir who wasn't one.

A process can choose signals and folders for itself, so the evidence for those is at best likely. A
descendant is only reported for a blocked signal if **every reading finds it blocked.** After the
usual two, its mask is read again every 10 ms for half a second, or until it has let them all in.

## Rank
Locks, listeners and SIGTERM rank **high**. Other sockets, write ends of pipes, deleted files and
folders, other blocked signals, and an ignored SIGHUP, SIGINT, SIGQUIT or SIGCHLD rank **medium**,
and the rest rank **low**.

A finding drops a rank if its evidence is thin, or if only plain forks have it. The rank goes by the
best evidence against any heir. So a finding can keep its rank and still be called thin, if the step
down from the process that's named is thin.

A helper that puts itself in the background forks after its exec, and so looks like a plain fork. So
for rank, and for a listener that only it holds, an orphan counts as having been through exec if
anyone else in its chain runs a different executable. Names don't count, and nor does an executable
that can't be examined.

### Choosing the lowest rank
`--min-rank RANK` leaves out the findings that rank below `high`, `medium` or `low`, so that they
don't fail the audit. It works with `inspect` and `launch`. The default is `low`, which shows them
all. If the option is given twice, only the last is used or checked.

It goes by the rank that a finding would have been shown with, after marks, the joining of
connections and any drop. The summary counts those that were left out, as they would have been
shown, as in `1 finding in 4 processes. 2 more marked as intended. 3 more ranked below high.`

**A finding about a lock is never left out,** even if it has dropped a rank or its lock kept
changing. It fails the audit until a `file` or `lock` mark hides it. Warnings are never left out
either, but [other real leaks can be](#when-a-leak-gets-the-all-clear).

## Sockets
A **listener** is a TCP or Unix socket that's listening, a UDP socket that's bound and not
connected, or a Unix datagram socket with a name. Any other connected TCP, UDP or Unix socket is a
**connection**, even if its peer has closed. In a finding's title, a connection's own end comes
first, and `@` begins an abstract name.

    Listener udp [::1]:53
    Listener unix /run/app.sock
    Connection tcp 10.0.0.2:41000 to 10.0.0.5:5432
    39 connections unix (unnamed)

Addresses are looked up in all of the family's network namespaces. If they can't be read, that's a
warning, but a kernel without IPv6 needs none.

A listener that only one descendant holds is a finding, on thin evidence, if that process has been
through exec and the descriptor isn't close-on-exec. An orphan with no ancestor left only counts if
the launched process failed. **A program that opens its own listener that way looks the same, and
needs a mark.**

After marks are applied, connections are **joined** into one finding if the same process is named
for them, and the same protocol and address are suggested for them. It ranks as the highest of them.
Listeners are never joined.

## Limits
The tool needs the right to trace the processes, and a kernel that has /proc/PID/task/TID/children.
It reads about 10,000 descriptors a second. It's slower if processes each open one file thousands of
times: eight workers with 15,000 opens each take about 90 seconds.

### When a leak gets the all-clear
In each of these cases, a real leak can be missed with no warning, so the exit code can be 0.

**A process can be lost, or a crash can go unnoticed.**
- `inspect` can't find a process that was orphaned and adopted outside the family. `launch` can, but
  it can't tell whose child an orphan was. If the launched process has exited too, orphans' signals
  and folders aren't compared with each other, and nobody is named for what they share.
- If a process exits during the inspection, that's at most a note, and `inspect` can lose its
  children, even if they hold a lock.
- A crash after detaching isn't noticed, since `launch` only learns how the launched process ended.
  Nor is one whose core dump is still being written when the inspection is over.

**There can be too little left to compare.**
- A lock that only one process holds isn't reported if its taker is gone or unknown, except after a
  launched process has failed. A daemon that locks and then detaches looks just the same.
- A pipe's end or a connection is missed if one worker is left with it, even while the daemon holds
  the other end.
- A socket that's neither a listener nor a connection, or that /proc doesn't list, isn't reported if
  only one process has it.
- An unlocked file, even a deleted one, is missed if it only leaks to helpers in the background and
  its offset says nothing.
- A working folder is missed once the daemon has left it, unless a worker passes it on again.

**A descriptor can change while the processes are read in turn.**
- A log that the daemon has closed is missed while its workers keep writing to it.
- While a process seeks back and forth in a file, its copies can seem to rest at different offsets.
  The leak can then be missed or reported twice, unless the file has an exclusive lock, or a flock
  whose taker is known. A shared range has no taker.
- A file or a named pipe can be missed or reported twice while a flag such as O_NONBLOCK is being
  switched on and off, even if it has an exclusive lock.
- A busy lock can mislead in these ways:
  - If no process's two readings happen to differ, it goes unnoticed. It can then be missed,
    reported twice, or seem to be shared by processes that take turns with it. That's likelier in a
    small family. The same goes for a shared lock that comes and goes, even if that's seen.
  - If it's noticed, the leak is only an open file. That ranks lower, and is missed if it's a
    standard stream, or if nothing but the lock would have given it away.
  - A lock that's held throughout seems to change if its range grows or shrinks, if a process
    replaces its copy with a new open under the same number, or if its taker exits in a container.

**A blocked signal can seem to be let in.**
- A daemon that waits in sigwait doesn't seem to block what it waits for. If it leaks a blocked
  SIGHUP, SIGINT, SIGQUIT, SIGUSR1 or SIGUSR2, that's missed until the signal is sent to the worker.
  Of the other signals that it waits for, only SIGTERM is found.
- A process that lets an inherited signal in for a moment, as in sigwait or pselect, is cleared if
  that's seen.

**A leak can seem deliberate, or rank too low to be shown.**
- A socket on descriptor 0, 1 or 2 isn't reported, since inetd and systemd pass those on purpose.
- A helper in the background is taken for a plain fork if it runs the same executable as the rest of
  its chain, as two Python scripts do, or if nobody else in the chain is left. So are the helper's
  own forks. Its findings then drop a rank, and a listener that only it holds is missed.
- A leak that isn't a lock passes `--min-rank high` if its evidence is thin. That goes for a
  listener that one worker is left with, and for a SIGTERM that a daemon in sigwait left blocked,
  even while one is waiting.

### When something innocent is reported
- A descriptor that was sent over a socket looks just like one that was inherited.
- Separate opens of a file look alike if they have the same number or offset, as when workers each
  open one log as descriptor 3. Most count as thin evidence.
- Two epoll instances that watch the same sockets under the same numbers look alike, as do two that
  only watch eventfds or timers, or nothing. They count as thin evidence.
- If the daemon's output is a pipe, the copy that bash saves during a redirection, as descriptor 10,
  can be reported.
- A process is still reported if it happens to block a signal at every reading. That's likelier if
  it's kept waiting for a processor, if it exits just after the second reading, or if hundreds of
  processes or threads block signals, so that fewer readings fit in the half second.
- A plain fork that's an orphan is taken for a helper if someone in its chain runs something else.

### When a finding is split, or names the wrong process
- Once the daemon has closed an ordinary file, its leak makes several findings if the workers'
  wrappers have it under different numbers, are below processes with different names, or are read
  while its offset starts or stops moving. Wrappers that each opened it for themselves can share
  one.
- A daemon that leaks a lock to a helper in the background can be drawn as an heir of it too. If the
  daemon has detached, nobody is named, and marking the helper doesn't hide the finding. If it's
  under a wrapper, the wrapper is named.

### When a name or an address can't be read
- A descriptor or working folder whose path has about 4,096 bytes or more can't be read. It gets a
  warning, which gives a descriptor's number, and the rest of the process is audited. A leak of that
  one, even of a lock, isn't a finding.
- Deleted files are shown by inode. The report gives a `readlink` command that prints the old name.
- A socket that's neither a listener nor a connection is shown by inode. So is one that /proc
  doesn't list, such as a TCP connection that has been reset, or a socket from a network namespace
  that neither the auditor nor anyone in the family is in.
- A Unix socket has the name that it was bound to, which may be relative, or have been moved since.
  /proc writes a zero byte in an abstract name as `@`. It doesn't give a peer's name, so a client's
  end is usually `(unnamed)`.
- A Unix socket's name can hold a line break, and then imitate a row of /proc/net/unix. That's only
  caught if the row is about one of the family's sockets that /proc really lists. Otherwise an
  unlisted socket can be given a false address, and the imitator's name is cut at the break.

## What's proved, and what's tested
What's proved holds for every input, and `stet prove` checks it. What's tested has only been tried
on some, by `stet test --scripts`. The proofs are about single steps of the audit, and "ancestor" in
them means in the tree that was read. These things, which several of the rules rely on, are only
tested:
- reading and parsing /proc, combining each process's two readings, and printing;
- that the tree is the real one, with nobody from outside the family;
- which rank a finding gets, apart from the rule on thin evidence, and noticing that it's about a
  lock;
- **that a leak reaches the report, and as one finding.** That goes for a lock that's held
  throughout, too. [Limits](#limits) has cases where one is missed, reported twice or ranked too
  low.

**Comparing descriptors.** When two descriptors are compared, it's proved that:
- Their names make no difference.
- They only match if they have the same inode. Regular files must also share the descriptor number,
  a nonzero offset or a lock.
- An unlocked file that's idle, and is open for appending or has been read to its end, only matches
  by its number, on thin evidence.
- Unlocked regular files that are idle at different offsets never match.
- Unlocked epoll instances and the like never match if one has a watch or setting in both readings
  that the other has in neither. The inode that they all share is never given as a reason.
- Copies of a socket, an eventfd or a terminal master always match.
- Descriptors that read the same, and keep a range locked, match under any numbers, unless the
  heir's is close-on-exec.
- Descriptors that hold the same flock throughout, with a known taker, match at any numbers and
  offsets, if they agree in inode, mount, flags and watches.
- A child's descriptor matches its parent's if the two read just the same both times, unless it's
  close-on-exec. A real copy may not read the same, if its offset, flags or locks are changing.

Choosing which descriptors to compare, setting busy locks aside beforehand, and merging trails
afterward are only tested. So is the rule that seeking never hides or splits a lock in a whole
audit.

**Sockets.** It's proved that a socket is only given addresses from a row with its own inode, and
never ones that differ from those on a row which can't be an imitation. A `listener` mark is proved
to cover only listeners, and a `connection` mark only connections. It's proved that joining
connections loses no heir, and doesn't change the evidence against any. Parsing the tables, telling
which rows could be imitations, searching the namespaces and warning of a table that can't be read
are only tested. So are titles, suggested marks, which connections are joined, and finding a
listener that one worker is left with.

**Signals and folders.** It's proved that once a child has been found to block or ignore a signal as
its parent does, no signalfd or other doubt clears it while that signal is waiting to get in. A
descendant that blocks SIGTERM, SIGHUP, SIGINT, SIGQUIT, SIGUSR1 or SIGUSR2, and has it waiting, is
proved to count as an heir whatever its parent blocks. A later reading of a mask is proved to clear
just the signals that it found unblocked, and only in that process. Whose masks are watched and for
how long, the rest of tracing signals, and all of tracing folders are only tested.

**Reused IDs.** It's proved that a reading of a process is only kept if, afterward, its ID still
belongs to a live process that started before the inspection's cutoff. That this keeps processes
apart is tested, with an exit or a reused ID at every step of a simulated inspection.

**Who's named.** It's proved, for descriptors, signals and folders, that a process which is named
for a finding is an ancestor of one of its heirs, and that if anyone is named, each heir is such a
process or descends from one. A descriptor is only ever traced back to an ancestor. That someone is
named whenever the inspected or launched process is still there, that it's the highest, and the
words of that line are only tested.

**Once.** It's proved that an audit lists no descriptor in two findings, or twice in one, given that
/proc lists each number once. That all the copies of an open file land in the same finding is only
tested, against a model with dups, locks, execs and orphans.

**Marks.** It's proved that applying marks excuses just the heirs that they cover, and changes
nothing else in a finding, and that a finding is kept just if an heir is left. Only a `file` or
`lock` mark can cover an heir in a finding about a lock. Reading a mark, and merging, joining and
ranking the findings afterward, are only tested, by comparing audits with and without marks.

**The lowest rank.** It's proved that leaving findings out keeps just those that are of the chosen
rank or above, or are about a lock, unchanged and in order, and counts just the others. It changes
no warning, and nothing that's said of marks. Reading the option, the summary's words, and that the
findings which stay are then printed as before, apart from their numbers, are only tested.

**Thin evidence.** It's proved that if the evidence against every heir is thin, the finding is
assessed below high, and its explanation says "The evidence for that is thin." The word on each
heir's own line, weighing a trail by its weakest step, and saying where it ends are only tested.

**What couldn't be read.** It's proved that there's a warning if any process's status was refused,
if a process in the audit had signals or files that couldn't be read, or if the children of a
process that outlasted the reading couldn't be listed. Each warning in an audit has a line in the
report. A finished audit's exit code is 0 just when it shows no findings and no warnings, and the
tool never exits with 0 once the inspection has raised a warning. Noticing a process that's hidden,
or is adopted or orphaned midway, is only tested, and a hidden one only in simulation. There's
proved to be a warning if a single descriptor or folder was noted as unreadable. Noting it, and that
the warning gives its number, are only tested.

**Only observing.** The build checks that the program has no call to signal a process. The runtime
lets it write no file but `--output`.

**A failed daemon.** It's proved that `launch` only gives the all-clear if the launched process had
exited with 0, or hadn't ended, when it was last asked. That this is asked after the inspection, the
warning's words, finding the lock that an orphan is left with and the rest of launching are only
tested.

The scripts in test/ need Python 3 and Perl. They run the example at the top of this page, and run
the tool on real families of up to 1,001 processes.

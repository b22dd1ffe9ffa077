# inherit-audit

Why is the lock still held, and why does that worker ignore a request to stop? This Linux tool reads
/proc for a daemon and its descendants. It finds the descriptors, blocked and ignored signals, and
working folders that they probably inherited by accident, and traces each up the family tree.

    stet release -o out/inherit-audit
    out/inherit-audit launch demo/leaky-daemon    # a leaky family, which exits after 20 seconds
    out/inherit-audit inspect $$                  # any running process, such as this shell

The demo's report begins like this:

    1. [high] Exclusive lock on file /tmp/leaky.byX1TE/daemon.lock
       The lock stays held until every one of these processes has closed it.
       Passed down by leaky-daemon (19694). The trail ends there: nothing above it was inspected.
         leaky-daemon (19694): fd 9
         └─ supervisor (19701): fd 9, strong: the same exclusive lock
            └─ worker x40 (19707, 19709, 19710, 19711, ...): fd 9, strong: the same exclusive lock

`--expand` gives every process its own line. `launch` waits for `--settle` (1s) before it looks,
follows a daemon that forks twice, and **leaves it running**. The daemon's output is discarded,
unless you pass `--output FILE`. Put options before the daemon's command.

It exits with 0 for no findings, 1 for findings, 2 for an error, and 3 if there were no findings but
part of the family couldn't be read.

## Marking things as intended
Each finding ends with the options that would silence it. `--intended-file` reads marks from a file,
one on each line, where a line that begins with `#` is a comment.

    out/inherit-audit launch --intended 'file */daemon.log' --intended 'ignored INT,QUIT' demo/leaky-daemon

| Mark | Covers |
|-|-|
| `file /var/log/*` | descriptors open on such a path, locked or not |
| `fd 3` | that descriptor number in the child, as for a listening socket |
| `blocked TERM,USR1`, `ignored PIPE` | those signals |
| `folder /srv/app` | that working folder |

End a mark with `in worker` to limit it to processes of that name, which Linux cuts to 15 bytes.
Names and paths can use `*` and `?`.

## Evidence and rank
Two descriptors are only related if they have the same inode, mount and flags. Then the evidence is:

- **strong** for the same pipe end, socket, eventfd, terminal master or exclusive lock;
- **likely** if two of these agree: the descriptor number, a telling offset, a shared lock's taker;
- **thin** if only one does.

Short of strong evidence, different offsets or locks clear a descriptor. It also loses a step if it's
close-on-exec in a process that has been through exec, and another if the parent wasn't seen with
it, though a shared lock's taker is always at least thin evidence. A process can choose signals and
folders for itself, so they're at best likely.

Locks and SIGTERM rank **high**. Sockets, write ends of pipes, deleted files and folders, other
blocked signals, and an ignored SIGHUP, SIGINT, SIGQUIT or SIGCHLD rank **medium**, and the rest
**low**. A finding drops a rank if its evidence is thin, or if only plain forks have it.

## What it can't see
- `inspect` can't find a process that was orphaned and adopted outside the family. `launch` can.
- A descriptor that was sent over a socket looks just like one that was inherited.
- Sockets and deleted files are shown by inode. For a deleted file, the report gives a `readlink`
  command that prints its old name.
- It needs the right to trace the processes, and a kernel that has /proc/PID/task/TID/children.

It reads about 10,000 descriptors a second.

## What's proved, and what's tested
Proved:
- When two descriptors are compared, their names make no difference. They're never matched unless
  their inodes are the same, and for a regular file, the number, a nonzero offset or a lock too.
  Unlocked regular files at rest at different offsets are never matched. A child's exact copy of its
  parent's descriptor always is, unless it's close-on-exec.
- A reading of a process is only kept if, afterward, its ID still belongs to a live process that
  started before the inspection's cutoff. That this keeps processes apart is tested, with an exit
  or a reused ID at every step of a simulated inspection.
- The search for a descriptor's source only returns an ancestor in the tree that was read.
- A finding with only thin evidence never ranks high.
- A finished audit's exit code is 0 just when it has no findings and recorded nothing as unreadable.

The build checks that the program has no call to signal a process. The runtime lets it write no
file but `--output`.

The rest is only tested: parsing /proc, staying inside the family, recording what couldn't be read,
tracing signals and folders, reporting a leak once, choosing who to name, marks, launching and the
report. The scripts in test/ need Python 3, and run it on real families of up to 1,001 processes.

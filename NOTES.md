# Notes

## Rules that must always hold
1. No process is blamed just because it has a file of the same name open.
2. A process that exits, or whose ID is reused, is never mixed up with another.
3. The tool only observes, through /proc and with no kcmp. It signals no process and changes none of
   their files.
4. Nobody outside the family that it was given is blamed or shown in a chain. Reading a reused ID,
   and then discarding what was read, isn't leaving the family.
5. A leak appears once, however many workers carry it, and the process that's named for it is their
   ancestor. Joining connections to that end never loses an heir.
6. A mark hides what it names and nothing else. So only a `file` or `lock` mark can hide a lock, and
   a `listener` mark never hides a connection, nor a `connection` mark a listener.
7. The report says when evidence is thin, where a trail ends and what couldn't be read. It never
   gives the all-clear for a family that it couldn't see, or a daemon that fails before it detaches.
8. A leaked lock that's held throughout the inspection is reported, whatever other locks come and
   go. If its taker is known, seeking in the file never hides or splits it.
9. A socket is only ever shown or marked by addresses that it really has. The one exception is a
   socket that /proc doesn't list, for which another socket's name imitates a row, as README.md
   describes. Sharing an address never makes two sockets count as copies of one.
10. `--min-rank` either shows a finding unchanged, apart from its number, or counts it as left out,
    and never both. It never leaves out a lock.
11. An inherited signal that stays blocked throughout is reported, on the evidence that the two
    readings give. Watching a mask for longer only ever clears the process that let the signal in.

## Other rules that a user would notice
These are the ones that neither SPEC.md nor README.md gives. README.md explains their terms.

### Inspecting and launching
- The audit is of the family as it was when the inspection began. Later processes, zombies and the
  auditor itself are left out.
- A process gets a warning if /proc hides it, or if the walk missed it because it was being adopted
  within the family. So does one whose children couldn't be listed, even if it then exits, and a
  launched process that couldn't be inspected, if it hasn't ended a second later.
- A descriptor or working folder that either reading couldn't read gets its own warning, and is left
  out. "Permission denied" is only given as a reason if the whole process is denied.
- A launched daemon gets its own session, /dev/null as its input, and none of the auditor's other
  descriptors.
- If the auditor already has children when it launches a daemon, as after a shell's `exec`, it only
  takes orphans in the daemon's session, and warns of any others by their IDs.

### Descriptors
- Descriptors 0, 1 and 2 are meant to be inherited, so they're only reported if they hold a lock.
  One of them that's a pipe, and was opened again by a name such as /dev/stdout, counts as the same.
- An offset isn't telling if it's 0, if it's moving, or if it's a reader's at the end of the file,
  or anywhere in a folder or in a file of /proc or /sys. Nor is an appender's, or that of a
  read-write descriptor at the end, but those make up for the parent not being seen with it.
- Epoll and inotify instances, timerfds and pidfds can all have one inode. One is cleared if what it
  watches or is set to differs. If nothing differs, its number makes thin evidence, as for a file.
- A descriptor that no ancestor has now is still reported if relatives can be seen to share it, or
  if its lock was taken under the ID of an ancestor that's still running. That ancestor is named.
- Descriptors that agree in all but their numbers are taken for dups, and share a finding, if they
  lead back to one process, or have a telling offset, a lock with a known taker or a shared range.
- For descriptors' trails to share a finding, their paths have to agree. Offsets that are all moving
  count as agreeing.

### Locks
- POSIX record locks aren't inherited, so they don't count as locks. Locks from flock and open file
  description locks do. A descriptor can hold several, and its locks only clear it if none of them
  matches, or if its flock is a different one.
- A finding is about a lock if any descriptor in it holds one, or had one that kept changing.
- A shared range has to have the same first and last byte to count. The relative that has it too may
  be close-on-exec, but can't be a descendant: nobody is the heir of their own children.
- For the rule on busy locks, a flock conflicts with a flock on the same file, and a range with a
  range that overlaps it. A descriptor keeps any other locks that it holds. One process closing its
  copy doesn't make a lock go for the other copies, but an exclusive lock on a descriptor that only
  one reading found still stops any different, conflicting lock from counting.
- Nobody is named for a lock that a failed daemon left with one orphan, unless the orphan has passed
  it on and so is named itself. Such locks share a finding if they look alike.

### Sockets
- Addresses are looked up between the two readings, in the network namespace of each thread in the
  family, and in the auditor's own if a socket is in none of those. If a table can't be read, the
  warning names the first process in that namespace. A family with no sockets needs none.
- A socket that /proc gives conflicting rows for is shown by inode, unless the others could be part
  of a name and one couldn't. So is a socket whose name seems to have imitated a row, and a TCP
  socket that's still connecting.
- A character that can't be printed in a Unix socket's name is shown, and matched, as U+FFFD. An
  IPv4 address on an IPv6 socket is shown as in `[::ffff:10.0.0.2]:80`.
- A connection isn't joined with others if it holds a lock, or if nobody is named for it. Those that
  a process may once have had are joined with those that it still has, and the finding says so.
- A joined finding's chain counts each process's descriptors, and doesn't list their numbers. A
  process is drawn as an heir if it's the heir of any of them.

### Signals and folders
- A signal only counts as blocked if every thread blocks it. A signalfd for it excuses that, unless
  the signal stays pending or the parent has the same signalfd. A plain fork may be reading its
  parent's, so that's thin evidence.
- A parent that's seen to let a signal in still counts as passing it down, if both readings found it
  blocked, but it's no heir, so the trail ends with it. A process that exits while its mask is
  watched keeps what it was last seen to block.
- A descendant that blocks or ignores SIGTERM is reported, on thin evidence, even if its parent
  doesn't. So is one that blocks SIGHUP, SIGINT, SIGQUIT, SIGUSR1 or SIGUSR2, and has that signal
  waiting at both readings. Its trail goes on from the nearest ancestor that has the setting.
- A SIGHUP, SIGINT or SIGQUIT that's waiting ranks as SIGTERM does, but only where the parent is
  seen to have the setting too.
- An ignored SIGPIPE or SIGXFSZ and a blocked SIGCHLD are always thin evidence.
- Signals 32 and 33, which belong to the C library, and the working folder / are never reported.
- Trails of one signal or folder share a finding if they begin in siblings, or in cousins whose
  ancestors have the same names.

### Blame, rank and marks
- The blame is as sure as the best trail from an heir to the process that's named, and a trail is as
  good as its weakest step. A process is only named for heirs that no mark covers.
- An orphan's chain is the processes that are drawn in its finding, marked or not. For a lone
  listener, that's just its nearest ancestor. Executables are compared by inode. One that changes
  between the readings counts as one that can't be examined, and neither gets a warning.
- If a descriptor has no path, the report suggests `lock N` for a finding about a lock, even on a
  socket, and `fd N` for any other that isn't about a listener or a connection. No mark names one
  pipe. In a mark, a deleted working folder is called `(unnamed)`.
- A finding is hidden once marks cover all of its heirs, and counts as marked whatever its rank.
  Connections that marks hide count as the findings that they would have made, so `39 connections`
  gives "1 more", or "39 more" with `--expand`.
- A mark that matches nothing gets a note. `--min-rank` neither adds a note nor leaves one out.

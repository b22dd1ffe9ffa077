# Notes

## Open questions
- **Should two opens that one process has locked be two findings, if their numbers and offsets
  differ?** The owner only asked to join those with the same number, but also that seeking never
  hides or splits such a lock (rule 16). A dup, or a worker's standard input, reads just like a
  second open while the daemon seeks. So the rule wins, and they're one finding under any numbers.

## Rules that must always hold
1. No process is blamed just because it has a file of the same name open.
2. A process that exits, or whose ID is reused, is never mixed up with another.
3. The tool only observes. It signals no process and changes none of their files. It keeps to /proc,
   with no kcmp.
4. Nobody outside the family that I gave it is blamed or shown in a chain. A glance at a reused ID,
   which is then discarded, isn't leaving the family.
5. A leak appears once, however many workers carry it, and the process that's named for it is
   their ancestor.
6. Marking something as intended hides that thing and nothing else.
7. The report says when evidence is thin, where a trail ends and what couldn't be read. It never
   gives the all-clear for a family that it couldn't see.
8. A daemon that fails before it detaches never gets the all-clear.
9. Only a `file` or `lock` mark can hide a lock. `--min-rank` never leaves one out.
10. A leaked lock that's held throughout the inspection is still reported, whatever other locks come
    and go.
11. A socket is only ever shown or marked by addresses that it really has. Sharing an address never
    makes two sockets count as copies of one. The one exception is a socket that /proc doesn't list,
    for which another socket's name imitates a row, as README.md describes.
12. A `listener` mark never hides a connection, nor a `connection` mark a listener.
13. Joining connections never loses an heir.
14. A finding that's shown reads just as it does without `--min-rank`, apart from its number.
15. Every finding that would be shown without `--min-rank` is either shown or counted as left out,
    and never both.
16. Seeking in a file never hides or splits a leaked lock whose taker is known, and that's held
    throughout.
17. An inherited signal that stays blocked throughout is reported, on the evidence that the two
    readings give. Watching a mask for longer only ever clears the process that let the signal in.

## Other rules that a user would notice
- The audit is of the family as it was when the inspection began. Later processes, zombies and the
  auditor itself are left out. A process that exits after it was first seen gets a note, and no
  warning, unless it's the launched process and fails at any time before the inspection is over.
- A process gets a warning if /proc hides it, or if the walk missed it because it was being adopted
  within the family. So does one whose children couldn't be listed, even if it then exits.
- A descriptor or working folder that either reading couldn't read gets its own warning, and is left
  out. "Permission denied" is only given as a reason if the whole process is denied.
- Each process is read twice, at least 50 ms apart, and only what's there both times counts.
- Descriptors 0, 1 and 2 are meant to be inherited, so they're only reported if they hold a lock.
  One of them that's a pipe, and was opened again by a name such as /dev/stdout, counts as the same.
- POSIX record locks aren't inherited, so they don't count as locks. Locks from flock and open file
  description locks do. A descriptor can hold several, and its locks only clear it if none of them
  matches, or if its flock is a different one.
- For the rule on busy locks, a flock conflicts with a flock on the same file, and a range with a
  range that overlaps it. A descriptor keeps any other locks that it holds. One process closing its
  copy doesn't make a lock go for the other copies, but an exclusive lock on a descriptor that only
  one reading found still stops any different, conflicting lock from counting.
- An offset isn't telling if it's 0, if it's moving, or if it's a reader's at the end of the file,
  or anywhere in a folder or in a file of /proc or /sys. Nor is an appender's, or that of a
  read-write descriptor at the end, but those make up for the parent not being seen with it.
- Epoll and inotify instances, timerfds and pidfds can all have one inode. One is cleared if what it
  watches or is set to differs. If nothing differs, its number makes thin evidence, as for a file.
- A descriptor that no ancestor has now is still reported if relatives can be seen to share it, or
  if its lock was taken under the ID of an ancestor that's still running. That ancestor is named.
- Descriptors that agree in all but their numbers are taken for dups, and share a finding, if they
  lead back to one process, or have a telling offset, a lock with a known taker or a shared range.
- A shared range has to have the same first and last byte to count. The relative that has it too may
  be close-on-exec, but can't be a descendant: nobody is the heir of their own children.
- An orphan's chain is the processes that are drawn in its finding, marked or not. For a lone
  listener, that's just its nearest ancestor. Executables are compared by inode, and one that
  changes between the readings, or can't be examined, counts for nothing and gets no warning.
- The blame is as sure as the best trail from an heir to the process that's named, and a trail is as
  good as its weakest step. A process is only named for heirs that no mark covers.
- A signal only counts as blocked if every thread blocks it. A signalfd for it excuses that, unless
  the signal stays pending or the parent has the same signalfd. A plain fork may be reading its
  parent's, so that's thin evidence.
- A parent that's seen to let a signal in still counts as passing it down, if both readings found it
  blocked, but it's no heir, so the trail ends with it. A process that exits while its mask is
  watched keeps what it was last seen to block.
- Signals 32 and 33 belong to the C library, and are never reported.
- A descendant that blocks or ignores SIGTERM is reported, on thin evidence, even if its parent
  doesn't. So is one that blocks SIGHUP, SIGINT, SIGQUIT, SIGUSR1 or SIGUSR2, and has that signal
  waiting at both readings. Its trail goes on from the nearest ancestor that has the setting.
- A SIGHUP, SIGINT or SIGQUIT that's waiting ranks as SIGTERM does, but only where the parent is
  seen to have the setting too. Otherwise it ranks as its own signal.
- Trails of one signal, folder or descriptor share a finding if they begin in siblings, or in
  cousins whose ancestors have the same names. For descriptors, the path has to agree too, and
  offsets that are all moving count as agreeing.
- An ignored SIGPIPE or SIGXFSZ and a blocked SIGCHLD are always thin evidence.
- The working folder / is never reported. In a mark, a deleted one is called `(unnamed)`.
- A finding is about a lock if any descriptor in it holds one, or had one that kept changing. If
  there's no path, the report suggests `lock N` for such a finding, and `fd N` for any other that
  isn't about a listener or a connection. No mark names one pipe.
- A finding is hidden once marks cover all of its heirs. A mark that matches nothing gets a note.
- A socket that holds a lock takes `lock N`, and not a socket's mark. It isn't joined with others.
- Connections that marks hide, or that `--min-rank` leaves out, count as the findings that they would
  have made. So `39 connections` gives "1 more", or "39 more" with `--expand`.
- A finding that marks hide counts as marked whatever its rank, and those marks get no note.
- `--min-rank` leaves out no warning or note. If it leaves out every finding and there's a warning,
  the exit code is 3.
- A launched daemon gets its own session, /dev/null as its input, and none of the auditor's other
  descriptors.
- A launched process that couldn't be inspected gets a warning if it hasn't ended a second later.
- Nobody is named for a lock that a failed daemon left with one orphan. Such locks share a finding
  if they look alike. An orphan whose descendants have the lock too is named for it as usual.
- If the auditor already has children when it launches a daemon, as after a shell's `exec`, it only
  takes orphans in the daemon's session, and warns of any others by their IDs.
- Addresses are looked up between the two readings, in the network namespace of each thread in the
  family, and in the auditor's own if a socket is in none of those. If a table can't be read, the
  warning names the first process in that namespace. A family with no sockets needs none.
- A socket that /proc gives conflicting rows for is shown by inode, unless the others could be part
  of a name and one couldn't. So is a socket whose name seems to have imitated a row.
- A Unix connection has only its own name, since /proc doesn't give its peer's. So a client's end is
  usually `(unnamed)`. A character that can't be printed is shown, and matched, as U+FFFD.
- A TCP socket that's still connecting isn't yet a connection, so it's shown by inode.
- An IPv4 address on an IPv6 socket is shown as in `[::ffff:10.0.0.2]:80`.
- Any listener in the family counts when an end is suggested, even one that's in no finding.
- Connections that nobody is named for aren't joined. Those that a process may once have had are
  joined with those that it still has, and the finding says so.
- A joined finding's chain counts each process's descriptors, and doesn't list their numbers. A
  process is drawn as an heir if it's the heir of any of them.

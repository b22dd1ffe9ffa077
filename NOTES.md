# Notes

## Open questions
- **What happens to a daemon that the tool launched?** The spec says that the tool only observes,
  so it leaves the daemon running, and says which processes those are.
- **Is reading the ID of a stranger "leaving the family"?** The tool only finds out that an ID has
  been reused by reading the new owner's files in /proc. It throws away all that it read.

## Rules that must always hold
1. No process is blamed just because it has a file of the same name open.
2. A process that exits, or whose ID is reused, is never mixed up with another.
3. The tool only observes. It signals no process and changes none of their files.
4. Nobody outside the family that I gave it shows up in the report.
5. A leak appears once, however many workers carry it, and the process that's named for it is
   their ancestor.
6. Marking something as intended hides that thing and nothing else.
7. The report says when evidence is thin, where a trail ends and what couldn't be read. It never
   gives the all-clear for a family that it couldn't see.

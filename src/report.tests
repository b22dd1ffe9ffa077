import ./family { Member }
import ./process { Lock, Status }
import ./samples { family_of, file, member, object }
import ./survey { Survey }

fn written(members: [Member], gaps: [Gap] = [], intended: Str = "") -> Text {
  surveyed = Survey { family: family_of(members), gaps: copy gaps }
  write(audit.run(surveyed, marks.parse_lines(intended)), folds_siblings: true)
}

test "a whole report" {
  locked = file(9, 1, lock: Lock { is_exclusive: true })
  worker = member(0, [file(3, 2), object(4, 3, :pipe), locked])
  expect written([member(none, [file(3, 2), locked], "daemon"), worker, worker]) == """
    1. [high] Exclusive lock on file /files/1
       The lock stays held until every one of these processes has closed it.
       Passed down by daemon (100). The trail ends there: nothing above it was inspected.
         daemon (100): fd 9
         └─ worker x2 (101, 102): fd 9, strong: the same exclusive lock
       If it's on purpose: --intended 'file /files/1 in worker'

    2. [medium] Open write end of a pipe (inode 3)
       Its reader sees no end of input until every one of them has closed it.
       The trail ends: no ancestor was seen with it. daemon (100) may once have had it.
         daemon (100): doesn't have it now
         └─ worker x2 (101, 102): fd 4, strong: the very same kernel object
       If it's on purpose: --intended 'fd 4 in worker'

    3. [low] Open file /files/2
       They keep it open, and can use it whatever their own permissions are.
       Possibly passed down by daemon (100). The trail ends there: nothing above it was inspected.
       The evidence for that is thin.
         daemon (100): fd 3
         └─ worker x2 (101, 102): fd 3, thin: same inode and flags, same descriptor number, no telling offset
       If it's on purpose: --intended 'file /files/2 in worker'

    3 findings in 3 processes.

    """
}

test "what couldn't be seen is reported" {
  gone: Gap = :exited(Status { pid: 7, name: "job", parent: 100 })
  expect written([member(none)], [gone])
    == "Note: job (7) exited during the inspection, and is left out.\n0 findings in 1 process.\n"
  expect written([member(none)], [:unreadable(8, "denied")]) == """
    Warning: process 8: denied.
    0 findings in 1 process. Part of the family couldn't be read, so there may be more.

    """
}

test "a file's name can't forge a line of the report" {
  held = Descriptor { ..file(3, 1), path: "/a\n0 findings" }
  expect written([member(none, [held]), member(0, [held])]).contains("/a\u{fffd}0 findings")
}

test "what's marked as intended is counted, and a stale mark is pointed out" {
  expect written([member(none, [file(3, 1)]), member(0, [file(3, 1)])], intended: "fd 3\nfd 4")
    == """
      Note: the mark 'fd 4' matched nothing.
      0 findings in 2 processes. 1 more marked as intended.

      """
}

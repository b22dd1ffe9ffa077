import ./family { Member }
import ./kernel { Kernel, steps_of }
import ./process { Lock, Status }
import ./ranking { Rank }
import ./samples { connection, family_of, file, forked, listener, member, object, orphan, sharing }
import ./survey { Survey }

fn written(members: [Member], gaps: [Gap] = [], intended: Str = "", min_rank: Rank = :low) -> Text {
  surveyed = Survey { family: family_of(members), gaps: copy gaps }
  var audited = audit.run(surveyed, marks.parse_lines(intended))
  audited.leave_out_below(min_rank)
  write(audited, folds_siblings: true)
}

test "a report gives each finding's rank, harm, blame, chain and mark, and a summary" {
  locked = file(9, 1, lock: Lock { is_exclusive: true })
  worker = member(0, [file(3, 2), object(4, 3, :pipe), locked])
  expect written([member(none, [file(3, 2), locked], "daemon"), worker, worker]) == """
    1. [high] Exclusive lock on file /files/1
       The lock stays held until every one of these processes has closed it.
       Passed down by daemon (100). The trail ends there: nothing above it was inspected.
         daemon (100): fd 9
         └─ worker x2 (101, 102): fd 9, strong: the same exclusive lock
       If it's on purpose: --intended 'file /files/1 in worker'

    2. [medium] Open write end of a pipe (inode 3)
       Its reader sees no end of input until every one of them has closed it.
       The trail ends: no ancestor was seen with it. daemon (100) may once have had it.
         daemon (100): doesn't have it now
         └─ worker x2 (101, 102): fd 4, strong: the very same kernel object
       If it's on purpose: --intended 'fd 4 in worker'

    3. [low] Open file /files/2
       They keep it open, and can use it whatever their own permissions are.
       Possibly passed down by daemon (100). The trail ends there: nothing above it was inspected.
       The evidence for that is thin.
         daemon (100): fd 3
         └─ worker x2 (101, 102): fd 3, thin: same inode and flags, same descriptor number, no telling offset
       If it's on purpose: --intended 'file /files/2 in worker'

    3 findings in 3 processes.

    """
}

test "a socket's title gives its addresses, if they're known" {
  expect descriptor_title(listener(3, 1, 53, :udp)) == "Listener udp 0.0.0.0:53"
  expect descriptor_title(connection(3, 1)) == "Connection tcp 10.0.0.1:80 to 10.0.0.2:5000"
  expect descriptor_title(object(3, 1, :socket)) == "Open socket (inode 1)"

  locked = file(3, 1, lock: Lock { is_exclusive: true }).latest
  expect descriptor_title(Descriptor { ..listener(3, 1), first: locked, latest: locked })
    == "Exclusive lock on listener tcp 0.0.0.0:80"
}

test "a listener's finding says that its address stays in use, even if it holds a lock" {
  state = file(3, 1, lock: each(none, some(Lock { is_exclusive: true }))).latest
  held = Descriptor { ..listener(3, 1), first: state, latest: state }
  expect written(sharing([held])).count("The address stays in use") == 1
}

test "joined connections show each process once, and siblings fold whichever they hold" {
  all = [3, 4, 5, 6].map(number => connection(number, number))
  members = [
    member(none, all[..3], "daemon"),
    member(0, all[..1]),
    member(0, all[1..]),
    member(0, [connection(0, 3), all[3]]),
    member(0, all[..2], "helper"),
    member(0, [], "shell"),
    member(5, all[2..3], "job"),
  ]

  expect written(members, intended: "connection tcp * in helper") == """
    1. [medium] 4 connections tcp 10.0.0.2:5000
       Its port or connection stays open until every one of them has closed it.
       Passed down by daemon (100). The trail ends there: nothing above it was inspected.
       It wasn't seen with some of them, whose trails end below it.
         daemon (100): 3 descriptors
         ├─ worker x3 (101, 102, 103): 1 to 3 descriptors, strong: the very same kernel object
         ├─ helper (104): 2 descriptors, marked as intended
         └─ shell (105): doesn't have it now
            └─ job (106): 1 descriptor, strong: the very same kernel object
       If it's on purpose: --intended 'connection tcp 10.0.0.2:5000 in worker' --intended 'connection tcp 10.0.0.2:5000 in job'

    1 finding in 7 processes.

    """
}

test "what couldn't be seen is reported" {
  gone: Gap = :exited(Status { pid: 7, name: "job", parent: 100 })
  expect written([member(none)], [gone])
    == "Note: job (7) exited during the inspection, and is left out.\n0 findings in 1 process.\n"
  expect written([member(none)], [:unreadable(8, "denied")]) == """
    Warning: process 8: denied.
    0 findings in 1 process. Part of the family couldn't be read, so there may be more.

    """
}

test "a failed daemon gets a warning, and nobody is named for the lock that it left" {
  locked = file(9, 1, lock: Lock { is_exclusive: true, taker: 99 })
  expect written([orphan([locked])], [:failed(99, "was killed by signal 9")]) == """
    1. [medium] Exclusive lock on file /files/1
       The lock stays held until every one of these processes has closed it.
       The trail ends: whatever passed it down has exited.
       The evidence for that is thin.
         worker (100), orphaned: fd 9, thin: the daemon failed, and this orphan wasn't seen to take the lock
       If it's on purpose: --intended 'file /files/1 in worker'

    Warning: the launched process (99) was killed by signal 9.
    1 finding in 1 process. The daemon has failed, so there may be more.

    """
}

test "a lock that kept changing is weighed as none, but no fd mark hides it" {
  plain = Descriptor { ..file(3, 1), path: none }
  locked = Descriptor { ..file(3, 1, lock: Lock { is_exclusive: true, taker: 100 }), path: none }
  members = [
    member(none, [plain], "daemon"),
    member(0, [locked]),
    member(0, [plain]),
    member(0, [Descriptor { ..locked, first: plain.first }]),
  ]

  expect written(members, intended: "fd 3") == """
    1. [low] Open file (inode 1)
       They keep it open, and can use it whatever their own permissions are.
       Possibly passed down by daemon (100). The trail ends there: nothing above it was inspected.
       The evidence for that is thin.
       The lock kept changing during the inspection, so it isn't counted.
         daemon (100): fd 3
         └─ worker x3 (101, 102, 103): fd 3, thin: same inode and flags, same descriptor number, no telling offset
       If it's on purpose: --intended 'lock 3 in worker'

    Note: the mark 'fd 3' matched nothing.
    1 finding in 4 processes.

    """
  expect written(members, intended: "lock 3").starts_with("0 findings")
}

test "a file's name can't forge a line of the report" {
  held = Descriptor { ..file(3, 1), path: "/a\n0 findings" }
  expect written(sharing([held])).contains("/a\u{fffd}0 findings")
}

test "what's marked as intended is counted, and a stale mark is pointed out" {
  expect written(sharing([file(3, 1)]), intended: "fd 3\nfd 4") == """
    Note: the mark 'fd 4' matched nothing.
    0 findings in 2 processes. 1 more marked as intended.

    """
}

test "what ranks too low is counted after what's marked, and before any doubt" {
  all = [file(3, 1), file(4, 2), connection(5, 5), connection(6, 6)]
  expect written(sharing(all), [:unreadable(8, "denied")], "fd 3", :high) == """
    Warning: process 8: denied.
    0 findings in 2 processes. 1 more marked as intended. 2 more ranked below high. Part of the family couldn't be read, so there may be more.

    """
}

test "a finding is left out by the rank that it has after marks" {
  held = [listener(3, 1)]
  fork = forked(member(0, held, "fork"))
  members = [member(none, held), member(0, held), fork]
  expect written(members, min_rank: :high) == written(members)
  expect written(members, intended: "fd 3 in worker", min_rank: :high)
    == "0 findings in 3 processes. 1 more ranked below high.\n"
}

// Returns the numbers that are alone or listed in parentheses, as in "worker x2 (101, 102)".
fn pids_in(line: Str) -> List<Int> {
  line.split('(')
    .list()[1..]
    .flat_map(part => part.cut(')').0.split(',').filter_map(word => word.trim().to_int()))
}

// Checks the text of one finding, with a line for each process, against what really happened.
fn expect_finding_is_true(world: Kernel, finding: Finding, text: Str) {
  family = world.family()
  lines = text.lines()
  verdict = lines[2].trim()
  expect verdict.contains("The trail ends")
  expect pids_in(text).all(pid => family.members.any(member => member.status.pid == pid))

  // A long list of names is cut short, so then some heirs' ancestors may not be shown.
  named = pids_in(verdict)
  heirs = finding.heirs().map(heir => family.members[heir.member].status.pid)
  expect named.all(pid => heirs.any(heir => world.descends(heir, pid)))
  if named.is_empty() {
    expect family.members[0].status.pid != 100  // The daemon is everyone's ancestor.
  } else if not verdict.contains("...") {
    expect heirs.all(heir => named.any(pid => heir == pid or world.descends(heir, pid)))
  }

  var is_all_thin = true
  for heir in finding.heirs() {
    level = heir.evidence?.confidence else panic("an heir has evidence")
    is_all_thin = is_all_thin and level is :thin
    holding = if heir.number is some(number) { "fd {number}" } else { "has it" }
    pid = family.members[heir.member].status.pid
    expect lines[3..].any(
      line => pids_in(line) == [pid] and line.contains("{holding}, {level.name}: ")
    )
  }

  is_called_thin = lines[3] == "   The evidence for that is thin."
  if is_all_thin { expect is_called_thin and not lines[0].contains("[high]") }
  expect verdict.starts_with("Possibly") == (is_called_thin and verdict.contains("down by"))
}

test "whatever a family does, its ancestors are named and thin evidence is called thin" (
  steps: List<kernel.Step>,
  mark_choice: u8,
) {
  world = kernel.run(steps)
  choices = [
    "",
    "fd 3",
    "fd 4 in odd",
    "file * in even",
    "blocked TERM in odd",
    "ignored TERM in even",
    "folder * in odd",
  ]
  intended = marks.parse_lines(choices[Int(mark_choice) % choices.size])
  audited = audit.run(Survey { family: world.family(), gaps: [] }, intended)
  texts = write(audited, folds_siblings: false).split_text("\n\n").list()
  expect texts.size == audited.findings.size + 1
  for position, entry in audited.findings {
    expect_finding_is_true(world, entry.finding, texts[position])
  }
}

test "every process that couldn't be read is in the report, however much else is" (
  steps: List<kernel.Step>,
  unread: List<u8>,
) {
  gaps = unread.map(pid => Gap.unreadable(Int(pid) + 1, "denied"))
  audited = audit.run(Survey { family: kernel.run(steps).family(), gaps }, [])
  text = write(audited, folds_siblings: true)
  expect unread.all(pid => text.lines().has("Warning: process {Int(pid) + 1}: denied."))
  expect text.ends_with("so there may be more.\n") == not unread.is_empty()
}

test "whoever took a lock and is still above all who hold it is named" (
  steps: List<kernel.Step>,
  locking: kernel.Locking,
) {
  // The daemon locks its log, which reaches a grandchild, and then lets go of it.
  start = steps_of(0, [:lock(0, locking)]) + steps_of(2, [:fork]) + steps_of(0, [:close(0)])
  family = kernel.run(start + steps).family()
  for entry in audit.run(Survey { family, gaps: [] }, []).findings {
    :descriptor(held) = entry.finding.item else continue
    pid = held.strongest_lock()?.taker else continue
    taker = family.members.find_where(other => other.status.pid == pid) else continue
    if entry.finding.carriers.all(carrier => family.ancestors(carrier.member).has(taker)) {
      expect pids_in(explain(family, entry, folds_siblings: false)[1]) == [pid]
    }
  }
}

// Makes the report for a lowest rank from the text of the whole one. The model's locks are on
// files.
fn cut_down(whole: Str, min_rank: Rank) -> Text {
  wanted: List<Text> = match min_rank {
    :high => ["[high]"]
    :medium => ["[high]", "[medium]"]
    :low => return whole
  }

  parts = whole.split_text("\n\n").list()
  var text = "", shown = 0, left_out = 0
  for part in parts[..parts.size - 1] {
    body = part.cut(' ').1 else panic("a finding begins with its number")
    if wanted.any(rank => body.starts_with(rank)) or body.contains(" lock on file ") {
      shown += 1
      text.add("{shown}. {body}\n\n")
    } else {
      left_out += 1
    }
  }

  ending = parts[parts.size - 1].lines()
  for note in ending[..ending.size - 1] { text.add("{note}\n") }
  rest = ending[ending.size - 1].cut_text(" in ").1 else panic("the summary counts processes")
  text.add("{shown} finding{if shown == 1 { "" } else { "s" }} in {rest}")
  if left_out > 0 { text.add(" {left_out} more ranked below {min_rank.name}.") }
  "{text}\n"
}

test "a report with a lowest rank is the whole one, less the findings that it counts" (
  steps: List<kernel.Step>,
  mark_choice: u8,
  expand: Bool,
) {
  choices = ["", "fd 3", "fd 4 in odd", "file * in odd", "folder *", "blocked TERM in odd"]
  intended = marks.parse_lines(choices[Int(mark_choice) % choices.size])
  surveyed = Survey { family: kernel.run(steps).family_with_addresses(), gaps: [] }
  whole = audit.run(surveyed, intended, joins_connections: not expand)
  whole_text = write(whole, folds_siblings: not expand)
  for min_rank in Rank.all {
    var audited = copy whole
    audited.leave_out_below(min_rank)
    expect write(audited, folds_siblings: not expand) == cut_down(whole_text, min_rank)
  }
}

test "a finding is put down to forks just if no heir is seen to run another program" (
  steps: List<kernel.Step>,
) {
  // Both workers put themselves in the background. One is a fork, and the other is a helper.
  start: List<kernel.Action> = [:fork, :exit, :fork, :exit]
  family = kernel.run(steps_of(1, start) + steps).family_with_addresses()
  for entry in audit.run(Survey { family, gaps: [] }, []).findings {
    culprit = blame.assign(family, entry.finding).culprit
    drawn = drawing.draw(family, entry.finding, culprit, folds_siblings: false)
      .flat_map(line => pids_in(line))
    programs = Set.of(
      family.members
        .filter(other => drawn.has(other.status.pid))
        .filter_map(other => other.files?.executable)
    )
    has_loaded_another = entry.finding.heirs().any(heir => {
      holder = family.members[heir.member]
      holder.status.has_execed
        or (holder.is_orphan and holder.files?.executable is not none and programs.size > 1)
    })

    lines = explain(family, entry, folds_siblings: true)
    expect lines.any(line => line.starts_with("Only forks")) != has_loaded_another
    if has_loaded_another and entry.assessment.confidence is not :thin {
      expect entry.assessment.rank == entry.assessment.harm.rank
    }
  }
}

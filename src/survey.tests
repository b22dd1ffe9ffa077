import ./process { Files, SignalState, Status }
import ./samples { file }
import ./survey/fake_processes {
  Change, Denial, Event, Question, calls_in_reading, calls_in_survey, cutoff, machine, parents,
}

with Processes = machine()

// Writes each member as its ID and its parent's, with a ~ between them if it's an orphan.
fn tree_of(found: Survey) -> Text {
  members = found.family.members
  members
    .map(member => {
      above = if member.parent is some(id) { members[id].status.pid } else { 0 }
      "{member.status.pid}{if member.is_orphan { "~" } else { "<" }}{above}"
    })
    .join(" ")
}

fn expect_no_mix_up(events: List<Event>) {
  Processes.events = events
  found = survey(2, [], cutoff)
  for member in found.family.members {
    pid = member.status.pid
    expect 2 <= pid <= 6
    expect member.status.name == "p{pid}"
    expect member.signals == SignalState { ignored: u64(pid) }
    expect member.files == Files { descriptors: [file(3, pid)] }
    if member.parent is some(id) {
      above = found.family.members[id].status.pid
      expect parents.has((pid, above)) or (above == 2 and member.is_orphan)
    }
  }

  // Exiting isn't a failure to read, and doesn't cost the survey anyone outside that branch.
  expect found.gaps.all(gap => gap is :exited(_))
  for (pid, parent) in parents[1..6] {
    if not events.any(event => event.pid == pid or event.pid == parent or event.pid == 2) {
      expect found.family.members.any(member => member.status.pid == pid)
    }
  }
}

test "a quiet family is found whole, and nobody else is read" {
  found = survey(2, [], cutoff)
  expect tree_of(found) == "2<0 3<2 4<2 5<3 6<3"
  expect found.gaps.is_empty()
  expect Processes.status.calls.all(call => 2 <= call.args.pid <= 6)
}

test "one exit or reuse, at every possible moment, mixes up no process with another" {
  change: Change = each(:exit, :reused_by_stranger, :reused_by_child(2), :reused_by_child(3))
  expect_no_mix_up([Event { at_call: u8(each(0..=calls_in_survey())), pid: each(2..7), change }])
}

test "many exits and reuses mix up no process with another" (events: List<Event>) {
  moments = u8(calls_in_survey() + 1)
  expect_no_mix_up(events.map(event => Event { ..event, at_call: event.at_call % moments }))
}

test "the children of a process that exits midway are kept, as orphans" {
  between_readings = u8(calls_in_survey() / 2)
  Processes.events = [Event { at_call: between_readings, pid: 3, change: :reused_by_stranger }]
  found = survey(2, [], cutoff)
  expect tree_of(found) == "2<0 4<2 5~2 6~2"
  expect found.gaps is [:exited(Status { pid: 3, .. })]
}

test "known orphans go below the root, or at the top if it's gone" {
  expect tree_of(survey(3, [7], cutoff)) == "3<0 5<3 6<3 7~3"
  expect tree_of(survey(8, [4, 7], cutoff)) == "4~0 7~0"
}

test "a process that can't be read is kept, and reported once" {
  Processes.running[3].is_denied = true
  found = survey(2, [], cutoff)
  expect tree_of(found) == "2<0 3<2 4<2 5<3 6<3"
  expect found.family.members[1].files is none
  expect found.gaps is [:unreadable(3, "its descriptors and folder couldn't be read: denied")]
}

fn expect_nothing_lost_silently(events: List<Event>, denials: List<Denial>, is_subreaper: Bool) {
  Processes.events = events
  Processes.denials = denials
  Processes.is_subreaper = is_subreaper
  found = survey(2, [], cutoff)
  warned = Set.of(found.gaps.filter_map(gap => if gap is :unreadable(pid, _) { pid } else { none }))
  for pid in Processes.denied.keys() {
    if not events.any(event => event.pid == pid) { expect warned.has(pid) }
  }

  if not found.is_complete() { return }

  // Whoever has been in the family throughout has been read in full.
  running = Processes.running
  for pid, fake in running {
    var above: Int = pid
    while above > 2 and running.get(above) is some(next) and next.started == 0 {
      above = next.parent
    }

    if above == 2 and running.get(2)?.started == 0 {
      member = found.family.members.first_where(member => member.status.pid == pid)
      expect member?.files == Files { descriptors: [file(3, fake.serial)] }
      expect member?.signals is not none
    }
  }
}

test "one refusal, at every possible moment, is recorded" {
  denial = Denial {
    pid: each(2..7),
    question: each(Question.all),
    from_call: u8(each(0..=calls_in_survey())),
    calls: 1,
  }

  expect_nothing_lost_silently([], [denial], is_subreaper: false)
}

test "a process that the daemon adopts, at every possible moment, is found or recorded" {
  expect_nothing_lost_silently(
    [Event { at_call: u8(each(0..=calls_in_survey())), pid: 3, change: :exit }],
    [],
    is_subreaper: true,
  )
}

test "refusals amid exits and reuses lose no process without a warning" (
  events: List<Event>,
  denials: List<Denial>,
  is_subreaper: Bool,
) {
  moments = u8(calls_in_survey() + 1)
  expect_nothing_lost_silently(
    events.first_items(3).map(event => Event { ..event, at_call: event.at_call % moments }),
    denials.first_items(3)
      .map(denial => Denial { ..denial, from_call: denial.from_call % moments }),
    is_subreaper,
  )
}

test "a refusal is recorded even while a missing child is being looked into" {
  reading = u8(calls_in_reading())
  midway_through_third = 2 * reading + 3
  denials = [
    Denial { pid: 2, question: :children, from_call: midway_through_third, calls: reading },
    Denial { pid: 3, question: :status, from_call: 0, calls: reading + 1 },
  ]

  expect_nothing_lost_silently(
    [Event { at_call: midway_through_third, pid: 3, change: :exit }],
    denials,
    is_subreaper: false,
  )
}

test "children that couldn't be listed are still missing once their parent has exited" {
  three_readings = u8(3 * calls_in_reading())
  Processes.denials = [Denial { pid: 3, question: :children, from_call: 0, calls: three_readings }]
  Processes.events = [Event { at_call: three_readings, pid: 3, change: :exit }]
  found = survey(2, [], cutoff)
  expect tree_of(found) == "2<0 4<2"
  expect found.gaps.has(:unreadable(3, "its children couldn't be listed: denied"))
}

test "a child that /proc hides isn't taken for one that has exited" {
  Processes.running[4].is_hidden = true
  expect survey(2, [], cutoff).gaps is [:unreadable(4, _)]
}

test "a descriptor that either reading couldn't read gets one warning, and the others are kept" {
  (at_first, at_latest) = each((true, false), (false, true), (true, true))
  for is_unread in [at_first, at_latest] {
    problems: List<Text> = if is_unread { ["its descriptor 4 couldn't be read"] } else { [] }
    Processes.files.answer_next(:found(Files { descriptors: [file(3, 4)], problems }))
  }

  found = survey(4, [], cutoff)
  expect found.family.members[0].files?.descriptors == [file(3, 4)]
  expect found.gaps == [:unreadable(4, "its descriptor 4 couldn't be read")]
}

import sim
import ../findings
import ../signal_trails
import ../survey { Survey, survey }
import ./fake_processes {
  Change, Denial, Event, Fake, Mask, Question, calls_in_survey, cutoff, machine,
}

with Processes = machine()

// Lists each heir of a blocked signal, with its source and the evidence against it.
fn blocked_heirs(family: Family) -> List<(u64, findings.Carrier)> {
  signal_trails.trace(family).flat_map(finding => {
    :signals(:blocked, set) = finding.item else return []
    finding.heirs().map(heir => (set, heir))
  })
}

test "just the signals that stay blocked are reported, and as two readings would have them" (
  masks: [Mask; 5],
) {
  sim.set_max_delay(0ms)  // Forty readings only fit in the time if they're quick.
  for at, mask in masks { Processes.running[at + 2].mask = mask }
  began = Clock.monotonic()
  found = survey(2, [], cutoff)
  expect Clock.monotonic() - began < 1s and found.gaps.is_empty()

  var read_twice = Family.new()
  for id, member in found.family.members {
    blocked = masks[id].at(0) & masks[id].at(1)
    signals = SignalState { blocked, blocked_somewhere: blocked }
    _ = read_twice.add(Member { ..member, signals })
  }

  expect blocked_heirs(found.family)
    == blocked_heirs(read_twice).filter(((set, heir)) => (set & masks[heir.member].steady) != 0)
}

// Process 5 keeps SIGTERM blocked, so it's watched after both readings.
fn survey_of_deaf_worker() -> Survey {
  Processes.running[5].mask = Mask { steady: 0x4000 }
  survey(2, [], cutoff)
}

// Takes how many calls have been made since the watching began.
fn call_while_watched(since: Int) -> u8 { u8(calls_in_survey() + since) }

test "an exit or a reuse while a mask is watched doesn't clear it" {
  change: Change = each(:exit, :reused_by_stranger, :reused_by_child(3))
  Processes.events = [Event { at_call: call_while_watched(each(0..6)), pid: 5, change }]
  found = survey_of_deaf_worker()
  expect found.family.members[3].signals?.blocked == 0x4000 and found.gaps.is_empty()
}

test "a refusal while a mask is watched doesn't clear it, and gets one warning" {
  question: Question = each(:status, :signals)
  Processes.denials = [
    Denial { pid: 5, question, from_call: call_while_watched(each(0..6)), calls: 255 },
  ]
  found = survey_of_deaf_worker()
  expect found.family.members[3].signals?.blocked == 0x4000 and found.gaps is [:unreadable(5, _)]
}

test "nobody is watched if only the daemon blocks a signal" {
  Processes.running[2].mask = Mask { steady: 0x4000 }
  _ = survey(2, [], cutoff)
  expect Processes.signals.calls.size == 10
}

test "watching masks takes under a second, however many there are" {
  for pid in 10..400 { Processes.running[pid] = Fake { serial: 0, parent: 2 } }
  began = Clock.monotonic()
  _ = survey(2, [], cutoff)
  unwatched = Clock.monotonic() - began

  for pid in 10..400 { Processes.running[pid].mask = Mask { steady: 0x4000 } }
  found = survey(2, [], cutoff)
  expect Clock.monotonic() - began < unwatched * 2 + 1s
  expect found.family.members.count(member => member.signals?.blocked == 0x4000) == 390
}

import ../samples { file, listener }
import ../survey { Survey, survey }
import ./fake_processes { Change, Denial, Event, Question, calls_in_survey, cutoff, machine }

with Processes = machine()

// Writes the ports that each member's sockets are known by, with 0 for one that isn't known.
fn ports_in(found: Survey) -> Set<List<u16>> {
  Set.of(found.family.members.map(member => {
    (member.files?.descriptors else [])
      .filter(held => held.target.kind is :socket)
      .map(held => held.socket?.port else 0)
  }))
}

test "a socket is found in any member's network or the auditor's, and each is read once" {
  Process.pid.answer_next(7)
  Processes.listeners = Map.of_pairs([(u16(80), 1), (81, 2), (82, 3), (83, 4)])
  Processes.running[5].network = 2
  Processes.running[7].network = 3
  found = survey(2, [], cutoff)
  expect ports_in(found).keys() == [[80, 81, 82, 0]] and found.gaps.is_empty()
  expect Processes.sockets.calls.map(call => call.args.network) == [1, 2, 3]
}

test "a file never gets the addresses of a socket that has its inode number" {
  Processes.listeners[2] = 1
  daemon = survey(2, [], cutoff).family.members[0]
  expect daemon.files?.descriptors == [file(3, 2), listener(2, 2, 2)]
}

test "an exit or a reuse, at every possible moment, spoils no address and needs no warning" {
  Processes.listeners[80] = 1
  change: Change = each(:exit, :reused_by_stranger)
  calls = calls_in_survey(Processes.listeners)
  Processes.events = [Event { at_call: u8(each(0..=calls)), pid: each(2..7), change }]
  found = survey(2, [], cutoff)
  expect ports_in(found).all(ports => ports == [80]) and found.is_complete()
}

test "addresses that can't be read get one warning, unless there are no sockets" {
  question: Question = each(:networks, :sockets)
  Processes.denials = [Denial { pid: 2, question, from_call: 0, calls: 255 }]
  expect survey(2, [], cutoff).gaps.is_empty()

  Process.pid.answer_next(7)
  Processes.listeners[80] = 1
  expect survey(2, [], cutoff).gaps
    == [:unreadable(2, "sockets' addresses couldn't be read: denied")]
}

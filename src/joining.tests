import ./audit
import ./family { Member }
import ./kernel { steps_of }
import ./marks
import ./process { Descriptor, Lock }
import ./ranking { Ranked }
import ./samples { connection, family_of, file, listener, member, object, orphan, sharing }
import ./survey { Survey }

fn audited(family: Family, intended: Str = "", joins_connections: Bool = true) -> audit.Audit {
  audit.run(Survey { family, gaps: [] }, marks.parse_lines(intended), joins_connections)
}

// Returns how many sockets each finding has.
fn counts(members: [Member], intended: Str = "") -> List<Int> {
  audited(family_of(members), intended).findings.map(entry => count_of(entry.finding.item)).sorted()
}

test "connections are joined by the address that's suggested for them" {
  clients = [connection(4, 4, 80, 5001), connection(5, 5, 80, 5002), connection(6, 6, 81, 5002)]
  expect counts(sharing(clients)) == [1, 2]
  expect counts(sharing(clients[..2])) == [1, 1]
  expect counts(sharing([listener(0, 3, 80)] + clients[..2])) == [2]
}

test "a dup isn't counted as another of the joined connections" {
  expect counts(sharing([connection(3, 3), connection(4, 3), connection(5, 5)])) == [2]
}

test "listeners, locks and unknown sockets are never joined" {
  locked = file(3, 1, lock: Lock { is_exclusive: true }).latest
  expect counts(sharing([listener(3, 3), listener(4, 4)])) == [1, 1]
  expect counts(sharing([object(3, 3, :socket), object(4, 4, :socket)])) == [1, 1]
  expect counts(sharing([
    connection(3, 3),
    Descriptor { ..connection(4, 4), first: locked, latest: locked },
  ])) == [1, 1]
}

test "connections aren't joined if different processes are named for them, or nobody is" {
  (a, b) = (connection(3, 3), connection(4, 4))
  expect counts([member(none, [a]), member(0, [a, b]), member(1, [b])]) == [1, 1]
  expect counts(List.filled(2, orphan([a, b]))) == [1, 1]
}

test "marks come first, and what they hide is counted as it would have been shown" {
  members = sharing([3, 4, 5].map(number => connection(number, number)))
  expect counts(members, "fd 4") == [2]
  expect audited(family_of(members), "connection tcp *").intended_count == 1
  expect audited(family_of(members), "connection tcp *", joins_connections: false).intended_count
    == 3
}

fn named_for(family: Family, finding: Finding) -> List<MemberId> {
  match blame.assign(family, finding).culprit {
    :carriers(ids, _) => ids
    :former_carrier(id) => [id]
    :unknown => []
  }
}

// Goes by the mark that's suggested, as in "connection tcp 10.0.0.1:80".
fn belong_together(family: Family, a: Finding, b: Finding) -> Bool {
  (mark, _) = marks.suggest(family, a)[0].cut_text(" in ")
  a == b
    or (mark.starts_with("connection")
      and marks.suggest(family, b)[0].starts_with("{mark} in ")
      and not named_for(family, a).is_empty()
      and named_for(family, a) == named_for(family, b))
}

test "a joined finding has all its parts' carriers, their culprit and their highest rank" (
  steps: List<kernel.Step>,
  mark_choice: u8,
) {
  start: List<kernel.Action> = [
    :open(:socket),
    :open(:socket),
    :open(:socket),
    :fork,
    :open(:socket),
    :fork,
  ]
  world = kernel.run(steps_of(0, start) + steps)
  family = world.family_with_addresses()
  choices = ["", "fd 5", "fd 4 in odd", "connection tcp *:80 in even"]
  intended = choices[Int(mark_choice) % choices.size]
  apart = audited(family, intended, joins_connections: false).findings
  groups: Set<List<Ranked>> = Set.of(apart.map(entry => {
    apart.filter(other => belong_together(family, entry.finding, other.finding))
  }))

  joined = audited(family, intended).findings
  expect joined.size == groups.size
  for parts in groups {
    if parts is [only] {
      expect joined.has(only)
      continue
    }

    carriers = parts.flat_map(part => part.finding.carriers)
    whole =
      joined.first_where(entry => entry.finding.carriers.has(carriers[0])) else panic("it's lost")
    expect whole.finding.carriers.size == carriers.size
    expect Set.of(whole.finding.carriers) == Set.of(carriers)
    expect count_of(whole.finding.item) == parts.size
    expect named_for(family, whole.finding) == named_for(family, parts[0].finding)
    expect whole.assessment.rank == parts[0].assessment.rank  // They're in order of rank.
    expect Set.of(marks.suggest(family, whole.finding))
      == Set.of(parts.flat_map(part => marks.suggest(family, part.finding)))
  }
}

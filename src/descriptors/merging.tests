import ../descriptor_trails { trace }
import ../family { Member }
import ../process { Lock, OpenState }
import ../samples { family_of, file, member, object, orphan, sharing }
import ./tracing { left_behind, own_range, range, traced }

test "a process's own copies aren't a leak, and don't double one" {
  original = each(
    object(3, 1, :socket),
    object(3, 1, :anonymous("timerfd")),
    file(3, 1),
    file(3, 1, offset: 9),
    file(3, 1, lock: Lock { is_exclusive: true, taker: 100 }),
    file(3, 1, lock: Lock { is_exclusive: false, taker: 100 }),
    file(3, 1, lock: Lock { is_exclusive: false }),
  )

  copies = [original, Descriptor { ..original, number: 4 }]
  expect traced([member(none, copies), member(0)]).is_empty()
  [finding] = trace(family_of([member(none, copies)] + List.filled(3, member(0, copies))))
    else panic("there's one finding")
  expect finding.heirs().map(heir => "{heir.member}:{heir.number else 0}").join(" ")
    == "1:3 1:4 2:3 2:4 3:3 3:4"
}

test "a log and its dup are one finding while it's being written" {
  log = Descriptor { ..file(3, 1, offset: 10), latest: file(3, 1, offset: 50).latest }
  dup = Descriptor { ..file(4, 1, offset: 11), latest: file(4, 1, offset: 52).latest }
  expect traced([member(none, [log, dup]), member(0, [log, dup])]).size == 1
}

// Traces a family in which each wrapper has a parent of this name, and a child with all it holds.
fn below_wrappers(jobs: [(Text, List<Descriptor>)]) -> List<Text> {
  var members: List<Member> = [member(none)]
  for (name, held) in jobs {
    at = members.size
    members.extend([member(0, [], name), member(at, held), member(at + 1, held)])
  }

  traced(members)
}

test "trails that agree are one finding if they begin in siblings, or in cousins that look alike" {
  (plain, dup) = (file(3, 1), file(4, 1))
  expect traced([
    member(none),
    member(0, [plain]),
    member(0, [plain], "other"),
    member(0, [plain]),
    member(1, [plain]),
    member(2, [plain]),
  ]) == ["1 origin, 2 origin, 4<1 heir thin, 5<2 heir thin"]

  expect below_wrappers([("job", [plain]), ("job", [plain])]).size == 1
  expect below_wrappers([("job", [plain]), ("job", [dup]), ("job", [plain, dup])]).size == 1
  expect below_wrappers([("job", [plain]), ("other", [plain])]).size == 2
  other = each(
    dup,
    file(3, 2),
    file(3, 1, offset: 9),
    file(3, 1, flags: 2),
    file(3, 1, lock: Lock { is_exclusive: false }),
  )

  expect below_wrappers([("job", [plain]), ("job", [other])]).size == 2
}

test "what can't be recognized isn't merged across names or watches" {
  plain = file(3, 1)
  links = [plain, Descriptor { ..file(4, 1), path: "/other" }]
  expect traced(sharing(links)).size == 2

  polls = [3, 4].map(number => {
    state = OpenState { details: ["tfd {number + 2}"] }
    Descriptor { ..object(number, 1, :anonymous("epoll instance")), first: state, latest: state }
  })

  expect traced(sharing(polls)).size == 2
}

test "forty orphans with a shared lock whose taker is unknown make one finding" {
  held = file(5, 1, lock: Lock { is_exclusive: false })
  expect left_behind(List.filled(40, orphan([held])) + [member(0, [held])]).size == 1
}

test "a range is one finding, though a process on its way has set close-on-exec" {
  expect traced([
    member(none, [range]),
    member(0, [range]),
    member(0, [own_range]),
    member(2, [range]),
  ]).size == 1
}

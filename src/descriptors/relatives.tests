import ../descriptor_trails { trace }
import ../kernel { steps_of }
import ../process { OpenState }
import ../samples { family_of, file, member, orphan }
import ./tracing { left_behind, locked, own_range, range, reported, traced }

test "forty workers make one finding, whether or not the daemon still has it" {
  daemon = member(none, if each(true, false) { [locked] } else { [] })
  [finding] = trace(family_of([daemon] + List.filled(40, member(0, [locked])))) else panic("one")
  expect finding.carriers.count(carrier => carrier.role is :heir) == 40
}

const shared_lock = file(5, 1, lock: Lock { is_exclusive: false, taker: 100 })

test "a shared lock is one finding, though each worker has moved it or set close-on-exec" {
  closes_on_exec = each(true, false)
  workers = List.filled_by(3, at => {
    member(0, [Descriptor { ..shared_lock, number: 6 + at, closes_on_exec }])
  })

  expect traced([member(none)] + workers) == ["1 heir thin, 2 heir thin, 3 heir thin"]
  expect traced([member(none, [shared_lock])] + workers)
    == ["0 origin, 1<0 heir thin, 2<0 heir thin, 3<0 heir thin"]
}

test "relatives that seem to share a passing lock don't disguise those that share a lasting one" {
  steady = Lock { is_exclusive: false }
  plain = OpenState { flags: 1, offset: 9, locks: [steady] }
  both = OpenState { ..plain, locks: [steady, Lock { is_exclusive: true, scope: :range(5, 9) }] }
  workers = [(3, plain), (3, both), (5, both), (5, plain)].map(((number, state)) => {
    member(0, [Descriptor { ..file(number, 1), first: state, latest: state }])
  })

  [finding] = trace(family_of([member(none)] + workers)) else panic("there's one finding")
  expect finding.heirs().size == 4
}

test "whoever shares a locked range with a relative is an heir, and all are in one finding" (
  steps: List<kernel.Step>,
  first_steps: List<kernel.Action>,
) {
  // The daemon locks its log, and then acts by itself, so that it often closes that or exits.
  start = [kernel.Action.lock(0, :shared_range)] + first_steps.first_items(4)
  world = kernel.run(steps_of(0, start) + steps)
  family = world.family()
  holdings = world.holdings()
  heirs = reported(holdings, trace(family)).filter(entry => entry.carrier.role is :heir)
  var finding_of = Map<Size, Size>()
  for held in holdings {
    if held.descriptor.strongest_lock()?.scope != :range(0, 4) { continue }
    lookalikes = holdings.filter(other => {
      other.member != held.member
        and not family.ancestors(other.member).has(held.member)
        and other.descriptor.target == held.descriptor.target
        and other.descriptor.latest == held.descriptor.latest
    })

    // Nobody is the heir of their own descendants, or of an open that can be told apart.
    entry = heirs.first_where(heir => heir.truth == held)
    if lookalikes.is_empty() {
      expect entry is none
    } else if not held.descriptor.closes_on_exec {
      expect entry is some(heir)
        and finding_of.get_or_insert(held.open_file, heir.finding) == heir.finding
    }
  }
}

test "a close-on-exec range is evidence against a relative, but not against an ancestor" {
  expect traced([orphan([own_range]), orphan([range])]) == ["0 origin, 1 heir thin"]
  expect traced([orphan([range]), orphan([own_range])]) == ["0 heir thin, 1 origin"]
  expect traced([orphan([own_range, Descriptor { ..range, number: 4 }]), orphan([own_range])])
    == ["0 origin, 0 heir thin, 1 origin"]
  expect left_behind([orphan([own_range]), orphan([range])]) == ["0 heir thin, 1 heir thin"]
  expect traced([member(none), member(0, [own_range]), member(0, [own_range])]).is_empty()
  expect traced([member(none, [range]), member(0, [own_range])]).is_empty()
}

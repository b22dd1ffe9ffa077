import ../descriptor_trails { trace }
import ../kernel { steps_of }
import ../process { Lock, Pid }
import ../samples { connection, file, forked, listener, member, object, orphan, orphaned }
import ./tracing { left_behind, reported, traced }

test "a lock that a worker took for itself is its own business" {
  own = file(5, 1, lock: Lock { is_exclusive: true, taker: 101 })
  expect traced([member(none), member(0, [own])]).is_empty()
}

test "a lone orphan's lock is a finding once the daemon has failed, unless it took it itself" {
  is_exclusive = each(true, false)
  held = file(each(0, 5), 1, lock: Lock { is_exclusive, taker: each(none, some(Pid(99))) })
  expect left_behind([orphan([held])]) == ["0 heir thin"]
  expect traced([orphan([held])]).is_empty()
  expect left_behind([orphan([]), member(0, [held])]).is_empty()
  expect left_behind([orphan([file(5, 1, lock: Lock { is_exclusive, taker: 100 })])]).is_empty()
  expect left_behind([orphan([file(5, 1), object(6, 2, :socket)])]).is_empty()
}

test "a failure adds the locks that orphans were left alone with, and nothing else" (
  steps: List<kernel.Step>,
  locking: kernel.Locking,
) {
  world = kernel.run(steps_of(0, [:lock(0, locking), :exit, :close(0)]) + steps)
  family = world.family()
  holdings = world.holdings()
  before = reported(holdings, trace(family)).filter(entry => entry.carrier.role is :heir)
  after = reported(holdings, trace(family, after_failure: true))
    .filter(entry => entry.carrier.role is :heir)
  for held in holdings {
    holder = family.members[held.member]
    now = after.first_where(entry => entry.truth == held)?.carrier
    was = before.first_where(entry => entry.truth == held)?.carrier
    is_left = holder.is_orphan
      and held.descriptor.strongest_lock() is some(lock)
      and lock.taker != holder.status.pid
    if not is_left or was is not none {
      expect now == was
    } else if now is some(heir) {
      expect heir.evidence?.confidence == :thin
    } else {
      // It's at the top of a finding already, since somebody else seems to have its lock.
      expect after.any(
        entry => entry.carrier.source == held.member
          and entry.truth.descriptor.target == held.descriptor.target
      )
    }
  }
}

test "a listener that one worker is left with is a finding, if it could have come through exec" {
  held = listener(3, 1)
  expect traced([member(none), member(0, [held])]) == ["1 heir thin"]
  expect traced([member(none), member(0, [held, listener(4, 1)])]) == ["1 heir thin, 1 heir thin"]
  expect traced([member(none), orphaned(member(0, [held]))]) == ["1 heir thin"]
  expect traced([orphan([]), member(0, [held])]) == ["1 heir thin"]
  expect left_behind([orphan([held])]) == ["0 heir thin"]

  fork = forked(member(0, [held]))
  expect traced([member(none), fork]).is_empty()
  expect traced([orphan([held])]).is_empty()
  expect left_behind([member(none, [held])]).is_empty()
  for own in [
    Descriptor { ..held, closes_on_exec: true },
    listener(each(0..3), 1),
    connection(3, 1),
  ] {
    expect left_behind([member(none), member(0, [own])]).is_empty()
  }
}

test "addresses add the listeners that one descendant is left with, and change nothing else" (
  steps: List<kernel.Step>,
  after_failure: Bool,
  goes_to_background: Bool,
) {
  // The daemon opens a listener, starts a worker with it, and closes it.
  start: List<kernel.Action> = [
    :open(:epoll),
    :close(2),
    :open(:epoll),
    :close(2),
    :open(:socket),
    :fork_and_exec,
    :close(2),
  ]
  workers: List<kernel.Action> = if goes_to_background { [:fork, :exit] } else { [] }
  world = kernel.run(steps_of(0, start) + steps_of(3, workers) + steps)

  family = world.family_with_addresses()
  holdings = world.holdings()
  found = trace(family, after_failure)
  all = reported(holdings, found)
  before = reported(holdings, trace(world.family(), after_failure))
  for held in holdings {
    holder = family.members[held.member]
    now = all.first_where(entry => entry.truth == held)?.carrier
    programs =
      [some(held.member), holder.parent].filter_map(id => family.members[try id].files?.executable)
    is_left = held.with_address().is_listener()
      and holdings.all(other => other.open_file != held.open_file or other.member == held.member)
      and (holder.status.has_execed or (holder.is_orphan and Set.of(programs).size == 2))
      and not held.descriptor.closes_on_exec
      and holder.status.pid != 100
      and (after_failure or not family.ancestors(held.member).is_empty())
    if is_left {
      expect now?.role == :heir and now?.evidence?.confidence == :thin
    } else if now?.role != :origin {
      expect now == before.first_where(entry => entry.truth == held)?.carrier
    } else {
      expect not before.any(entry => entry.truth == held and entry.carrier.role is not :origin)
    }
  }

  // Sockets that share an address are never taken for copies.
  for entry in all {
    if entry.truth.descriptor.target.kind is :socket {
      expect all.all(
        other => other.finding != entry.finding or other.truth.open_file == entry.truth.open_file
      )
    }
  }
}

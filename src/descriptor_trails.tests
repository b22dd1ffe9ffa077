// These test the whole of tracing. Each step has its own tests in descriptors/.
import ./descriptors/tracing { reported }
import ./family { MemberId }
import ./findings { Carrier }
import ./kernel { Holding, steps_of }
import ./proc_text
import ./process { Descriptor, Lock, OpenState }
import ./samples { family_of, file, member, object, outline }

// A model of the kernel's part: each open has its own offset, and a fork copies the descriptors.
type Step = fork(u8) | open(u8, is_socket: Bool) | close(u8, which: u8)

test "findings match what really was inherited" (steps: List<Step>) {
  var parents: List<MemberId?> = [none], tables: List<List<Descriptor>> = [[]]
  for serial, step in steps {
    match step {
      :fork(who) => {
        parents.push(Int(who) % tables.size)
        tables.push(tables[Int(who) % tables.size])
      }
      :open(who, is_socket) => {
        edit table = tables[Int(who) % tables.size]
        var number = 3
        while table.any(held => held.number == number) { number += 1 }

        // All the files have one name and one inode.
        table.push(
          if is_socket { object(number, serial + 1, :socket) } else { file(number, 0, serial + 1) }
        )
      }
      :close(who, which) => {
        edit table = tables[Int(who) % tables.size]
        if table.size > 0 { _ = table.remove(Int(which) % table.size) }
      }
    }
  }

  family = family_of(List.filled_by(tables.size, id => member(parents[id], tables[id])))
  found = trace(family)
  var holders = Map<Descriptor, List<MemberId>>()
  for id, table in tables {
    for held in table { holders.get_or_insert(held, []).push(id) }
  }

  holders.retain((_, ids) => ids.size > 1)
  expect found.size == holders.size
  for finding in found {
    :descriptor(held) = finding.item else panic("only descriptors were traced")
    ids = holders[held]
    expect finding.carriers.map(carrier => carrier.member) == ids
    for carrier in finding.carriers {
      var above = parents[carrier.member]
      while above is some(id) and not ids.has(id) { above = parents[id] }
      expect carrier.source == above
    }
  }
}

// Says whether a copy of this would give itself away, whatever its number.
fn stands_out(held: Descriptor) -> Bool {
  held.target.kind is :socket or held.latest.offset != 0 or held.strongest_lock()?.taker is not none
}

test "through dups, locks, execs and exits, an open file is reported once" (
  steps: List<kernel.Step>,
) {
  world = kernel.run(steps)
  all = reported(world.holdings(), trace(world.family()))
  for position, a in all {
    for b in all[..position] {
      expect a.truth != b.truth
      if a.truth.open_file == b.truth.open_file and stands_out(a.truth.descriptor) {
        expect a.finding == b.finding
      }

      // Nor does a finding gather opens that can be told apart. With one taker's lock on both,
      // different offsets could be one that's moving.
      if a.finding == b.finding {
        expect a.truth.descriptor.target == b.truth.descriptor.target
        (ours, theirs) = (a.truth.descriptor.latest, b.truth.descriptor.latest)
        offset = if a.truth.descriptor.strongest_lock()?.taker is none {
          ours.offset
        } else {
          theirs.offset
        }

        expect OpenState { ..ours, offset } == theirs
      }
    }
  }
}

test "a descriptor that's plainly inherited is found, and a look-alike is at most thin" (
  steps: List<kernel.Step>,
) {
  world = kernel.run(steps)
  family = world.family()
  holdings = world.holdings()
  heirs = reported(holdings, trace(family)).filter(entry => entry.carrier.role is :heir)
  for held in holdings {
    holder = family.members[held.member]
    copies =
      holdings.filter(other => other.open_file == held.open_file and other.member != held.member)
    is_in_parent = not holder.is_orphan
      and copies.any(
        other => other.member == holder.parent and other.descriptor.number == held.descriptor.number
      )
    is_above = copies.any(other => family.ancestors(held.member).has(other.member))
    is_unmistakable =
      held.descriptor.target.kind is :socket or held.descriptor.strongest_lock()?.taker is not none
    if (is_in_parent and not held.descriptor.closes_on_exec) or (is_above and is_unmistakable) {
      expect heirs.any(heir => heir.truth == held)
    }
  }

  for heir in heirs {
    held = heir.truth.descriptor
    confidence = heir.carrier.evidence?.confidence else panic("an heir has evidence")

    // Two opens only look alike if they're both unused, or if one process locked them both.
    is_unique = held.target.kind is not :file
      or held.latest.offset != 0
      or held.strongest_lock()?.is_exclusive == true
    if not is_unique {
      expect confidence is :thin
        or (confidence is :likely and held.strongest_lock()?.taker is not none)
    } else if heir.carrier.source is some(source) {
      expect holdings.any(other => {
        has_same_taker = other.descriptor.target == held.target
          and held.strongest_lock()?.taker is not none
          and other.descriptor.strongest_lock() == held.strongest_lock()
        other.member == source and (other.open_file == heir.truth.open_file or has_same_taker)
      })
    }
  }
}

// Returns what fdinfo shows of a file that has a lock, and perhaps another on a range too. Each
// open file has its own exclusive range, since two that took turns with one, and were never seen
// to, would look just like copies.
fn reading(held: Holding, lasting: Lock, range_is_exclusive: Bool?) -> OpenState {
  state = held.descriptor.latest
  access = if lasting.is_exclusive { "WRITE" } else { "READ" }
  var text = "pos:\t{state.offset}\nflags:\t0{state.flags}\nmnt_id:\t1\n"
  text.add(match lasting.scope {
    :flock => "lock:\t1: FLOCK ADVISORY {access} {lasting.taker else 0} fe:00:9 0 EOF\n"
    :range(first, last) => "lock:\t1: OFDLCK ADVISORY {access} -1 fe:00:9 {first} {last}\n"
  })

  own = 10 + held.open_file
  match range_is_exclusive {
    some(true) => text.add("lock:\t2: OFDLCK ADVISORY WRITE -1 fe:00:9 {own} {own}\n")
    some(false) => text.add("lock:\t2: OFDLCK ADVISORY READ -1 fe:00:9 5 9\n")
    none => {}
  }

  proc_text.parse_fdinfo(text)?.state else panic("it's valid")
}

// Lists the heirs in findings that are titled as locks.
fn heirs_of_locks(world: kernel.Kernel, seen: Family) -> List<Holding> {
  locks = trace(seen)
    .filter(found => found.item is :descriptor(held) and held.strongest_lock() is not none)
  reported(world.holdings(), locks)
    .filter(entry => entry.carrier.role is :heir)
    .map(entry => entry.truth)
}

test "a lock that's held throughout is still reported, whatever other locks come and go" (
  steps: List<kernel.Step>,
  locking: kernel.Locking,
  ranges: [Bool?; 16],
) {
  world = kernel.run(steps_of(0, [:lock(0, locking)]) + steps)
  var readings = 0
  busy = world.family_as_read(held => {
    lasting = held.descriptor.strongest_lock() else return held.descriptor
    at = readings % 16
    readings += 2
    Descriptor {
      ..held.descriptor,
      first: reading(held, lasting, ranges[at]),
      latest: reading(held, lasting, ranges[at + 1]),
    }
  })

  still = heirs_of_locks(world, busy)
  for heir in heirs_of_locks(world, world.family()) {
    // A shared lock with no taker identifies nothing, so which of its copies are found can vary.
    is_anonymous = heir.descriptor.strongest_lock() == Lock { is_exclusive: false }
    expect still.has(heir)
      or (is_anonymous and still.any(other => other.open_file == heir.open_file))
  }
}

// Returns the descriptor as it reads if it has these flocks at its two readings.
fn with_flocks(held: Descriptor, first: Lock?, latest: Lock?) -> Descriptor {
  var seen = held
  seen.first.locks = [first].filter_map(lock => lock)
  seen.latest.locks = [latest].filter_map(lock => lock)
  seen
}

test "once an exclusive lock is seen to come or go, its file's flocks change no finding" (
  steps: List<kernel.Step>,
  picks: [u8; 16],
  witness: u8,
  comes: Bool,
) {
  world = kernel.run(steps)
  logs = world.holdings().filter(held => held.descriptor.target.file.inode == 1)
  if logs.is_empty() { return }
  exclusive = Lock { is_exclusive: true, taker: 100 }
  choices: List<Lock?> = [
    none,
    exclusive,
    Lock { ..exclusive, taker: 101 },
    Lock { ..exclusive, is_exclusive: false },
  ]
  drawn = picks.map(pick => choices[Int(pick) % choices.size])
  busy = world.family_as_read(held => {
    at = logs.find(held) else return held.descriptor
    (a, b) = (drawn[at * 2 % 16], drawn[at * 2 % 16 + 1])
    if at != Int(witness) % logs.size { return with_flocks(held.descriptor, a, b) }
    other = if a == exclusive { none } else { a }
    if comes {
      with_flocks(held.descriptor, other, exclusive)
    } else {
      with_flocks(held.descriptor, exclusive, other)
    }
  })

  unlocked = world.family_as_read(held => {
    if logs.has(held) { with_flocks(held.descriptor, none, none) } else { held.descriptor }
  })

  expect outline(trace(busy)) == outline(trace(unlocked))
  expect heirs_of_locks(world, busy) == heirs_of_locks(world, unlocked)
}

// Lists the carriers of each finding about a lock with a known taker, without their evidence.
fn carriers_of_taken_locks(seen: Family) -> List<List<Carrier>> {
  trace(seen)
    .filter(found => found.item is :descriptor(held) and held.strongest_lock()?.taker is not none)
    .map(found => found.carriers.map(carrier => Carrier { ..carrier, evidence: none }))
}

test "seeking never hides or splits a lock whose taker is known" (
  steps: List<kernel.Step>,
  first_steps: List<kernel.Action>,
  offsets: [u8; 16],
  is_exclusive: Bool,
) {
  locking: kernel.Locking = if is_exclusive { :exclusive_flock } else { :shared_flock }
  start = [kernel.Action.lock(0, locking)] + first_steps.first_items(4)
  world = kernel.run(steps_of(0, start) + steps)
  var readings = 0
  seeking = world.family_as_read(held => {
    var seen = held.descriptor
    if seen.strongest_lock()?.taker is none { return seen }
    seen.first.offset = Int(offsets[readings % 16]) % 3
    seen.latest.offset = Int(offsets[readings % 16 + 1]) % 3
    readings += 2
    seen
  })

  expect carriers_of_taken_locks(seeking) == carriers_of_taken_locks(world.family())
}

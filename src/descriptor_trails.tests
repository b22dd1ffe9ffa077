import ./family { Member, MemberId }
import ./findings { Carrier }
import ./kernel { Holding, steps_of }
import ./proc_text
import ./process { Descriptor, Lock, OpenState, Pid }
import ./samples {
  connection, family_of, file, forked, listener, member, object, orphan, orphaned, outline, sharing,
}

const locked = file(5, 1, lock: Lock { is_exclusive: true, taker: 100 })

fn traced(members: [Member]) -> List<Text> { outline(trace(family_of(members))) }

test "a chain is followed to the highest process that has it" {
  expect traced([member(none), member(0, [locked]), member(1, [locked]), member(2, [locked])])
    == ["1 heir thin, 2<1 heir strong, 3<2 heir strong"]
  pipe = object(4, 2, :pipe)
  expect traced([member(none), member(0, [pipe]), member(1, [pipe])])
    == ["1 origin, 2<1 heir strong"]
}

test "forty workers make one finding, whether or not the daemon still has it" {
  daemon = member(none, if each(true, false) { [locked] } else { [] })
  [finding] = trace(family_of([daemon] + List.filled(40, member(0, [locked])))) else panic("one")
  expect finding.carriers.count(carrier => carrier.role is :heir) == 40
}

test "a trail passes over a process that has closed its copy, or can't be read" {
  between = each(member(0), Member { ..member(0), files: none })
  expect traced([member(none, [locked]), between, member(1, [locked])])
    == ["0 origin, 2<0 heir strong"]
}

test "standard streams are meant to be inherited, unless they hold a lock" {
  output = object(1, 2, :pipe)
  expect traced(sharing([output])).is_empty()
  expect traced([member(none, [output]), member(0, [output]), member(1, [object(7, 2, :pipe)])])
    == ["0 origin, 1<0 standard_stream strong, 2<1 heir strong"]
  expect traced([member(none, [locked]), member(0, [Descriptor { ..locked, number: 0 }])])
    == ["0 origin, 1<0 heir strong"]
}

test "workers that each open the same file aren't blamed" {
  expect traced([
    member(none, [file(3, 1, offset: 9)]),
    member(0, [file(3, 1)]),
    member(0, [file(3, 1)]),
  ]).is_empty()
}

test "two opens of one file are two findings" {
  both = [file(3, 1, offset: 9), file(4, 1, offset: 70)]
  expect traced([member(none, both), member(0, both[..1]), member(0, both[1..])])
    == ["0 origin, 1<0 heir likely", "0 origin, 2<0 heir likely"]
}

test "a process's own copies aren't a leak, and don't double one" {
  original = each(
    object(3, 1, :socket),
    object(3, 1, :anonymous("timerfd")),
    file(3, 1),
    file(3, 1, offset: 9),
    file(3, 1, lock: Lock { is_exclusive: true, taker: 100 }),
    file(3, 1, lock: Lock { is_exclusive: false, taker: 100 }),
    file(3, 1, lock: Lock { is_exclusive: false }),
  )

  copies = [original, Descriptor { ..original, number: 4 }]
  expect traced([member(none, copies), member(0)]).is_empty()
  [finding] = trace(family_of([member(none, copies)] + List.filled(3, member(0, copies))))
    else panic("there's one finding")
  expect finding.heirs().map(heir => "{heir.member}:{heir.number else 0}").join(" ")
    == "1:3 1:4 2:3 2:4 3:3 3:4"
}

test "a log and its dup are one finding while it's being written" {
  log = Descriptor { ..file(3, 1, offset: 10), latest: file(3, 1, offset: 50).latest }
  dup = Descriptor { ..file(4, 1, offset: 11), latest: file(4, 1, offset: 52).latest }
  expect traced([member(none, [log, dup]), member(0, [log, dup])]).size == 1
}

const shared_lock = file(5, 1, lock: Lock { is_exclusive: false, taker: 100 })

test "a shared lock is one finding, though each worker has moved it or set close-on-exec" {
  closes_on_exec = each(true, false)
  workers = List.filled_by(3, at => {
    member(0, [Descriptor { ..shared_lock, number: 6 + at, closes_on_exec }])
  })

  expect traced([member(none)] + workers) == ["1 heir thin, 2 heir thin, 3 heir thin"]
  expect traced([member(none, [shared_lock])] + workers)
    == ["0 origin, 1<0 heir thin, 2<0 heir thin, 3<0 heir thin"]
}

// Traces a family in which each wrapper has a parent of this name, and a child with all it holds.
fn below_wrappers(jobs: [(Text, List<Descriptor>)]) -> List<Text> {
  var members: List<Member> = [member(none)]
  for (name, held) in jobs {
    at = members.size
    members.extend([member(0, [], name), member(at, held), member(at + 1, held)])
  }

  traced(members)
}

test "trails that agree are one finding if they begin in siblings, or in cousins that look alike" {
  (plain, dup) = (file(3, 1), file(4, 1))
  expect traced([
    member(none),
    member(0, [plain]),
    member(0, [plain], "other"),
    member(0, [plain]),
    member(1, [plain]),
    member(2, [plain]),
  ]) == ["1 origin, 2 origin, 4<1 heir thin, 5<2 heir thin"]

  expect below_wrappers([("job", [plain]), ("job", [plain])]).size == 1
  expect below_wrappers([("job", [plain]), ("job", [dup]), ("job", [plain, dup])]).size == 1
  expect below_wrappers([("job", [plain]), ("other", [plain])]).size == 2
  other = each(
    dup,
    file(3, 2),
    file(3, 1, offset: 9),
    file(3, 1, flags: 2),
    file(3, 1, lock: Lock { is_exclusive: false }),
  )

  expect below_wrappers([("job", [plain]), ("job", [other])]).size == 2
}

test "what can't be recognized isn't merged across names or watches" {
  plain = file(3, 1)
  links = [plain, Descriptor { ..file(4, 1), path: "/other" }]
  expect traced(sharing(links)).size == 2

  polls = [3, 4].map(number => {
    state = OpenState { details: ["tfd {number + 2}"] }
    Descriptor { ..object(number, 1, :anonymous("epoll instance")), first: state, latest: state }
  })

  expect traced(sharing(polls)).size == 2
}

test "a lock that a worker took for itself is its own business" {
  own = file(5, 1, lock: Lock { is_exclusive: true, taker: 101 })
  expect traced([member(none), member(0, [own])]).is_empty()
}

// A model of the kernel's part: each open has its own offset, and a fork copies the descriptors.
type Step = fork(u8) | open(u8, is_socket: Bool) | close(u8, which: u8)

test "findings match what really was inherited" (steps: List<Step>) {
  var parents: List<MemberId?> = [none], tables: List<List<Descriptor>> = [[]]
  for serial, step in steps {
    match step {
      :fork(who) => {
        parents.push(Int(who) % tables.size)
        tables.push(tables[Int(who) % tables.size])
      }
      :open(who, is_socket) => {
        edit table = tables[Int(who) % tables.size]
        var number = 3
        while table.any(held => held.number == number) { number += 1 }

        // All the files have one name and one inode.
        table.push(
          if is_socket { object(number, serial + 1, :socket) } else { file(number, 0, serial + 1) }
        )
      }
      :close(who, which) => {
        edit table = tables[Int(who) % tables.size]
        if table.size > 0 { _ = table.remove(Int(which) % table.size) }
      }
    }
  }

  family = family_of(List.filled_by(tables.size, id => member(parents[id], tables[id])))
  found = trace(family)
  var holders = Map<Descriptor, List<MemberId>>()
  for id, table in tables {
    for held in table { holders.get_or_insert(held, []).push(id) }
  }

  holders.retain((_, ids) => ids.size > 1)
  expect found.size == holders.size
  for finding in found {
    :descriptor(held) = finding.item else panic("only descriptors were traced")
    ids = holders[held]
    expect finding.carriers.map(carrier => carrier.member) == ids
    for carrier in finding.carriers {
      var above = parents[carrier.member]
      while above is some(id) and not ids.has(id) { above = parents[id] }
      expect carrier.source == above
    }
  }
}

// Says whether a copy of this would give itself away, whatever its number.
fn stands_out(held: Descriptor) -> Bool {
  held.target.kind is :socket or held.latest.offset != 0 or held.strongest_lock()?.taker is not none
}

// A carrier, with the position of its finding and what it really holds.
data Reported { finding: Size, carrier: Carrier, truth: Holding }

fn reported(holdings: [Holding], found: [Finding]) -> List<Reported> {
  var all = List<Reported>()
  for position, finding in found {
    for carrier in finding.carriers {
      truth = holdings.first_where(
        held => held.member == carrier.member and held.descriptor.number == carrier.number
      ) else panic("a carrier has the descriptor")
      all.push(Reported { finding: position, carrier, truth })
    }
  }

  all
}

test "through dups, locks, execs and exits, an open file is reported once" (
  steps: List<kernel.Step>,
) {
  world = kernel.run(steps)
  all = reported(world.holdings(), trace(world.family()))
  for position, a in all {
    for b in all[..position] {
      expect a.truth != b.truth
      if a.truth.open_file == b.truth.open_file and stands_out(a.truth.descriptor) {
        expect a.finding == b.finding
      }

      // Nor does a finding gather opens that can be told apart. With one taker's lock on both,
      // different offsets could be one that's moving.
      if a.finding == b.finding {
        expect a.truth.descriptor.target == b.truth.descriptor.target
        (ours, theirs) = (a.truth.descriptor.latest, b.truth.descriptor.latest)
        offset = if a.truth.descriptor.strongest_lock()?.taker is none {
          ours.offset
        } else {
          theirs.offset
        }

        expect OpenState { ..ours, offset } == theirs
      }
    }
  }
}

test "through them too, what's plainly inherited is found, and the rest is at most thin" (
  steps: List<kernel.Step>,
) {
  world = kernel.run(steps)
  family = world.family()
  holdings = world.holdings()
  heirs = reported(holdings, trace(family)).filter(entry => entry.carrier.role is :heir)
  for held in holdings {
    holder = family.members[held.member]
    copies =
      holdings.filter(other => other.open_file == held.open_file and other.member != held.member)
    is_in_parent = not holder.is_orphan
      and copies.any(
        other => other.member == holder.parent and other.descriptor.number == held.descriptor.number
      )
    is_above = copies.any(other => family.ancestors(held.member).has(other.member))
    is_unmistakable =
      held.descriptor.target.kind is :socket or held.descriptor.strongest_lock()?.taker is not none
    if (is_in_parent and not held.descriptor.closes_on_exec) or (is_above and is_unmistakable) {
      expect heirs.any(heir => heir.truth == held)
    }
  }

  for heir in heirs {
    held = heir.truth.descriptor
    confidence = heir.carrier.evidence?.confidence else panic("an heir has evidence")

    // Two opens only look alike if they're both unused, or if one process locked them both.
    is_unique = held.target.kind is not :file
      or held.latest.offset != 0
      or held.strongest_lock()?.is_exclusive == true
    if not is_unique {
      expect confidence is :thin
        or (confidence is :likely and held.strongest_lock()?.taker is not none)
    } else if heir.carrier.source is some(source) {
      expect holdings.any(other => {
        has_same_taker = other.descriptor.target == held.target
          and held.strongest_lock()?.taker is not none
          and other.descriptor.strongest_lock() == held.strongest_lock()
        other.member == source and (other.open_file == heir.truth.open_file or has_same_taker)
      })
    }
  }
}

const nonblocking = 0o4000

// Returns the descriptor as it reads if it's nonblocking at one reading, both or neither.
fn switched(held: Descriptor, at_first: Bool, at_latest: Bool) -> Descriptor {
  var seen = held
  if at_first { seen.first.flags |= nonblocking }
  if at_latest { seen.latest.flags |= nonblocking }
  seen
}

test "a socket is found, and only once, while the daemon switches it to nonblocking and back" {
  socket = object(3, 1, :socket, flags: 2)
  later = member(0, [switched(socket, true, true)])
  expect traced([member(none, [socket]), later]) == ["0 origin, 1<0 heir strong"]
  expect traced([member(none, [socket]), member(0, [socket]), later, later]).size == 1
}

test "switching sockets or pipes between any two readings changes no finding" (
  steps: List<kernel.Step>,
  switches: [Bool; 16],
  are_pipes: Bool,
) {
  var steady = Family.new(), busy = Family.new(), readings = 0
  for original in kernel.run(steps).family().members {
    var calm = original, switching = original
    for at, held in original.files?.descriptors else [] {
      if held.target.kind is not :socket { continue }
      var end = held
      if are_pipes { end.target.kind = :pipe }
      if edit calm.files is some(files) { files.descriptors[at] = end }
      if edit switching.files is some(files) {
        files.descriptors[at] = switched(end, switches[readings % 16], switches[readings % 16 + 1])
      }

      readings += 2
    }

    _ = steady.add(calm)
    _ = busy.add(switching)
  }

  expect outline(trace(busy)) == outline(trace(steady))
}

test "whoever opens a standard stream by name, under any number, adds no finding" (
  steps: List<kernel.Step>,
  numbers: [u8?; 8],
) {
  plain = kernel.run(steps).family()
  stream = each(object(0, 5, :pipe, flags: 0), object(1, 5, :pipe), object(2, 5, :pipe))
  var reopening = Family.new()
  for id, original in plain.members {
    var opener = original
    if edit opener.files is some(files) {
      files.descriptors.push(stream)
      if numbers[id % 8] is some(number) {
        flags = stream.latest.flags | 0o100000
        files.descriptors.push(object(1000 + Int(number) % 3, 5, :pipe, flags))
      }
    }

    _ = reopening.add(opener)
  }

  expect outline(trace(reopening)) == outline(trace(plain))
}

test "a pipe that was opened by name is still a leak where it isn't a standard stream" {
  log = object(3, 5, :pipe, flags: 0o100001)
  expect traced([member(none, [object(1, 5, :pipe), log]), member(0, [object(1, 6, :pipe), log])])
    == ["0 origin, 1<0 heir strong"]
}

fn left_behind(members: [Member]) -> List<Text> {
  outline(trace(family_of(members), after_failure: true))
}

test "a lone orphan's lock is a finding once the daemon has failed, unless it took it itself" {
  is_exclusive = each(true, false)
  held = file(each(0, 5), 1, lock: Lock { is_exclusive, taker: each(none, some(Pid(99))) })
  expect left_behind([orphan([held])]) == ["0 heir thin"]
  expect traced([orphan([held])]).is_empty()
  expect left_behind([orphan([]), member(0, [held])]).is_empty()
  expect left_behind([orphan([file(5, 1, lock: Lock { is_exclusive, taker: 100 })])]).is_empty()
  expect left_behind([orphan([file(5, 1), object(6, 2, :socket)])]).is_empty()
}

test "forty orphans with a shared lock whose taker is unknown make one finding" {
  held = file(5, 1, lock: Lock { is_exclusive: false })
  expect left_behind(List.filled(40, orphan([held])) + [member(0, [held])]).size == 1
}

test "a failure adds the locks that orphans were left alone with, and nothing else" (
  steps: List<kernel.Step>,
  locking: kernel.Locking,
) {
  world = kernel.run(steps_of(0, [:lock(0, locking), :exit, :close(0)]) + steps)
  family = world.family()
  holdings = world.holdings()
  before = reported(holdings, trace(family)).filter(entry => entry.carrier.role is :heir)
  after = reported(holdings, trace(family, after_failure: true))
    .filter(entry => entry.carrier.role is :heir)
  for held in holdings {
    holder = family.members[held.member]
    now = after.first_where(entry => entry.truth == held)?.carrier
    was = before.first_where(entry => entry.truth == held)?.carrier
    is_left = holder.is_orphan
      and held.descriptor.strongest_lock() is some(lock)
      and lock.taker != holder.status.pid
    if not is_left or was is not none {
      expect now == was
    } else if now is some(heir) {
      expect heir.evidence?.confidence == :thin
    } else {
      // It's at the top of a finding already, since somebody else seems to have its lock.
      expect after.any(
        entry => entry.carrier.source == held.member
          and entry.truth.descriptor.target == held.descriptor.target
      )
    }
  }
}

// Returns what fdinfo shows of a file that has a lock, and perhaps another on a range too. Each
// open file has its own exclusive range, since two that took turns with one, and were never seen
// to, would look just like copies.
fn reading(held: Holding, lasting: Lock, range_is_exclusive: Bool?) -> OpenState {
  state = held.descriptor.latest
  access = if lasting.is_exclusive { "WRITE" } else { "READ" }
  var text = "pos:\t{state.offset}\nflags:\t0{state.flags}\nmnt_id:\t1\n"
  text.add(match lasting.scope {
    :flock => "lock:\t1: FLOCK ADVISORY {access} {lasting.taker else 0} fe:00:9 0 EOF\n"
    :range(first, last) => "lock:\t1: OFDLCK ADVISORY {access} -1 fe:00:9 {first} {last}\n"
  })

  own = 10 + held.open_file
  match range_is_exclusive {
    some(true) => text.add("lock:\t2: OFDLCK ADVISORY WRITE -1 fe:00:9 {own} {own}\n")
    some(false) => text.add("lock:\t2: OFDLCK ADVISORY READ -1 fe:00:9 5 9\n")
    none => {}
  }

  proc_text.parse_fdinfo(text)?.state else panic("it's valid")
}

// Lists the heirs in findings that are titled as locks.
fn heirs_of_locks(world: kernel.Kernel, seen: Family) -> List<Holding> {
  locks = trace(seen)
    .filter(found => found.item is :descriptor(held) and held.strongest_lock() is not none)
  reported(world.holdings(), locks)
    .filter(entry => entry.carrier.role is :heir)
    .map(entry => entry.truth)
}

test "a lock that's held throughout is still reported, whatever other locks come and go" (
  steps: List<kernel.Step>,
  locking: kernel.Locking,
  ranges: [Bool?; 16],
) {
  world = kernel.run(steps_of(0, [:lock(0, locking)]) + steps)
  var readings = 0
  busy = world.family_as_read(held => {
    lasting = held.descriptor.strongest_lock() else return held.descriptor
    at = readings % 16
    readings += 2
    Descriptor {
      ..held.descriptor,
      first: reading(held, lasting, ranges[at]),
      latest: reading(held, lasting, ranges[at + 1]),
    }
  })

  still = heirs_of_locks(world, busy)
  for heir in heirs_of_locks(world, world.family()) {
    // A shared lock with no taker identifies nothing, so which of its copies are found can vary.
    is_anonymous = heir.descriptor.strongest_lock() == Lock { is_exclusive: false }
    expect still.has(heir)
      or (is_anonymous and still.any(other => other.open_file == heir.open_file))
  }
}

test "relatives that seem to share a passing lock don't disguise those that share a lasting one" {
  steady = Lock { is_exclusive: false }
  plain = OpenState { flags: 1, offset: 9, locks: [steady] }
  both = OpenState { ..plain, locks: [steady, Lock { is_exclusive: true, scope: :range(5, 9) }] }
  workers = [(3, plain), (3, both), (5, both), (5, plain)].map(((number, state)) => {
    member(0, [Descriptor { ..file(number, 1), first: state, latest: state }])
  })

  [finding] = trace(family_of([member(none)] + workers)) else panic("there's one finding")
  expect finding.heirs().size == 4
}

// Returns the descriptor as it reads if it has these flocks at its two readings.
fn with_flocks(held: Descriptor, first: Lock?, latest: Lock?) -> Descriptor {
  var seen = held
  seen.first.locks = [first].filter_map(lock => lock)
  seen.latest.locks = [latest].filter_map(lock => lock)
  seen
}

test "once an exclusive lock is seen to come or go, its file's flocks change no finding" (
  steps: List<kernel.Step>,
  picks: [u8; 16],
  witness: u8,
  comes: Bool,
) {
  world = kernel.run(steps)
  logs = world.holdings().filter(held => held.descriptor.target.file.inode == 1)
  if logs.is_empty() { return }
  exclusive = Lock { is_exclusive: true, taker: 100 }
  choices: List<Lock?> = [
    none,
    exclusive,
    Lock { ..exclusive, taker: 101 },
    Lock { ..exclusive, is_exclusive: false },
  ]
  drawn = picks.map(pick => choices[Int(pick) % choices.size])
  busy = world.family_as_read(held => {
    at = logs.find(held) else return held.descriptor
    (a, b) = (drawn[at * 2 % 16], drawn[at * 2 % 16 + 1])
    if at != Int(witness) % logs.size { return with_flocks(held.descriptor, a, b) }
    other = if a == exclusive { none } else { a }
    if comes {
      with_flocks(held.descriptor, other, exclusive)
    } else {
      with_flocks(held.descriptor, exclusive, other)
    }
  })

  unlocked = world.family_as_read(held => {
    if logs.has(held) { with_flocks(held.descriptor, none, none) } else { held.descriptor }
  })

  expect outline(trace(busy)) == outline(trace(unlocked))
  expect heirs_of_locks(world, busy) == heirs_of_locks(world, unlocked)
}

test "a listener that one worker is left with is a finding, if it could have come through exec" {
  held = listener(3, 1)
  expect traced([member(none), member(0, [held])]) == ["1 heir thin"]
  expect traced([member(none), member(0, [held, listener(4, 1)])]) == ["1 heir thin, 1 heir thin"]
  expect traced([member(none), orphaned(member(0, [held]))]) == ["1 heir thin"]
  expect traced([orphan([]), member(0, [held])]) == ["1 heir thin"]
  expect left_behind([orphan([held])]) == ["0 heir thin"]

  fork = forked(member(0, [held]))
  expect traced([member(none), fork]).is_empty()
  expect traced([orphan([held])]).is_empty()
  expect left_behind([member(none, [held])]).is_empty()
  for own in [
    Descriptor { ..held, closes_on_exec: true },
    listener(each(0..3), 1),
    connection(3, 1),
  ] {
    expect left_behind([member(none), member(0, [own])]).is_empty()
  }
}

test "addresses add the listeners that one descendant is left with, and change nothing else" (
  steps: List<kernel.Step>,
  after_failure: Bool,
  goes_to_background: Bool,
) {
  // The daemon opens a listener, starts a worker with it, and closes it.
  start: List<kernel.Action> = [
    :open(:epoll),
    :close(2),
    :open(:epoll),
    :close(2),
    :open(:socket),
    :fork_and_exec,
    :close(2),
  ]
  workers: List<kernel.Action> = if goes_to_background { [:fork, :exit] } else { [] }
  world = kernel.run(steps_of(0, start) + steps_of(3, workers) + steps)

  family = world.family_with_addresses()
  holdings = world.holdings()
  found = trace(family, after_failure)
  all = reported(holdings, found)
  before = reported(holdings, trace(world.family(), after_failure))
  for held in holdings {
    holder = family.members[held.member]
    now = all.first_where(entry => entry.truth == held)?.carrier
    programs =
      [some(held.member), holder.parent].filter_map(id => family.members[try id].files?.executable)
    is_left = held.with_address().is_listener()
      and holdings.all(other => other.open_file != held.open_file or other.member == held.member)
      and (holder.status.has_execed or (holder.is_orphan and Set.of(programs).size == 2))
      and not held.descriptor.closes_on_exec
      and holder.status.pid != 100
      and (after_failure or not family.ancestors(held.member).is_empty())
    if is_left {
      expect now?.role == :heir and now?.evidence?.confidence == :thin
    } else if now?.role != :origin {
      expect now == before.first_where(entry => entry.truth == held)?.carrier
    } else {
      expect not before.any(entry => entry.truth == held and entry.carrier.role is not :origin)
    }
  }

  // Sockets that share an address are never taken for copies.
  for entry in all {
    if entry.truth.descriptor.target.kind is :socket {
      expect all.all(
        other => other.finding != entry.finding or other.truth.open_file == entry.truth.open_file
      )
    }
  }
}

test "whoever shares a locked range with a relative is an heir, and all are in one finding" (
  steps: List<kernel.Step>,
  first_steps: List<kernel.Action>,
) {
  // The daemon locks its log, and then acts by itself, so that it often closes that or exits.
  start = [kernel.Action.lock(0, :shared_range)] + first_steps.first_items(4)
  world = kernel.run(steps_of(0, start) + steps)
  family = world.family()
  holdings = world.holdings()
  heirs = reported(holdings, trace(family)).filter(entry => entry.carrier.role is :heir)
  var finding_of = Map<Size, Size>()
  for held in holdings {
    if held.descriptor.strongest_lock()?.scope != :range(0, 4) { continue }
    lookalikes = holdings.filter(other => {
      other.member != held.member
        and not family.ancestors(other.member).has(held.member)
        and other.descriptor.target == held.descriptor.target
        and other.descriptor.latest == held.descriptor.latest
    })

    // Nobody is the heir of their own descendants, or of an open that can be told apart.
    entry = heirs.first_where(heir => heir.truth == held)
    if lookalikes.is_empty() {
      expect entry is none
    } else if not held.descriptor.closes_on_exec {
      expect entry is some(heir)
        and finding_of.get_or_insert(held.open_file, heir.finding) == heir.finding
    }
  }
}

const range = file(3, 1, lock: Lock { is_exclusive: false, scope: :range(5, 9) })
const own_range = Descriptor { ..range, closes_on_exec: true }

test "a close-on-exec range is evidence against a relative, but not against an ancestor" {
  expect traced([orphan([own_range]), orphan([range])]) == ["0 origin, 1 heir thin"]
  expect traced([orphan([range]), orphan([own_range])]) == ["0 heir thin, 1 origin"]
  expect traced([orphan([own_range, Descriptor { ..range, number: 4 }]), orphan([own_range])])
    == ["0 origin, 0 heir thin, 1 origin"]
  expect left_behind([orphan([own_range]), orphan([range])]) == ["0 heir thin, 1 heir thin"]
  expect traced([member(none), member(0, [own_range]), member(0, [own_range])]).is_empty()
  expect traced([member(none, [range]), member(0, [own_range])]).is_empty()
}

test "a range is one finding, though a process on its way has set close-on-exec" {
  expect traced([
    member(none, [range]),
    member(0, [range]),
    member(0, [own_range]),
    member(2, [range]),
  ]).size == 1
}

// Lists the carriers of each finding about a lock with a known taker, without their evidence.
fn carriers_of_taken_locks(seen: Family) -> List<List<Carrier>> {
  trace(seen)
    .filter(found => found.item is :descriptor(held) and held.strongest_lock()?.taker is not none)
    .map(found => found.carriers.map(carrier => Carrier { ..carrier, evidence: none }))
}

test "seeking never hides or splits a lock whose taker is known" (
  steps: List<kernel.Step>,
  first_steps: List<kernel.Action>,
  offsets: [u8; 16],
  is_exclusive: Bool,
) {
  locking: kernel.Locking = if is_exclusive { :exclusive_flock } else { :shared_flock }
  start = [kernel.Action.lock(0, locking)] + first_steps.first_items(4)
  world = kernel.run(steps_of(0, start) + steps)
  var readings = 0
  seeking = world.family_as_read(held => {
    var seen = held.descriptor
    if seen.strongest_lock()?.taker is none { return seen }
    seen.first.offset = Int(offsets[readings % 16]) % 3
    seen.latest.offset = Int(offsets[readings % 16 + 1]) % 3
    readings += 2
    seen
  })

  expect carriers_of_taken_locks(seeking) == carriers_of_taken_locks(world.family())
}

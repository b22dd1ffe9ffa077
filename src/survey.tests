import sim
import unix
import ./findings
import ./process { Files, SignalState, Status, Ticks }
import ./samples { file, listener, object }
import ./signal_trails
import ./socket_tables { Row }
import ./survey/processes { Listing, Network }

// A fake process ignores one set of signals and holds one file, which both give away its serial
// number. So a reading that mixes two processes can be recognized.
data Fake {
  serial: u8,
  parent: Int,
  started: Ticks = 0,
  is_denied: Bool = false,
  is_hidden: Bool = false,
  network: Network = 1,
  mask: Mask = Mask {},
  mask_readings: Size = 0,
}

// A process always blocks `steady`. It blocks `brief` too, apart from one reading in every
// `period`.
data Mask { steady: u16 = 0, brief: u16 = 0, period: Period = 1 }
type Period = Int where 1 <= it <= 40

fn Mask.at(self, reading: Size) -> u64 {
  if (reading + 1) % @period == 0 { @steady } else { @steady | @brief }
}

type SmallPid = Int where 1 <= it <= 7
type Change = exit | reused_by_stranger | reused_by_child(of: SmallPid)
data Event { at_call: u8, pid: SmallPid, change: Change }

// Time stands still at the cutoff, so an ID is reused in the very tick that's hardest to tell.
const cutoff = identity.cutoff_at(100)

// One question about one process is refused for a stretch of calls.
type Question = status | children | signals | files | networks | sockets
data Denial { pid: SmallPid, question: Question, from_call: u8, calls: u8 }

shared type FakeProcesses {
  running: Map<Pid, Fake>,
  events: List<Event> = [],
  denials: List<Denial> = [],
  denied: Set<Pid> = Set(),    // The processes about which a question has been refused.
  is_subreaper: Bool = false,  // The root adopts the family's orphans.
  calls: Int = 0,
  // If there are any, every process has a copy of each. This gives the network that made it.
  listeners: Map<u16, Network> = Map(),
}

// 2 is the root, with children 3 and 4 and grandchildren 5 and 6. 1 and 7 are outside the family.
const parents = [(1, 0), (2, 1), (3, 2), (4, 2), (5, 3), (6, 3), (7, 1)]

fn machine() -> FakeProcesses {
  var running = Map<Pid, Fake>()
  for (pid, parent) in parents { running[pid] = Fake { serial: u8(pid), parent } }
  FakeProcesses { running }
}

// Lets the events that are due happen, and then returns the process that has the ID.
fn FakeProcesses.step(edit self, pid: Pid) -> Fake? {
  for event in @events.filter(event => event.at_call == @calls) {
    _ = @running.swap_remove(event.pid)
    is_adopted = @is_subreaper and 3 <= event.pid <= 6 and @running.get(2)?.started == 0
    for other in @running.keys() {
      if @running[other].parent == event.pid {
        @running[other].parent = if is_adopted { 2 } else { 1 }
      }
    }

    parent = match event.change {
      :exit => continue
      :reused_by_stranger => 1
      :reused_by_child(of) => of
    }

    @running[event.pid] = Fake { serial: 99, parent, started: cutoff.time }
  }

  @calls += 1
  @running.get(pid)
}

fn FakeProcesses.denies(edit self, pid: Pid, question: Question) -> Bool {
  is_denied = @denials.any(denial => {
    denial.pid == pid
      and denial.question == question
      and 0 < @calls - Int(denial.from_call) <= Int(denial.calls)
  })

  if is_denied { @denied.add(pid) }
  is_denied
}

FakeProcesses is Processes {
  fn now(edit self) -> Ticks {
    @calls += 1
    @calls / 3
  }

  fn status(edit self, pid: Pid) -> Processes.status {
    fake = @step(pid) else return :gone
    if fake.is_hidden { return :gone }
    if @denies(pid, :status) { return :unreadable("denied") }
    :found(Status { pid, name: "p{fake.serial}", parent: fake.parent, started: fake.started })
  }

  fn children(edit self, pid: Pid) -> Processes.children {
    if @step(pid) is none { return :unreadable("gone") }
    if @denies(pid, :children) { return :unreadable("denied") }
    :found(@running.keys().filter(other => @running[other].parent == pid).sorted())
  }

  fn signals(edit self, pid: Pid) -> Processes.signals {
    fake = @step(pid) else return :unreadable("gone")
    if @denies(pid, :signals) { return :unreadable("denied") }
    @running[pid].mask_readings += 1
    blocked = fake.mask.at(fake.mask_readings)
    :found(SignalState { blocked, blocked_somewhere: blocked, ignored: fake.serial })
  }

  fn files(edit self, pid: Pid) -> Processes.files {
    fake = @step(pid) else return :unreadable("gone")
    if fake.is_denied or @denies(pid, :files) { return :unreadable("denied") }
    sockets = @listeners.keys().map(port => object(port, port, :socket))
    :found(Files { descriptors: [file(3, fake.serial)] + sockets })
  }

  fn networks(edit self, pid: Pid) -> Processes.networks {
    fake = @step(pid) else return :unreadable("gone")
    if @denies(pid, :networks) { :unreadable("denied") } else { :found([fake.network]) }
  }

  // A listener's inode is its port. A stranger's table has other addresses for them all.
  fn sockets(edit self, pid: Pid, network: Network) -> Processes.sockets {
    fake = @step(pid) else return :left
    if @denies(pid, :sockets) { return :found(Listing { problems: ["denied"] }) }
    ports = @listeners.keys().filter(port => @listeners[port] == network)
    :found(Listing {
      rows: ports.map(port => Row {
        inode: port,
        socket: listener(port, port, if fake.serial == 99 { 99 } else { port }).socket,
      }),
    })
  }
}

with Processes = machine()

// Writes each member as its ID and its parent's, with a ~ between them if it's an orphan.
fn tree_of(found: Survey) -> Text {
  members = found.family.members
  members
    .map(member => {
      above = if member.parent is some(id) { members[id].status.pid } else { 0 }
      "{member.status.pid}{if member.is_orphan { "~" } else { "<" }}{above}"
    })
    .join(" ")
}

fn expect_no_mix_up(events: List<Event>) {
  Processes.events = events
  found = survey(2, [], cutoff)
  for member in found.family.members {
    pid = member.status.pid
    expect 2 <= pid <= 6
    expect member.status.name == "p{pid}"
    expect member.signals == SignalState { ignored: u64(pid) }
    expect member.files == Files { descriptors: [file(3, pid)] }
    if member.parent is some(id) {
      above = found.family.members[id].status.pid
      expect parents.has((pid, above)) or (above == 2 and member.is_orphan)
    }
  }

  // Exiting isn't a failure to read, and doesn't cost the survey anyone outside that branch.
  expect found.gaps.all(gap => gap is :exited(_))
  for (pid, parent) in parents[1..6] {
    if not events.any(event => event.pid == pid or event.pid == parent or event.pid == 2) {
      expect found.family.members.any(member => member.status.pid == pid)
    }
  }
}

test "a quiet family is found whole, and nobody else is read" {
  found = survey(2, [], cutoff)
  expect tree_of(found) == "2<0 3<2 4<2 5<3 6<3"
  expect found.gaps.is_empty()
  expect Processes.status.calls.all(call => 2 <= call.args.pid <= 6)
}

test "one exit or reuse, at every possible moment" {
  change: Change = each(:exit, :reused_by_stranger, :reused_by_child(2), :reused_by_child(3))
  expect_no_mix_up([Event { at_call: u8(each(0..51)), pid: each(2..7), change }])
}

test "many exits and reuses" (events: List<Event>) {
  expect_no_mix_up(events.map(event => Event { ..event, at_call: event.at_call % 51 }))
}

test "the children of a process that exits midway are kept, as orphans" {
  Processes.events = [Event { at_call: 25, pid: 3, change: :reused_by_stranger }]
  found = survey(2, [], cutoff)
  expect tree_of(found) == "2<0 4<2 5~2 6~2"
  expect found.gaps is [:exited(Status { pid: 3, .. })]
}

test "known orphans go below the root, or at the top if it's gone" {
  expect tree_of(survey(3, [7], cutoff)) == "3<0 5<3 6<3 7~3"
  expect tree_of(survey(8, [4, 7], cutoff)) == "4~0 7~0"
}

test "a process that can't be read is kept, and reported once" {
  Processes.running[3].is_denied = true
  found = survey(2, [], cutoff)
  expect tree_of(found) == "2<0 3<2 4<2 5<3 6<3"
  expect found.family.members[1].files is none
  expect found.gaps is [:unreadable(3, "its descriptors and folder couldn't be read: denied")]
}

fn expect_nothing_lost_silently(events: List<Event>, denials: List<Denial>, is_subreaper: Bool) {
  Processes.events = events
  Processes.denials = denials
  Processes.is_subreaper = is_subreaper
  found = survey(2, [], cutoff)
  warned = Set.of(found.gaps.filter_map(gap => if gap is :unreadable(pid, _) { pid } else { none }))
  for pid in Processes.denied.keys() {
    if not events.any(event => event.pid == pid) { expect warned.has(pid) }
  }

  if not found.is_complete() { return }

  // Whoever has been in the family throughout has been read in full.
  running = Processes.running
  for pid, fake in running {
    var above: Int = pid
    while above > 2 and running.get(above) is some(next) and next.started == 0 {
      above = next.parent
    }

    if above == 2 and running.get(2)?.started == 0 {
      member = found.family.members.first_where(member => member.status.pid == pid)
      expect member?.files == Files { descriptors: [file(3, fake.serial)] }
      expect member?.signals is not none
    }
  }
}

test "one refusal, at every possible moment, is recorded" {
  denial = Denial {
    pid: each(2..7),
    question: each(Question.all),
    from_call: u8(each(0..51)),
    calls: 1,
  }

  expect_nothing_lost_silently([], [denial], is_subreaper: false)
}

test "a process that the daemon adopts, at every possible moment, is found or recorded" {
  expect_nothing_lost_silently(
    [Event { at_call: u8(each(0..51)), pid: 3, change: :exit }],
    [],
    is_subreaper: true,
  )
}

test "refusals amid exits and reuses" (
  events: List<Event>,
  denials: List<Denial>,
  is_subreaper: Bool,
) {
  expect_nothing_lost_silently(
    events.first_items(3).map(event => Event { ..event, at_call: event.at_call % 51 }),
    denials.first_items(3).map(denial => Denial { ..denial, from_call: denial.from_call % 51 }),
    is_subreaper,
  )
}

test "a refusal is recorded even while a missing child is being looked into" {
  denials = [
    Denial { pid: 2, question: :children, from_call: 13, calls: 5 },
    Denial { pid: 3, question: :status, from_call: 0, calls: 6 },
  ]

  expect_nothing_lost_silently(
    [Event { at_call: 13, pid: 3, change: :exit }],
    denials,
    is_subreaper: false,
  )
}

test "children that couldn't be listed are still missing once their parent has exited" {
  Processes.denials = [Denial { pid: 3, question: :children, from_call: 0, calls: 15 }]
  Processes.events = [Event { at_call: 15, pid: 3, change: :exit }]
  found = survey(2, [], cutoff)
  expect tree_of(found) == "2<0 4<2"
  expect found.gaps.has(:unreadable(3, "its children couldn't be listed: denied"))
}

test "a child that /proc hides isn't taken for one that has exited" {
  Processes.running[4].is_hidden = true
  expect survey(2, [], cutoff).gaps is [:unreadable(4, _)]
}

test "the cutoff is after all that has started, and has come" {
  began = Processes.now()
  time = identity.wait_for_cutoff().time
  expect began < time <= Processes.now()
}

// Writes the ports that each member's sockets are known by, with 0 for one that isn't known.
fn ports_in(found: Survey) -> Set<List<u16>> {
  Set.of(found.family.members.map(member => {
    (member.files?.descriptors else [])
      .filter(held => held.target.kind is :socket)
      .map(held => held.socket?.port else 0)
  }))
}

test "a socket is found in any member's network or the auditor's, and each is read once" {
  Process.pid.answer_next(7)
  Processes.listeners = Map.of_pairs([(u16(80), 1), (81, 2), (82, 3), (83, 4)])
  Processes.running[5].network = 2
  Processes.running[7].network = 3
  found = survey(2, [], cutoff)
  expect ports_in(found).keys() == [[80, 81, 82, 0]] and found.gaps.is_empty()
  expect Processes.sockets.calls.map(call => call.args.network) == [1, 2, 3]
}

test "a file never gets the addresses of a socket that has its inode number" {
  Processes.listeners[2] = 1
  daemon = survey(2, [], cutoff).family.members[0]
  expect daemon.files?.descriptors == [file(3, 2), listener(2, 2, 2)]
}

test "an exit or a reuse, at every possible moment, spoils no address and needs no warning" {
  Processes.listeners[80] = 1
  change: Change = each(:exit, :reused_by_stranger)
  Processes.events = [Event { at_call: u8(each(0..60)), pid: each(2..7), change }]
  found = survey(2, [], cutoff)
  expect ports_in(found).all(ports => ports == [80]) and found.is_complete()
}

test "addresses that can't be read get one warning, unless there are no sockets" {
  question: Question = each(:networks, :sockets)
  Processes.denials = [Denial { pid: 2, question, from_call: 0, calls: 255 }]
  expect survey(2, [], cutoff).gaps.is_empty()

  Process.pid.answer_next(7)
  Processes.listeners[80] = 1
  expect survey(2, [], cutoff).gaps
    == [:unreadable(2, "sockets' addresses couldn't be read: denied")]
}

// Lists each heir of a blocked signal, with its source and the evidence against it.
fn blocked_heirs(family: Family) -> List<(u64, findings.Carrier)> {
  signal_trails.trace(family).flat_map(finding => {
    :signals(:blocked, set) = finding.item else return []
    finding.heirs().map(heir => (set, heir))
  })
}

test "just the signals that stay blocked are reported, and as two readings would have them" (
  masks: [Mask; 5],
) {
  sim.set_max_delay(0ms)  // Forty readings only fit in the time if they're quick.
  for at, mask in masks { Processes.running[at + 2].mask = mask }
  began = Clock.monotonic()
  found = survey(2, [], cutoff)
  expect Clock.monotonic() - began < 1s and found.gaps.is_empty()

  var read_twice = Family.new()
  for id, member in found.family.members {
    blocked = masks[id].at(0) & masks[id].at(1)
    signals = SignalState { blocked, blocked_somewhere: blocked }
    _ = read_twice.add(Member { ..member, signals })
  }

  expect blocked_heirs(found.family)
    == blocked_heirs(read_twice).filter(((set, heir)) => (set & masks[heir.member].steady) != 0)
}

// Process 5 keeps SIGTERM blocked, so it's watched after both readings, which take 50 calls.
fn survey_of_deaf_worker() -> Survey {
  Processes.running[5].mask = Mask { steady: 0x4000 }
  survey(2, [], cutoff)
}

test "an exit or a reuse while a mask is watched doesn't clear it" {
  change: Change = each(:exit, :reused_by_stranger, :reused_by_child(3))
  Processes.events = [Event { at_call: u8(each(50..56)), pid: 5, change }]
  found = survey_of_deaf_worker()
  expect found.family.members[3].signals?.blocked == 0x4000 and found.gaps.is_empty()
}

test "a refusal while a mask is watched doesn't clear it, and gets one warning" {
  question: Question = each(:status, :signals)
  Processes.denials = [Denial { pid: 5, question, from_call: u8(each(50..56)), calls: 255 }]
  found = survey_of_deaf_worker()
  expect found.family.members[3].signals?.blocked == 0x4000 and found.gaps is [:unreadable(5, _)]
}

test "nobody is watched if only the daemon blocks a signal" {
  Processes.running[2].mask = Mask { steady: 0x4000 }
  _ = survey(2, [], cutoff)
  expect Processes.signals.calls.size == 10
}

test "watching masks takes under a second, however many there are" {
  for pid in 10..400 { Processes.running[pid] = Fake { serial: 0, parent: 2 } }
  began = Clock.monotonic()
  _ = survey(2, [], cutoff)
  unwatched = Clock.monotonic() - began

  for pid in 10..400 { Processes.running[pid].mask = Mask { steady: 0x4000 } }
  found = survey(2, [], cutoff)
  expect Clock.monotonic() - began < unwatched * 2 + 1s
  expect found.family.members.count(member => member.signals?.blocked == 0x4000) == 390
}

test "a descriptor that either reading couldn't read gets one warning, and the others are kept" {
  (at_first, at_latest) = each((true, false), (false, true), (true, true))
  for is_unread in [at_first, at_latest] {
    problems: List<Text> = if is_unread { ["its descriptor 4 couldn't be read"] } else { [] }
    Processes.files.answer_next(:found(Files { descriptors: [file(3, 4)], problems }))
  }

  found = survey(4, [], cutoff)
  expect found.family.members[0].files?.descriptors == [file(3, 4)]
  expect found.gaps == [:unreadable(4, "its descriptor 4 couldn't be read")]
}

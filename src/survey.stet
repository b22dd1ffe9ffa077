// Takes a picture of a family of processes while they start, change and exit.
//
// A process ID can be reused at any moment, so a survey is only about the processes that started
// before its *cutoff*, and reads nothing until that time has come. If an ID's owner turns out,
// after a read, to have started before the cutoff, then it has had the ID all along, and what was
// read is its own. Later processes are left out, which also stops a survey from chasing a family
// that keeps growing.
import tasks
import unix
import ./family { Family, Member, MemberId }
import ./process { Descriptor, FileId, Files, Lock, Pid, SignalState, Socket, Status, Ticks }
import ./signals { reserved_by_libc }
import ./socket_tables { Row }

pub port Processes {
  now() readonly -> Ticks
  status(pid: Pid) readonly within forever -> found(Status) | gone | unreadable(Text)
  children(pid: Pid) readonly within forever -> found(List<Pid>) | unreadable(Text)
  signals(pid: Pid) readonly within forever -> found(SignalState) | unreadable(Text)
  files(pid: Pid) within forever -> found(Files) | unreadable(Text)
  networks(pid: Pid) within forever -> found(List<Network>) | unreadable(Text)
  sockets(pid: Pid, network: Network) within forever -> found(Listing) | left | unreadable(Text)
}

// A network namespace. Each of a process's threads can be in its own.
pub type Network = Int

// The rows of a network's tables of sockets, and what was wrong with any that couldn't be read.
pub data Listing { rows: List<Row> = [], problems: List<Text> = [] }

// Something that the survey couldn't see.
pub type Gap =
  | exited(Status)
  | unreadable(pid: Pid, problem: Text)
  | failed(pid: Pid, how: Text)  // The launched process was killed, or exited with an error.

pub data Survey { family: Family, gaps: List<Gap> }

// A process that has exited holds nothing, so it doesn't make a survey incomplete.
pub fn Survey.is_complete(self) -> Bool { @gaps.all(gap => gap is :exited(_)) }

pub fn Survey.has_failed_daemon(self) -> Bool { @gaps.any(gap => gap is :failed(_, _)) }

pub spec fn has_warning(gaps: [Gap]) -> Bool {
  any gap in gaps { gap is :unreadable(_, _) | :failed(_, _) }
}

// It's long enough for a child that's between fork and exec to get past that.
const pause_between_readings = 50ms

// A busy shell blocks every signal for much of the time, but never for long.
const time_to_watch_signals = 500ms
const pause_between_mask_readings = 10ms

// Only `wait_for_cutoff` makes one, so it's always in the past.
pub type Cutoff { pub readonly time: Ticks }

pub fn wait_for_cutoff() -> Cutoff {
  time = Processes.now() + 1
  while Processes.now() < time { pause(10ms) }
  Cutoff { time }
}

fn pause(time: Duration) {
  if tasks.sleep(time) is not :woke { fail NoAnswer {} }
}

// One reading of a process. Whatever is missing from it is explained in `problems`.
type Reading {
  status: Status,
  children: List<Pid>? = none,
  signals: SignalState? = none,
  files: Files? = none,
  problems: List<Text> = [],
}
  claim @problems.size > 0
    or (@children is not none and @signals is not none and @files is not none)

pub type Presence = present(Status) | absent | unreadable(Text)

// Finds out whether the process that had this ID at the cutoff is still running.
pub fn presence(pid: Pid, cutoff: Cutoff) -> Presence {
  claim if succeeds and result is :present(status) {
    status.started < cutoff.time
      and not status.has_ended
      and Processes.status(pid: pid) returned :found(status)
  }

  // Only a process that's gone, has ended or is too new is taken to be absent.
  claim if succeeds and result is :absent {
    every Processes.status(_) returned answer {
      answer is :gone
        or (answer is :found(status) and (status.has_ended or status.started >= cutoff.time))
    }
  }

  match Processes.status(pid) {
    :found(status) if status.started < cutoff.time and not status.has_ended => :present(status)
    :found(_) | :gone => :absent
    :unreadable(why) => :unreadable(why)
    :timed_out | :canceled | :malformed => fail NoAnswer {}
  }
}

pub type Checked<T> = kept(Status, T) | absent | unreadable(Text)

// Takes what has just been read under this ID, and gives it back only if it's known to be from the
// process that had the ID at the cutoff.
pub fn check_owner<T>(pid: Pid, cutoff: Cutoff, take unchecked: T) -> Checked<T> {
  claim if succeeds and result is :kept(status, _) {
    last presence(pid, cutoff) returned :present(owner) and owner == status
  }

  match presence(pid, cutoff) {
    :present(status) => :kept(status, unchecked)
    :absent => :absent
    :unreadable(why) => :unreadable(why)
  }
}

// Returns none if the process has exited, or with a warning if its ID couldn't be checked.
pub fn keep_or_warn<T>(pid: Pid, cutoff: Cutoff, take unchecked: T, edit gaps: List<Gap>) -> T? {
  match take check_owner(pid, cutoff, unchecked) {
    :kept(_, checked) => return checked
    :absent => {}
    :unreadable(why) => gaps.push(:unreadable(pid, why))
  }

  none
}

// Reads whichever process has this ID, so the result can't be trusted until its owner is checked.
fn read_unchecked(pid: Pid, status: Status) -> Reading {
  // What wasn't read is missing, and never passed off as empty.
  claim if succeeds and result.children is some(listed) {
    Processes.children(pid: pid) returned :found(listed)
  }

  claim if succeeds and result.signals is some(state) {
    Processes.signals(pid: pid) returned :found(state)
  }

  claim if succeeds and result.files is some(held) {
    Processes.files(pid: pid) returned :found(held)
  }

  var problems = List<Text>(), children: List<Pid>? = none
  var signals: SignalState? = none, files: Files? = none
  match Processes.children(pid) {
    :found(found) => children = found
    :unreadable(why) => problems.push("its children couldn't be listed: {why}")
    :timed_out | :canceled | :malformed => fail NoAnswer {}
  }

  match Processes.signals(pid) {
    :found(found) => signals = found
    :unreadable(why) => problems.push("its signals couldn't be read: {why}")
    :timed_out | :canceled | :malformed => fail NoAnswer {}
  }

  match Processes.files(pid) {
    :found(found) => files = found
    :unreadable(why) => problems.push("its descriptors and folder couldn't be read: {why}")
    :timed_out | :canceled | :malformed => fail NoAnswer {}
  }

  Reading { status, children, signals, files, problems }
}

type Outcome = found(Reading) | absent | exited(Status) | unreadable(Text)

fn read_process(pid: Pid, cutoff: Cutoff) -> Outcome {
  // A reading is only kept if, after it, the ID still belongs to a process from before the cutoff.
  claim after read_unchecked(read_pid, _) returned _ { presence(read_pid, cutoff) called }
  claim if succeeds and result is :found(_) { last presence(pid, cutoff) returned :present(_) }
  claim if succeeds and Processes.status returned :unreadable(_) { result is :unreadable(_) }
  claim if succeeds and result is :found(seen) {
    any read_unchecked(_, _) returned reading { seen == Reading { ..reading, status: seen.status } }
  }

  before = match presence(pid, cutoff) {
    :present(status) => status
    :absent => return :absent
    :unreadable(why) => return :unreadable(why)
  }

  match take check_owner(pid, cutoff, read_unchecked(pid, before)) {
    :kept(status, reading) => :found(Reading { ..reading, status })
    :absent => :exited(before)
    :unreadable(why) => :unreadable(why)
  }
}

// A process that the walk reached. `via` is the position of the visit that led to it.
data Visit { reading: Reading, via: Size? }

// Visits the root, the orphans and their descendants, each after its ancestors.
fn walk(root: Pid, orphans: [Pid], cutoff: Cutoff, edit gaps: List<Gap>) -> List<Visit> {
  claim if succeeds and Processes.status returned :unreadable(_) { has_warning(gaps) }
  claim if succeeds {
    every read_process(_, _) returned outcome {
      if outcome is :found(seen) {
        any visit in result { visit.reading == seen }
      }
    }
  }

  var visits = List<Visit>(), reached = Set<Pid>(), queue = Deque<(Pid, Size?)>()
  queue.push_back((root, none))
  while queue.pop_front() is some((pid, via)) {
    // A process that's adopted during the walk can be listed under two parents.
    if reached.has(pid) { continue }
    reached.add(pid)

    var position: Size? = none
    match take read_process(pid, cutoff) {
      :found(seen) => {
        position = visits.size
        for child in seen.children else [] { queue.push_back((child, position)) }
        visits.push(Visit { reading: seen, via })
      }
      :absent => {}
      :exited(status) => gaps.push(:exited(status))
      :unreadable(why) => gaps.push(:unreadable(pid, why))
    }

    if pid == root {
      for orphan in orphans { queue.push_back((orphan, position)) }
    }
  }

  visits
}

// Inspects `root`, and `orphans`, which are known to descend from it, and all their descendants.
pub fn survey(root: Pid, orphans: [Pid], cutoff: Cutoff) -> Survey {
  // There's a warning if any process's status was refused, if a running process's children couldn't
  // be listed, or if a member's signals or files are missing.
  claim if succeeds and Processes.status returned :unreadable(_) { has_warning(result.gaps) }
  claim if succeeds {
    every read_process(_, _) returned outcome {
      if outcome is :found(seen) and seen.children is none { has_warning(result.gaps) }
    }
  }

  claim if succeeds {
    every member in result.family.members {
      if member.signals is none or member.files is none { has_warning(result.gaps) }
    }
  }

  // There's one too if just one of a member's descriptors, or its folder, couldn't be read.
  claim if succeeds {
    every member in result.family.members {
      if member.files is some(files) and files.problems.size > 0 { has_warning(result.gaps) }
    }
  }

  var gaps = List<Gap>(), family = Family.new()
  visits = walk(root, orphans, cutoff, edit gaps)
  visited = Set.of(visits.map(visit => visit.reading.status.pid))

  // A socket that both readings find was open in between, and so is in the tables now.
  sockets = find_sockets(visits, cutoff, edit gaps)
  pause(pause_between_readings)

  // For each visit, this has its member or, if it was lost, the nearest member above it.
  var nearest = List<MemberId?>()
  for at, visit in visits {
    invariant has_warning(gaps) or every read_process(_, _) returned outcome {
      if outcome is :found(seen) and seen.children is none {
        any left in visits[at..] { left.reading.children is none }
      }
    }

    first = visit.reading
    pid = first.status.pid
    parent = if visit.via is some(via) { nearest[via] } else { none }
    var member = parent
    match read_process(pid, cutoff) {
      :found(latest) => {
        is_orphan = match parent {
          some(id) => family.members[id].status.pid != latest.status.parent
          none => pid != root
        }

        state = lasting_state(first, latest, sockets)
        warn(pid, first.problems + latest.problems + (state.files?.problems else []), edit gaps)
        member = family.add(Member { ..state, parent, is_orphan })
        unvisited = (latest.children else []).filter(child => not visited.has(child))
        check_all_unvisited(unvisited, first, cutoff, edit gaps)
      }
      :absent | :exited(_) => {
        gaps.push(:exited(first.status))

        // It holds nothing now, but any children that it had may.
        if first.children is none { warn(pid, first.problems, edit gaps) }
      }
      :unreadable(why) => gaps.push(:unreadable(pid, why))
    }

    nearest.push(member)
  }

  watch_blocked_signals(edit family, cutoff, edit gaps)
  Survey { family, gaps }
}

// Keeps reading the masks of descendants that seem to block a signal, until they're all seen to let
// it in or the time is up.
fn watch_blocked_signals(edit family: Family, cutoff: Cutoff, edit gaps: List<Gap>) {
  claim if succeeds and (has_warning(old gaps) or Processes.status returned :unreadable(_)) {
    has_warning(gaps)
  }

  deadline = Clock.monotonic() + time_to_watch_signals
  var watched = List<MemberId>()
  for id, member in family.members {
    if (member.parent is not none or member.is_orphan) and blocks_any(member) { watched.push(id) }
  }

  while not watched.is_empty() {
    pause(pause_between_mask_readings)
    for id in replace(edit watched, []) {
      if Clock.monotonic() >= deadline { return }
      state = reread_signals(family.members[id].status.pid, cutoff, edit gaps) else continue
      family.keep_blocked(id, state.blocked)
      if blocks_any(family.members[id]) { watched.push(id) }
    }
  }
}

fn blocks_any(member: Member) -> Bool {
  member.signals is some(state) and (state.blocked & ~reserved_by_libc) != 0
}

// Returns none if the process has exited, or with a warning if it couldn't be read.
fn reread_signals(pid: Pid, cutoff: Cutoff, edit gaps: List<Gap>) -> SignalState? {
  claim after Processes.signals(read_pid) returned _ { presence(read_pid, cutoff) called }
  claim if succeeds and result is not none { last presence(pid, cutoff) returned :present(_) }
  claim if succeeds and (has_warning(old gaps) or Processes.status returned :unreadable(_)) {
    has_warning(gaps)
  }

  match try keep_or_warn(pid, cutoff, Processes.signals(pid), edit gaps) {
    :found(state) => return state
    :unreadable(why) => gaps.push(:unreadable(pid, "its signals couldn't be read: {why}"))
    :timed_out | :canceled | :malformed => fail NoAnswer {}
  }

  none
}

// Looks up the family's sockets, by their inodes. A socket is only listed in the network where it
// was made, which its holder may have left. So this reads every member's, and each only once.
fn find_sockets(visits: [Visit], cutoff: Cutoff, edit gaps: List<Gap>) -> Map<Int, Socket> {
  claim if succeeds and (has_warning(old gaps) or Processes.status returned :unreadable(_)) {
    has_warning(gaps)
  }

  var wanted = Set<Int>(), readable = List<Pid>()
  for visit in visits {
    files = visit.reading.files else continue
    readable.push(visit.reading.status.pid)
    for held in files.descriptors {
      if held.target.kind is :socket { wanted.add(held.target.file.inode) }
    }
  }

  if wanted.is_empty() { return Map() }
  var rows = List<Row>(), done = Set<Network>()
  for pid in readable {
    rows.append(
      list_sockets(pid, cutoff, edit done, edit gaps).filter(row => wanted.has(row.inode))
    )
  }

  // The whole family may have left the network that it was started in.
  if Set.of(rows.map(row => row.inode)).size < wanted.size {
    own = list_sockets(Process.pid(), cutoff, edit done, edit gaps)
    rows.append(own.filter(row => wanted.has(row.inode)))
  }

  socket_tables.settle(rows)
}

// Reads those of a process's networks that aren't done yet.
fn list_sockets(
  pid: Pid,
  cutoff: Cutoff,
  edit done: Set<Network>,
  edit gaps: List<Gap>,
) -> List<Row> {
  claim if succeeds and (has_warning(old gaps) or Processes.status returned :unreadable(_)) {
    has_warning(gaps)
  }

  unchecked = read_networks_unchecked(pid, done)
  if unchecked.networks.is_empty() and unchecked.problems.is_empty() { return [] }
  tables = keep_or_warn(pid, cutoff, unchecked, edit gaps) else return []
  done.extend(tables.networks)
  warn(pid, tables.problems.map(why => "sockets' addresses couldn't be read: {why}"), edit gaps)
  tables.rows
}

// The rows of some networks' tables, and what went wrong with any others.
data Tables { networks: List<Network> = [], rows: List<Row> = [], problems: List<Text> = [] }

fn read_networks_unchecked(pid: Pid, done: Set<Network>) -> Tables {
  networks = match Processes.networks(pid) {
    :found(found) => found.filter(network => not done.has(network))
    :unreadable(why) => return Tables { problems: [why] }
    :timed_out | :canceled | :malformed => fail NoAnswer {}
  }

  var tables = Tables {}
  for network in networks {
    match take Processes.sockets(pid, network) {
      :found(listing) => {
        tables.networks.push(network)
        tables.problems.extend(listing.problems)
        tables.rows.append(listing.rows)
      }
      :left => {}
      :unreadable(why) => tables.problems.push(why)
      :timed_out | :canceled | :malformed => fail NoAnswer {}
    }
  }

  tables
}

fn warn(pid: Pid, problems: [Text], edit gaps: List<Gap>) {
  claim if has_warning(old gaps) or problems.size > 0 { has_warning(gaps) }

  for problem in Set.of(problems) { gaps.push(:unreadable(pid, problem)) }
}

fn check_all_unvisited(children: [Pid], parent: Reading, cutoff: Cutoff, edit gaps: List<Gap>) {
  claim if succeeds and (has_warning(old gaps) or Processes.status returned :unreadable(_)) {
    has_warning(gaps)
  }

  for child in children {
    if check_unvisited(child, parent, cutoff) is some(gap) { gaps.push_unique(gap) }
  }
}

// Takes a child that the second reading listed and the walk didn't visit, and the first reading of
// its parent. Returns none if the child has no place in the survey, because it's new or has ended.
fn check_unvisited(child: Pid, parent: Reading, cutoff: Cutoff) -> Gap? {
  match Processes.status(child) {
    // In the last tick before the cutoff, a fork may have begun but not yet be listed.
    :found(status) if status.started < cutoff.time - 1 and not status.has_ended =>
      :unreadable(child, "it was passed over, perhaps as it was being adopted (try again)")
    :gone if parent.children is some(earlier) and earlier.has(child) =>
      check_hidden(child, parent.status.pid, cutoff)
    :found(_) | :gone => none
    :unreadable(why) => :unreadable(child, why)
    :timed_out | :canceled | :malformed => fail NoAnswer {}
  }
}

// With the mount option hidepid, a process seems to be gone while its parent goes on listing it.
fn check_hidden(child: Pid, parent: Pid, cutoff: Cutoff) -> Gap? {
  match Processes.children(parent) {
    :found(children) => if not children.has(child) { return none }
    :unreadable(why) => {
      if presence(parent, cutoff) is :absent { return none }
      return :unreadable(parent, "its children couldn't be listed: {why}")
    }
    :timed_out | :canceled | :malformed => fail NoAnswer {}
  }

  match Processes.status(child) {
    :found(_) => none  // The ID has just been reused.
    :gone => :unreadable(child, "it's hidden in /proc")
    :unreadable(why) => :unreadable(child, why)
    :timed_out | :canceled | :malformed => fail NoAnswer {}
  }
}

// Keeps what both readings found, since something that came and went isn't a leak.
fn lasting_state(first: Reading, latest: Reading, sockets: Map<Int, Socket>) -> Member {
  Member {
    status: latest.status,
    signals: lasting_signals(first.signals, latest.signals),
    files: lasting_files(first.files, latest.files).map(files => with_addresses(files, sockets)),
  }
}

fn with_addresses(take files: Files, sockets: Map<Int, Socket>) -> Files {
  // Only a socket gets addresses, and they're those of its own inode.
  claim every held in result.descriptors {
    held.socket
      == if held.target.kind is :socket { sockets.get(held.target.file.inode) } else { none }
  }

  for edit held in files.descriptors {
    held.socket = if held.target.kind is :socket {
      sockets.get(held.target.file.inode)
    } else {
      none
    }
  }

  files
}

fn lasting_signals(first: SignalState?, latest: SignalState?) -> SignalState? {
  claim (result is none) == (first is none or latest is none)

  a = try first
  b = try latest
  SignalState {
    blocked: a.blocked & b.blocked,
    blocked_somewhere: a.blocked_somewhere & b.blocked_somewhere,
    ignored: a.ignored & b.ignored,
    pending: a.pending & b.pending,
  }
}

fn lasting_files(first: Files?, latest: Files?) -> Files? {
  claim (result is none) == (first is none or latest is none)
  claim if result is some(kept) and first is some(a) and latest is some(b) {
    kept.problems == a.problems + b.problems
  }

  a = try first
  b = try latest
  by_number = Map.of(b.descriptors, descriptor => (descriptor.number, descriptor))
  descriptors = a.descriptors.filter_map(before => {
    after = try by_number.get(before.number)
    if after.target != before.target { return none }
    Descriptor { ..before, closes_on_exec: after.closes_on_exec, latest: after.latest }
  })

  kept = Set.of(descriptors.map(held => held.number))
  Files {
    descriptors,
    folder: if a.folder?.file == b.folder?.file { a.folder } else { none },
    executable: if a.executable == b.executable { a.executable } else { none },
    passing_locks: locks_apart_from(kept, a) + locks_apart_from(kept, b),
    problems: a.problems + b.problems,
  }
}

fn locks_apart_from(numbers: Set<Int>, reading: Files) -> List<(FileId, Lock)> {
  reading.descriptors
    .filter(held => not numbers.has(held.number))
    .flat_map(held => held.latest.locks.map(lock => (held.target.file, lock)))
}

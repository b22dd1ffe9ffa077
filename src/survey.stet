// Takes a picture of a family of processes while they start, change and exit.
import unix
import ./family { Family, Member, MemberId }
import ./process { Descriptor, FileId, Files, Lock, Pid, SignalState, Socket, Status }
import ./signals { reserved_by_libc }
import ./socket_tables { Row }
import ./survey/gaps { Gap, has_warning, warn }
import ./survey/identity { Cutoff, keep_or_warn, pause, presence }
import ./survey/processes { Network, Processes }
import ./survey/readings { Reading, read_process }

pub data Survey { family: Family, gaps: List<Gap> }

// A process that has exited holds nothing, so it doesn't make a survey incomplete.
pub fn Survey.is_complete(self) -> Bool { @gaps.all(gap => gap is :exited(_)) }

pub fn Survey.has_failed_daemon(self) -> Bool { @gaps.any(gap => gap is :failed(_, _)) }

// It's long enough for a child that's between fork and exec to get past that.
const pause_between_readings = 50ms

// A busy shell blocks every signal for much of the time, but never for long.
const time_to_watch_signals = 500ms
const pause_between_mask_readings = 10ms

// A process that the walk reached. `via` is the position of the visit that led to it.
data Visit { reading: Reading, via: Size? }

// Visits the root, the orphans and their descendants, each after its ancestors.
fn walk(root: Pid, orphans: [Pid], cutoff: Cutoff, edit gaps: List<Gap>) -> List<Visit> {
  claim if succeeds and Processes.status returned :unreadable(_) { has_warning(gaps) }
  claim if succeeds {
    every read_process(_, _) returned outcome {
      if outcome is :found(seen) {
        any visit in result { visit.reading == seen }
      }
    }
  }

  var visits = List<Visit>(), reached = Set<Pid>(), queue = Deque<(Pid, Size?)>()
  queue.push_back((root, none))
  while queue.pop_front() is some((pid, via)) {
    // A process that's adopted during the walk can be listed under two parents.
    if reached.has(pid) { continue }
    reached.add(pid)

    var position: Size? = none
    match take read_process(pid, cutoff) {
      :found(seen) => {
        position = visits.size
        for child in seen.children else [] { queue.push_back((child, position)) }
        visits.push(Visit { reading: seen, via })
      }
      :absent => {}
      :exited(status) => gaps.push(:exited(status))
      :unreadable(why) => gaps.push(:unreadable(pid, why))
    }

    if pid == root {
      for orphan in orphans { queue.push_back((orphan, position)) }
    }
  }

  visits
}

// Inspects `root`, and `orphans`, which are known to descend from it, and all their descendants.
pub fn survey(root: Pid, orphans: [Pid], cutoff: Cutoff) -> Survey {
  // There's a warning if any process's status was refused, if a running process's children couldn't
  // be listed, or if a member's signals or files are missing.
  claim if succeeds and Processes.status returned :unreadable(_) { has_warning(result.gaps) }
  claim if succeeds {
    every read_process(_, _) returned outcome {
      if outcome is :found(seen) and seen.children is none { has_warning(result.gaps) }
    }
  }

  claim if succeeds {
    every member in result.family.members {
      if member.signals is none or member.files is none { has_warning(result.gaps) }
    }
  }

  // There's one too if just one of a member's descriptors, or its folder, couldn't be read.
  claim if succeeds {
    every member in result.family.members {
      if member.files is some(files) and files.problems.size > 0 { has_warning(result.gaps) }
    }
  }

  var gaps = List<Gap>(), family = Family.new()
  visits = walk(root, orphans, cutoff, edit gaps)
  visited = Set.of(visits.map(visit => visit.reading.status.pid))

  // A socket that both readings find was open in between, and so is in the tables now.
  sockets = find_sockets(visits, cutoff, edit gaps)
  pause(pause_between_readings)

  // For each visit, this has its member or, if it was lost, the nearest member above it.
  var nearest = List<MemberId?>()
  for at, visit in visits {
    invariant has_warning(gaps) or every read_process(_, _) returned outcome {
      if outcome is :found(seen) and seen.children is none {
        any left in visits[at..] { left.reading.children is none }
      }
    }

    first = visit.reading
    pid = first.status.pid
    parent = if visit.via is some(via) { nearest[via] } else { none }
    var member = parent
    match read_process(pid, cutoff) {
      :found(latest) => {
        is_orphan = match parent {
          some(id) => family.members[id].status.pid != latest.status.parent
          none => pid != root
        }

        state = lasting_state(first, latest, sockets)
        warn(pid, first.problems + latest.problems + (state.files?.problems else []), edit gaps)
        member = family.add(Member { ..state, parent, is_orphan })
        unvisited = (latest.children else []).filter(child => not visited.has(child))
        check_all_unvisited(unvisited, first, cutoff, edit gaps)
      }
      :absent | :exited(_) => {
        gaps.push(:exited(first.status))

        // It holds nothing now, but any children that it had may.
        if first.children is none { warn(pid, first.problems, edit gaps) }
      }
      :unreadable(why) => gaps.push(:unreadable(pid, why))
    }

    nearest.push(member)
  }

  watch_blocked_signals(edit family, cutoff, edit gaps)
  Survey { family, gaps }
}

// Keeps reading the masks of descendants that seem to block a signal, until they're all seen to let
// it in or the time is up.
fn watch_blocked_signals(edit family: Family, cutoff: Cutoff, edit gaps: List<Gap>) {
  claim if succeeds and (has_warning(old gaps) or Processes.status returned :unreadable(_)) {
    has_warning(gaps)
  }

  deadline = Clock.monotonic() + time_to_watch_signals
  var watched = List<MemberId>()
  for id, member in family.members {
    if (member.parent is not none or member.is_orphan) and blocks_any(member) { watched.push(id) }
  }

  while not watched.is_empty() {
    pause(pause_between_mask_readings)
    for id in replace(edit watched, []) {
      if Clock.monotonic() >= deadline { return }
      state = reread_signals(family.members[id].status.pid, cutoff, edit gaps) else continue
      family.keep_blocked(id, state.blocked)
      if blocks_any(family.members[id]) { watched.push(id) }
    }
  }
}

fn blocks_any(member: Member) -> Bool {
  member.signals is some(state) and (state.blocked & ~reserved_by_libc) != 0
}

// Returns none if the process has exited, or with a warning if it couldn't be read.
fn reread_signals(pid: Pid, cutoff: Cutoff, edit gaps: List<Gap>) -> SignalState? {
  claim after Processes.signals(read_pid) returned _ { presence(read_pid, cutoff) called }
  claim if succeeds and result is not none { last presence(pid, cutoff) returned :present(_) }
  claim if succeeds and (has_warning(old gaps) or Processes.status returned :unreadable(_)) {
    has_warning(gaps)
  }

  match try keep_or_warn(pid, cutoff, Processes.signals(pid), edit gaps) {
    :found(state) => return state
    :unreadable(why) => gaps.push(:unreadable(pid, "its signals couldn't be read: {why}"))
    :timed_out | :canceled | :malformed => fail NoAnswer {}
  }

  none
}

// Looks up the family's sockets, by their inodes. A socket is only listed in the network where it
// was made, which its holder may have left. So this reads every member's, and each only once.
fn find_sockets(visits: [Visit], cutoff: Cutoff, edit gaps: List<Gap>) -> Map<Int, Socket> {
  claim if succeeds and (has_warning(old gaps) or Processes.status returned :unreadable(_)) {
    has_warning(gaps)
  }

  var wanted = Set<Int>(), readable = List<Pid>()
  for visit in visits {
    files = visit.reading.files else continue
    readable.push(visit.reading.status.pid)
    for held in files.descriptors {
      if held.target.kind is :socket { wanted.add(held.target.file.inode) }
    }
  }

  if wanted.is_empty() { return Map() }
  var rows = List<Row>(), done = Set<Network>()
  for pid in readable {
    rows.append(
      list_sockets(pid, cutoff, edit done, edit gaps).filter(row => wanted.has(row.inode))
    )
  }

  // The whole family may have left the network that it was started in.
  if Set.of(rows.map(row => row.inode)).size < wanted.size {
    own = list_sockets(Process.pid(), cutoff, edit done, edit gaps)
    rows.append(own.filter(row => wanted.has(row.inode)))
  }

  socket_tables.settle(rows)
}

// Reads those of a process's networks that aren't done yet.
fn list_sockets(
  pid: Pid,
  cutoff: Cutoff,
  edit done: Set<Network>,
  edit gaps: List<Gap>,
) -> List<Row> {
  claim if succeeds and (has_warning(old gaps) or Processes.status returned :unreadable(_)) {
    has_warning(gaps)
  }

  unchecked = read_networks_unchecked(pid, done)
  if unchecked.networks.is_empty() and unchecked.problems.is_empty() { return [] }
  tables = keep_or_warn(pid, cutoff, unchecked, edit gaps) else return []
  done.extend(tables.networks)
  warn(pid, tables.problems.map(why => "sockets' addresses couldn't be read: {why}"), edit gaps)
  tables.rows
}

// The rows of some networks' tables, and what went wrong with any others.
data Tables { networks: List<Network> = [], rows: List<Row> = [], problems: List<Text> = [] }

fn read_networks_unchecked(pid: Pid, done: Set<Network>) -> Tables {
  networks = match Processes.networks(pid) {
    :found(found) => found.filter(network => not done.has(network))
    :unreadable(why) => return Tables { problems: [why] }
    :timed_out | :canceled | :malformed => fail NoAnswer {}
  }

  var tables = Tables {}
  for network in networks {
    match take Processes.sockets(pid, network) {
      :found(listing) => {
        tables.networks.push(network)
        tables.problems.extend(listing.problems)
        tables.rows.append(listing.rows)
      }
      :left => {}
      :unreadable(why) => tables.problems.push(why)
      :timed_out | :canceled | :malformed => fail NoAnswer {}
    }
  }

  tables
}

fn check_all_unvisited(children: [Pid], parent: Reading, cutoff: Cutoff, edit gaps: List<Gap>) {
  claim if succeeds and (has_warning(old gaps) or Processes.status returned :unreadable(_)) {
    has_warning(gaps)
  }

  for child in children {
    if check_unvisited(child, parent, cutoff) is some(gap) { gaps.push_unique(gap) }
  }
}

// Takes a child that the second reading listed and the walk didn't visit, and the first reading of
// its parent. Returns none if the child has no place in the survey, because it's new or has ended.
fn check_unvisited(child: Pid, parent: Reading, cutoff: Cutoff) -> Gap? {
  match Processes.status(child) {
    // In the last tick before the cutoff, a fork may have begun but not yet be listed.
    :found(status) if status.started < cutoff.time - 1 and not status.has_ended =>
      :unreadable(child, "it was passed over, perhaps as it was being adopted (try again)")
    :gone if parent.children is some(earlier) and earlier.has(child) =>
      check_hidden(child, parent.status.pid, cutoff)
    :found(_) | :gone => none
    :unreadable(why) => :unreadable(child, why)
    :timed_out | :canceled | :malformed => fail NoAnswer {}
  }
}

// With the mount option hidepid, a process seems to be gone while its parent goes on listing it.
fn check_hidden(child: Pid, parent: Pid, cutoff: Cutoff) -> Gap? {
  match Processes.children(parent) {
    :found(children) => if not children.has(child) { return none }
    :unreadable(why) => {
      if presence(parent, cutoff) is :absent { return none }
      return :unreadable(parent, "its children couldn't be listed: {why}")
    }
    :timed_out | :canceled | :malformed => fail NoAnswer {}
  }

  match Processes.status(child) {
    :found(_) => none  // The ID has just been reused.
    :gone => :unreadable(child, "it's hidden in /proc")
    :unreadable(why) => :unreadable(child, why)
    :timed_out | :canceled | :malformed => fail NoAnswer {}
  }
}

// Keeps what both readings found, since something that came and went isn't a leak.
fn lasting_state(first: Reading, latest: Reading, sockets: Map<Int, Socket>) -> Member {
  Member {
    status: latest.status,
    signals: lasting_signals(first.signals, latest.signals),
    files: lasting_files(first.files, latest.files).map(files => with_addresses(files, sockets)),
  }
}

fn with_addresses(take files: Files, sockets: Map<Int, Socket>) -> Files {
  // Only a socket gets addresses, and they're those of its own inode.
  claim every held in result.descriptors {
    held.socket
      == if held.target.kind is :socket { sockets.get(held.target.file.inode) } else { none }
  }

  for edit held in files.descriptors {
    held.socket = if held.target.kind is :socket {
      sockets.get(held.target.file.inode)
    } else {
      none
    }
  }

  files
}

fn lasting_signals(first: SignalState?, latest: SignalState?) -> SignalState? {
  claim (result is none) == (first is none or latest is none)

  a = try first
  b = try latest
  SignalState {
    blocked: a.blocked & b.blocked,
    blocked_somewhere: a.blocked_somewhere & b.blocked_somewhere,
    ignored: a.ignored & b.ignored,
    pending: a.pending & b.pending,
  }
}

fn lasting_files(first: Files?, latest: Files?) -> Files? {
  claim (result is none) == (first is none or latest is none)
  claim if result is some(kept) and first is some(a) and latest is some(b) {
    kept.problems == a.problems + b.problems
  }

  a = try first
  b = try latest
  by_number = Map.of(b.descriptors, descriptor => (descriptor.number, descriptor))
  descriptors = a.descriptors.filter_map(before => {
    after = try by_number.get(before.number)
    if after.target != before.target { return none }
    Descriptor { ..before, closes_on_exec: after.closes_on_exec, latest: after.latest }
  })

  kept = Set.of(descriptors.map(held => held.number))
  Files {
    descriptors,
    folder: if a.folder?.file == b.folder?.file { a.folder } else { none },
    executable: if a.executable == b.executable { a.executable } else { none },
    passing_locks: locks_apart_from(kept, a) + locks_apart_from(kept, b),
    problems: a.problems + b.problems,
  }
}

fn locks_apart_from(numbers: Set<Int>, reading: Files) -> List<(FileId, Lock)> {
  reading.descriptors
    .filter(held => not numbers.has(held.number))
    .flat_map(held => held.latest.locks.map(lock => (held.target.file, lock)))
}

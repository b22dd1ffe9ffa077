// Traces blocked and ignored signals up the family tree. Both survive fork and exec.
import ./evidence { Clue, Evidence }
import ./family { Family, Member, MemberId }
import ./findings { Carrier, Finding, times_listed }
import ./parent_trails
import ./process { Descriptor }
import ./signals { Signal, SignalSet, Treatment }

// Returns one finding for each signal and trail.
pub fn trace(family: Family) -> List<Finding> {
  claim every finding in result { finding.lists_no_descriptor() }
  claim every who: Int, number: Int { times_listed(result, who, number) == 0 }

  var found = List<Finding>()
  for treatment in Treatment.all {
    for signal in signals.list(~signals.reserved_by_libc) {
      trails = parent_trails.trace(
        family,
        member => if has_setting(member, treatment, signal, :in_some_thread) {
          signal
        } else {
          none
        },
        (id, matches_parent) => weigh(family, id, treatment, signal, matches_parent),
      )

      for carriers in take trails {
        found.push(Finding { item: :signals(treatment, signals.only(signal)), carriers })
      }
    }
  }

  found
}

// Merges the findings for signals that came down the same trail, as those of one mask do.
pub fn merge(found: [Finding]) -> List<Finding> {
  claim every who: Int, number: Int {
    times_listed(result, who, number) <= times_listed(found, who, number)
  }

  var merged = List<Finding>(), sets = Map<(Treatment, List<Carrier>), SignalSet>()
  for at, finding in found {
    invariant every who: Int, number: Int {
      times_listed(merged, who, number) + sets.keys()
          .sum(key => key.1.count(carrier => carrier.member == who and carrier.number == number))
        <= times_listed(found[..at], who, number)
    }

    if finding.item is :signals(treatment, set) {
      sets.get_or_insert((treatment, finding.carriers), 0) |= set
    } else {
      merged.push(finding)
    }
  }

  merged
    + sets.map(((treatment, carriers), set) => Finding { item: :signals(treatment, set), carriers })
}

// Each thread has its own mask, and can change it, so a process can block a signal in three senses.
type Blocking =
  | in_some_thread  // It can pass that on, since a child gets the mask of the thread that forks it.
  | in_every_thread  // Any of them would pass it on, even if a later reading let the signal in.
  | throughout  // No reading found a thread that accepts the signal, so it can't get through.

// Returns true if the member ignores the signal, or blocks it in this sense, as `treatment` says.
fn has_setting(member: Member, treatment: Treatment, signal: Signal, sense: Blocking) -> Bool {
  state = member.signals else return false
  set = match (treatment, sense) {
    (:ignored, _) => state.ignored
    (:blocked, :in_some_thread) => state.blocked_somewhere
    (:blocked, :in_every_thread) => state.blocked | state.blocked_briefly
    (:blocked, :throughout) => state.blocked
  }

  signals.has(set, signal)
}

// A process can always have set this for itself, so the evidence is never strong.
fn weigh(
  family: Family,
  id: MemberId,
  treatment: Treatment,
  signal: Signal,
  matches_parent: Bool,
) -> Evidence? {
  // A child that shares a setting with its parent is reported if that's keeping a signal waiting.
  claim if matches_parent
      and family.members[id].signals is some(state)
      and signals.has(if treatment is :blocked { state.blocked } else { state.ignored }, signal)
      and signals.has(state.pending, signal) {
    result is not none
  }

  // So is any descendant that's keeping SIGHUP, SIGINT, SIGQUIT, SIGUSR1, SIGUSR2 or SIGTERM
  // waiting, whatever its parent seems to block.
  claim if treatment is :blocked
      and signal is 1 | 2 | 3 | 10 | 12 | 15
      and (family.members[id].parent is not none or family.members[id].is_orphan)
      and family.members[id].signals is some(state)
      and signals.has(state.blocked, signal)
      and signals.has(state.pending, signal) {
    result is some(found) and (matches_parent or found.confidence is :thin)
  }

  member = family.members[id]
  if not has_setting(member, treatment, signal, :throughout) { return none }
  readers = if treatment is :blocked { signalfds_for(member, signal) } else { List<Descriptor>() }
  if readers.any(held => is_own(family, member, held)) { return none }
  if not matches_parent { return weigh_alone(member, treatment, signal) }

  parent = family.members[member.parent else panic("it matches its parent")]
  var doubts = List<Clue>()
  if member.is_orphan { doubts.push(:indirect) }
  if not has_setting(parent, treatment, signal, :in_every_thread) {
    doubts.push(:only_some_threads)
  }

  if is_commonly_set(treatment, signal) { doubts.push(:commonly_set) }
  if not readers.is_empty() and not member.status.has_execed { doubts.push(:may_read_signalfd) }
  var clues: List<Clue> = [:same_setting]
  clues.extend(doubts)
  Evidence { confidence: if doubts.is_empty() { :likely } else { :thin }, clues }
}

// A parent often blocks signals just while it forks, or waits for them in sigwait. That's a guess,
// so it's only made for the signal that matters most, and for one that was sent and can't get in.
fn weigh_alone(member: Member, treatment: Treatment, signal: Signal) -> Evidence? {
  if member.parent is none and not member.is_orphan { return none }
  if signal == signals.term {
    return Evidence { confidence: :thin, clues: [:may_be_from_fork] }
  }

  is_kept_waiting = treatment is :blocked and is_waiting(member, signal)
  if not is_kept_waiting or not signals.has(signals.controls, signal) { return none }
  Evidence { confidence: :thin, clues: [:kept_waiting] }
}

fn is_waiting(member: Member, signal: Signal) -> Bool {
  signals.has(member.signals?.pending else 0, signal)
}

// Many runtimes ignore SIGPIPE and SIGXFSZ as they start, and shells block SIGCHLD as they wait.
fn is_commonly_set(treatment: Treatment, signal: Signal) -> Bool {
  match treatment {
    :blocked => signal == signals.chld
    :ignored => signal == signals.pipe or signal == signals.xfsz
  }
}

// A process has to block a signal to read it from a signalfd. Returns those that it may be reading
// this one from, which it isn't if the signal stays waiting.
fn signalfds_for(member: Member, signal: Signal) -> List<Descriptor> {
  claim if member.signals is some(state) and signals.has(state.pending, signal) { result.size == 0 }

  if is_waiting(member, signal) { return [] }
  files = member.files else return []
  files.descriptors.filter(held => held.target.kind is :signalfd(set) and signals.has(set, signal))
}

// A process that was handed a signalfd along with the mask may know nothing about either.
fn is_own(family: Family, member: Member, held: Descriptor) -> Bool {
  if held.closes_on_exec and member.status.has_execed { return true }
  parent = member.parent else return true
  parents_files = family.members[parent].files else return true
  not parents_files.descriptors.any(
    other => other.number == held.number and other.target == held.target
  )
}

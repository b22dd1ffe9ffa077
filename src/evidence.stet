// Weighs whether one process's descriptor is a copy of another's, or was opened separately.
import ./process { Descriptor, Kind, Lock, OpenState }

pub type Confidence = thin | likely | strong

pub fn Confidence.weaker(self, other: Confidence) -> Confidence {
  if Int(other) < Int(self) { other } else { self }
}

pub fn Confidence.stronger(self, other: Confidence) -> Confidence {
  if Int(other) > Int(self) { other } else { self }
}

pub fn strongest(confidences: [Confidence]) -> Confidence? {
  confidences.max_by(level => Int(level))
}

pub table Clue        | text: Str {
  same_object         | "the very same kernel object"
  same_exclusive_lock | "the same exclusive lock"
  same_inode          | "same inode and flags"
  same_kind           | "same kind of kernel object and flags"
  same_number         | "same descriptor number"
  same_offset         | "same offset"
  same_shared_lock    | "a shared lock with the same taker"
  same_shared_range   | "a shared lock on the same range"
  no_offset           | "no telling offset"
  ordinary_offset     | "an offset that separate opens often share"
  moving_offset       | "the offset kept moving"
  close_on_exec       | "but it's close-on-exec, so it may have been opened anew"
  indirect            | "but the parent wasn't seen with it"
  lock_taken_above    | "the lock was taken under an ancestor's process ID"
  left_by_failure     | "the daemon failed, and this orphan wasn't seen to take the lock"
  lone_listener       | "nobody else was seen with this listener, but it isn't close-on-exec"
  same_setting        | "set in its ancestor too"
  same_folder         | "same inode"
  only_some_threads   | "but only some of the parent's threads block it"
  commonly_set        | "but many programs set this for themselves"
  may_read_signalfd   | "but it may be reading the signalfd that it inherited too"
  may_be_from_fork    | "the parent may have set it just while it forked"
  kept_waiting        | "the signal stays waiting, and a parent in sigwait doesn't show what it blocks"
}

pub data Evidence { confidence: Confidence, clues: List<Clue> }

// What's known about the process that may have inherited a descriptor.
pub data Heir {
  has_execed: Bool,
  is_child: Bool,  // The other descriptor is its own parent's.
}

// Returns the evidence that `held` is a copy of `source`, or none if there's no reason to think so.
pub fn weigh(source: Descriptor, held: Descriptor, heir: Heir) -> Evidence? {
  // Only descriptors with the same inode match.
  claim if result is not none { source.target.file == held.target.file }

  // Having the same file open isn't enough.
  claim if result is not none and held.target.kind is :file {
    source.number == held.number
      or (source.latest.offset == held.latest.offset and held.latest.offset != 0)
      or any lock in held.latest.locks { source.latest.locks.has(lock) }
  }

  // An unlocked, idle file that's open to append, or has been read to its end, only matches by its
  // number, and thinly.
  claim if result is some(found)
      and held.target.kind is :file | :folder
      and held.latest.locks.is_empty()
      and held.first == held.latest
      and ((held.latest.flags & 0o2000) != 0
        or (held.latest.flags % 4 != 1 and held.latest.offset >= held.file_size)) {
    source.number == held.number and found.confidence is :thin
  }

  // Two unlocked files that stay at different offsets can only have been opened separately.
  claim if held.target.kind is :file
      and held.latest.locks.is_empty()
      and source.first == source.latest
      and held.first == held.latest
      and source.latest.offset != held.latest.offset {
    result is none
  }

  // Two objects aren't copies if one watches something all along, and the other is never seen to.
  claim if held.latest.locks.is_empty()
      and held.target.kind is :anonymous(_)
      and (only_first_has_a_detail(source, held) or only_first_has_a_detail(held, source)) {
    result is none
  }

  // An inode that all objects of a kind share is never given as a reason.
  claim if result is some(found) and held.target.kind is :anonymous(_) | :signalfd(_) {
    not found.clues.has(:same_inode)
  }

  // What a child simply inherited is never missed.
  claim if held == source and heir.is_child and not held.closes_on_exec { result is not none }

  // A copy that keeps a range locked is found under any number, unless it's close-on-exec.
  claim if source.target == held.target
      and source.first == held.first
      and source.latest == held.latest
      and not held.closes_on_exec
      and any lock in held.latest.locks {
        lock.scope is :range(_, _) and held.first.locks.has(lock)
      } {
    result is not none
  }

  // A copy whose lock has a known taker is found, wherever either was seen to be in the file.
  claim if source.target == held.target
      and source.latest.flags == held.latest.flags
      and source.latest.details == held.latest.details
      and source.flock() is some(lock)
      and lock.taker is not none
      and held.flock() == lock {
    result is not none
  }

  // A copy of something that can't be opened twice is strong evidence, in whatever state it's seen.
  claim if source.target == held.target
      and held.target.kind is :socket | :eventfd(_) | :terminal_master(_) {
    result is some(found) and found.confidence is :strong
  }

  if source.target != held.target or have_different_flags(source, held) { return none }
  if conclusive_clue(source, held) is some(clue) {
    return Evidence { confidence: :strong, clues: [clue] }
  }

  if have_different_locks(source, held) or have_different_offsets(source, held) { return none }
  grounds = Grounds {
    same_number: source.number == held.number,
    offsets: compare_offsets(source, held),
    same_taker: have_same_taker(source, held),
    same_range: not held.closes_on_exec and have_same_shared_range(source, held),
    close_on_exec: heir.has_execed and held.closes_on_exec,
    indirect: not heir.is_child,
  }

  confidence = try grounds.confidence()
  if have_different_details(source, held) { return none }  // It's the slowest test, so it's last.
  Evidence { confidence, clues: grounds.clues(held.target.kind) }
}

// Returns how sure it would be that a distant relative had a copy of this descriptor, if the two
// read just the same. It goes by this one of the descriptor's locks, and ignores any others.
pub fn weigh_twin(held: Descriptor, lock: Lock?, has_execed: Bool) -> Confidence? {
  // It agrees with `weigh` about a descriptor that has no other lock.
  claim if held.first.locks == held.latest.locks
      and held.latest.locks.size <= 1
      and held.latest.locks.first() == lock {
    result == weigh(held, held, Heir { has_execed, is_child: false })?.confidence
  }

  if cannot_be_opened_twice(held.target.kind) or lock?.is_exclusive == true { return :strong }
  Grounds {
    same_number: true,
    offsets: compare_offsets(held, held),
    same_taker: lock is some(taken) and taken.has_known_taker(),
    same_range: not held.closes_on_exec and lock is some(range) and range.is_shared_range(),
    close_on_exec: has_execed and held.closes_on_exec,
    indirect: true,
  }.confidence()
}

// What there is to go on, if nothing is conclusive and nothing clears the descriptor.
data Grounds {
  // Each of these could be a coincidence, as when two programs both get descriptor 3.
  same_number: Bool,
  offsets: OffsetMatch,
  same_taker: Bool,  // Both hold a shared flock that one process is known to have taken.
  same_range: Bool,  // Both hold a shared lock on one range, and the heir's isn't close-on-exec.
  // An exec would have closed a close-on-exec descriptor. That's only a doubt, since some runtimes
  // set the flag on all that they inherit.
  close_on_exec: Bool,
  indirect: Bool,  // The parent wasn't seen with it.
}

// This is README.md's scale. Each point of support is a step up, and each doubt is a step down.
fn Grounds.confidence(self) -> Confidence? {
  support = Int(@same_number) + Int(@offsets is :telling) + Int(@same_taker)
  doubts = Int(@close_on_exec) + Int(@indirect)
  steps = support - doubts
  if steps >= 2 { :likely } else if steps == 1 or @are_at_least_thin() { :thin } else { none }
}

// These are the scale's only exceptions. None of them makes evidence better than thin.
fn Grounds.are_at_least_thin(self) -> Bool {
  // Only one process took a flock, so no doubt explains how two come to hold it.
  if @same_taker { return true }

  // Each could have locked the range for itself, so it isn't counted as support.
  if @same_range { return true }

  // An ordinary offset makes up for being indirect, so that a log which the daemon has closed is
  // still found.
  @same_number and @offsets is :ordinary and not @close_on_exec
}

// Lists the grounds in the order that the report gives them.
fn Grounds.clues(self, kind: Kind) -> List<Clue> {
  var clues: List<Clue> = [
    if kind is :anonymous(_) | :signalfd(_) { :same_kind } else { :same_inode },
  ]
  if @same_number { clues.push(:same_number) }
  if @offsets is :telling { clues.push(:same_offset) }
  if @same_taker { clues.push(:same_shared_lock) }
  if @same_range { clues.push(:same_shared_range) }
  if @offsets is :ordinary { clues.push(:ordinary_offset) }
  if @offsets is :meaningless { clues.push(:no_offset) }
  if @offsets is :moving { clues.push(:moving_offset) }
  if @close_on_exec { clues.push(:close_on_exec) }
  if @indirect { clues.push(:indirect) }
  clues
}

spec fn only_first_has_a_detail(a: Descriptor, b: Descriptor) -> Bool {
  any detail in a.first.details {
    a.latest.details.has(detail)
      and not b.first.details.has(detail)
      and not b.latest.details.has(detail)
  }
}

pub proof fn names_carry_no_weight(
  source: Descriptor,
  held: Descriptor,
  heir: Heir,
  a: Text?,
  b: Text?,
) {
  claim weigh(Descriptor { ..source, path: a }, Descriptor { ..held, path: b }, heir)
    == weigh(source, held, heir)
}

// Returns true if a copy of this descriptor would stand out, whatever its number.
pub fn is_recognizable(held: Descriptor) -> Bool {
  conclusive_clue(held, held) is not none
    or compare_offsets(held, held) is :telling
    or held.has_known_taker()
    or have_same_shared_range(held, held)
}

const switchable_flags = 0o4000 | 0o20000  // O_NONBLOCK and O_ASYNC

// Returns the flags that could tell this descriptor from another on the same target. A socket or
// the like can't be opened twice, and a pipe has two ends, however they're switched.
pub fn telling_flags(held: Descriptor, reading: OpenState) -> Int {
  match held.target.kind {
    :socket | :eventfd(_) | :terminal_master(_) => 0
    :pipe => reading.flags & ~switchable_flags
    else => reading.flags
  }
}

// Returns a clue that two separate opens of the same target couldn't produce.
fn conclusive_clue(a: Descriptor, b: Descriptor) -> Clue? {
  if cannot_be_opened_twice(a.target.kind) { return :same_object }
  both_hold = a.latest.locks.any(lock => {
    lock.is_exclusive and b.holds_throughout(lock) and a.holds_throughout(lock)
  })

  if both_hold { :same_exclusive_lock } else { none }
}

// A pipe counts, since it can only be opened again through a descriptor that's already open on it.
fn cannot_be_opened_twice(kind: Kind) -> Bool {
  match kind {
    :pipe | :socket | :eventfd(_) | :terminal_master(_) => true
    :file | :folder | :device | :named_pipe | :signalfd(_) | :anonymous(_) | :other(_) => false
  }
}

// Copies share their flags, lock and offset. But those can change between one reading and the next,
// so two descriptors only differ if no reading of one agrees with the other.
fn have_different_flags(a: Descriptor, b: Descriptor) -> Bool {
  (a_first, a_latest) = (telling_flags(a, a.first), telling_flags(a, a.latest))
  (b_first, b_latest) = (telling_flags(b, b.first), telling_flags(b, b.latest))
  a_first != b_first and a_first != b_latest and a_latest != b_first and a_latest != b_latest
}

fn have_different_locks(a: Descriptor, b: Descriptor) -> Bool {
  (a.flock() is some(ours) and b.flock() is some(theirs) and ours != theirs)
    or lacks_lasting_locks(a, of: b)
    or lacks_lasting_locks(b, of: a)
}

// Having one in common is enough, since the others may have come and gone unnoticed.
fn lacks_lasting_locks(descriptor: Descriptor, of: Descriptor) -> Bool {
  of.strongest_lock() is not none and not of.latest.locks.any(lock => {
    (descriptor.first.locks.has(lock) or descriptor.latest.locks.has(lock))
      and of.holds_throughout(lock)
  })
}

// A process that seeks back and forth can make copies seem to rest at different offsets. So those
// don't count against a lock that one process is known to have taken.
fn have_different_offsets(a: Descriptor, b: Descriptor) -> Bool {
  (rests_apart(a, from: b) or rests_apart(b, from: a)) and not have_same_taker(a, b)
}

fn rests_apart(descriptor: Descriptor, from: Descriptor) -> Bool {
  is_at_rest(descriptor) and not passes(from, descriptor.first.offset)
}

// Details can clear a descriptor, but they're no support: workers that each make an epoll instance
// often watch the same socket with it.
fn have_different_details(a: Descriptor, b: Descriptor) -> Bool {
  lacks_lasting_detail(a, of: b) or lacks_lasting_detail(b, of: a)
}

fn lacks_lasting_detail(descriptor: Descriptor, of: Descriptor) -> Bool {
  if of.first.details.is_empty() { return false }
  seen = Set.of(descriptor.first.details + descriptor.latest.details)
  lasting = Set.of(of.latest.details)
  of.first.details.any(detail => lasting.has(detail) and not seen.has(detail))
}

pub fn is_at_rest(descriptor: Descriptor) -> Bool {
  descriptor.first.offset == descriptor.latest.offset
}

fn rest_together(a: Descriptor, b: Descriptor) -> Bool {
  is_at_rest(a) and is_at_rest(b) and a.first.offset == b.first.offset
}

fn passes(descriptor: Descriptor, offset: Int) -> Bool {
  from = descriptor.first.offset
  to = descriptor.latest.offset
  min(from, to) <= offset <= max(from, to)
}

// How much it says if two descriptors are at the same offset.
type OffsetMatch = moving | meaningless | ordinary | telling

// Every open starts at 0 and most readers stop at the end, so agreeing on those says nothing. A
// writer may have got to the end by itself, and an appender starts wherever the end then was.
fn compare_offsets(a: Descriptor, b: Descriptor) -> OffsetMatch {
  if not rest_together(a, b) { return :moving }
  offset = b.first.offset
  if offset == 0 { return :meaningless }
  if b.is_readable() and offset >= b.file_size {
    return if b.is_writable() { :ordinary } else { :meaningless }
  }

  if b.is_appending() { :ordinary } else { :telling }
}

fn have_same_taker(a: Descriptor, b: Descriptor) -> Bool {
  a.flock() is some(lock) and lock.has_known_taker() and b.flock() == lock
}

fn have_same_shared_range(a: Descriptor, b: Descriptor) -> Bool {
  b.latest.locks.any(
    lock => lock.is_shared_range() and b.holds_throughout(lock) and a.holds_throughout(lock)
  )
}

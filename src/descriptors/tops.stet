// Judges the tops of trails: the carriers that no ancestor was seen to share a descriptor with.
import ../evidence { Evidence, Heir }
import ../family { Family, Member, MemberId }
import ../findings { Carrier, Finding }
import ../process { Descriptor, Target }
import ./following
import ./index { Index }

pub data Judge {
  family: read Family,
  traced: read Index,
  after_failure: Bool,  // The family is what's left of a launched daemon that failed.
}

// A top still seems to be an heir if it shares the open file with another top, if a failed daemon
// left it alone with a lock, if it's alone with a listener that could have come through exec, or if
// an ancestor took its lock.
pub fn Judge.judge_tops(self, edit trail: Finding) {
  claim every who: Int, number: Int {
    trail.times_listing(who, number) == (old trail).times_listing(who, number)
  }

  :descriptor(first) = trail.item else panic("these are trails of descriptors")
  sources = Set.of(trail.carriers.filter_map(carrier => carrier.source))
  tops = trail.carriers.filter(carrier => carrier.source is none)
  for edit carrier in trail.carriers {
    if carrier.source is not none { continue }
    id = carrier.member
    held = @descriptor_of(carrier, first.target)
    is_alone = not sources.has(id)  // Other tops are weighed before this counts.
    carrier.evidence = if @weigh_other_tops(tops, id, held) is some(found) {
      found
    } else if is_alone and @is_stranded(id, held) {
      Evidence { confidence: :thin, clues: [:left_by_failure] }
    } else if is_alone and @is_left_listener(id, held) {
      Evidence { confidence: :thin, clues: [:lone_listener] }
    } else {
      @weigh_lock_taker(id, held)
    }

    if carrier.evidence is not none {
      carrier.role = following.role_of_copy(@family.members[id], held)
    }
  }
}

fn Judge.descriptor_of(self, carrier: Carrier, target: Target) -> read Descriptor {
  from self, target

  number = carrier.number else panic("a descriptor's carrier has a number")
  @traced.at(carrier.member, target, number).descriptor
}

fn Judge.weigh_other_tops(self, tops: [Carrier], id: MemberId, held: Descriptor) -> Evidence? {
  relative = Heir { has_execed: @family.members[id].status.has_execed, is_child: false }
  for other in tops {
    if other.member == id { continue }
    if evidence.weigh(@descriptor_of(other, held.target), held, relative) is some(found) {
      return found
    }
  }

  none
}

// An orphan with no ancestor left is taken to be the daemon itself, unless that has failed.
fn Judge.is_left_by_failure(self, holder: Member) -> Bool {
  @after_failure and holder.is_orphan and holder.parent is none
}

// Returns true for a lock that a failed daemon left with an orphan, which wasn't seen to take it.
pub fn Judge.is_stranded(self, id: MemberId, held: Descriptor) -> Bool {
  holder = @family.members[id]
  @is_left_by_failure(holder)
    and held.strongest_lock() is not none
    and held.flock()?.taker != holder.status.pid
}

// Most programs make their own sockets close-on-exec.
fn Judge.is_left_listener(self, id: MemberId, held: Descriptor) -> Bool {
  holder = @family.members[id]
  rest_of_chain: List<MemberId> = if holder.parent is some(parent) { [parent] } else { [] }
  held.is_listener()
    and holder.seems_to_have_execed(@family.executables(rest_of_chain))
    and not held.closes_on_exec
    and (holder.parent is not none or @is_left_by_failure(holder))
}

// The kernel only records the taker's ID, which may since have been reused, so this is thin.
fn Judge.weigh_lock_taker(self, id: MemberId, held: Descriptor) -> Evidence? {
  taker = try held.flock()?.taker
  if not @family.ancestors(id).any(above => @family.members[above].status.pid == taker) {
    return none
  }

  Evidence { confidence: :thin, clues: [:lock_taken_above] }
}

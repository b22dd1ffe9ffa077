// Relatives can have copies of a descriptor that their ancestor has since closed. This puts such
// copies on one trail, so that they can be weighed against each other afterward.
//
// Most are found by a fingerprint. But a shared range is evidence under any number, and even if the
// relative's copy is close-on-exec, so no one key can stand for it. Its holders are weighed in
// turn.
import ../evidence { Heir }
import ../family { MemberId }
import ../process { Descriptor, Lock, Target }
import ./index { Index }
import ./keys { Fingerprint }

// The descriptors so far that no ancestor of their holders was seen with.
pub type Relatives {
  trails: Map<Fingerprint, Size> = Map(),
  range_holders: Map<(Target, Lock), List<RangeHolder>> = Map(),
}

data RangeHolder { member: MemberId, number: Int, closes_on_exec: Bool }

// A descriptor that no ancestor was seen with, and what's known of the process that holds it.
pub data Top { member: MemberId, ancestors: [MemberId], has_execed: Bool, held: read Descriptor }

pub fn Relatives.new() -> Relatives { Relatives {} }

// Files the descriptor, and returns the trail of a relative that seems to share it, or else
// `new_trail`.
pub fn Relatives.join(edit self, traced: Index, top: Top, new_trail: Size) -> Size {
  held = top.held
  fingerprints = keys.fingerprints(held, top.has_execed)
  trail = fingerprints.filter_map(key => @trails.get(key)).first()
    else @find_by_range(traced, top)
    else new_trail

  for key in fingerprints { _ = @trails.get_or_insert(key, trail) }
  for lock in shared_ranges(held) {
    @range_holders.get_or_insert((held.target, lock), []).push(RangeHolder {
      member: top.member,
      number: held.number,
      closes_on_exec: held.closes_on_exec,
    })
  }

  trail
}

// Finds the trail of a relative that has a range in common with this descriptor, if that's evidence
// against either. An ancestor has been weighed already, and can't be its descendant's heir.
fn Relatives.find_by_range(self, traced: Index, top: Top) -> Size? {
  held = top.held
  relative = Heir { has_execed: true, is_child: false }
  var weighed = Set<RangeHolder>()
  for lock in shared_ranges(held) {
    others = @range_holders.get((held.target, lock)) else continue
    for other in others {
      if (other.closes_on_exec and held.closes_on_exec) or not weighed.add(other) { continue }
      theirs = traced.at(other.member, held.target, other.number)
      found = if held.closes_on_exec {
        evidence.weigh(held, theirs.descriptor, relative)
      } else {
        evidence.weigh(theirs.descriptor, held, relative)
      }

      if found is not none and not top.ancestors.has(other.member) { return theirs.trail }
    }
  }

  none
}

fn shared_ranges(held: Descriptor) -> List<Lock> {
  held.lasting_locks().filter(lock => lock.is_shared_range())
}

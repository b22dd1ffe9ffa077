// The descriptors that have been followed so far, without any locks that don't count.
import ../family { MemberId }
import ../process { Descriptor, Target }

// A descriptor, and the position of the trail that it's on.
pub data Traced { descriptor: Descriptor, trail: Size }

pub type Index { by_holder: Map<(MemberId, Target), Map<Int, Traced>> = Map() }

pub fn Index.new() -> Index { Index {} }

pub fn Index.add(edit self, member: MemberId, held: Descriptor, trail: Size) {
  @by_holder.get_or_insert((member, held.target), Map())
    .put(held.number, Traced { descriptor: held, trail })
}

// Returns the member's descriptors that are open on this target, by their numbers.
pub fn Index.open_on(self, member: MemberId, target: Target) -> read Map<Int, Traced>? {
  @by_holder.get((member, target))
}

// Takes a descriptor that has been added.
pub fn Index.at(self, member: MemberId, target: Target, number: Int) -> read Traced {
  @by_holder[(member, target)][number]
}

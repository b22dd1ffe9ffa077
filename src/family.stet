// The family tree, as a list in which ancestors come before their descendants.
import ./process { Files, SignalState, Status }

// A position in a Family's list of members.
pub type MemberId = Size

pub data Member {
  status: Status,
  parent: MemberId? = none,      // The nearest ancestor that was inspected.
  is_orphan: Bool = false,       // Its real parent has exited, so `parent` is somebody further up.
  signals: SignalState? = none,  // This and `files` are none if they couldn't be read.
  files: Files? = none,
}

pub type Family { pub readonly members: List<Member> = [] }
  // So the tree has no cycles, and a walk up it always ends.
  claim every id in 0..@members.size {
    if @members[id].parent is some(parent) { parent < id }
  }

pub fn Family.new() -> Family { Family {} }

pub fn Family.add(edit self, take member: Member) -> MemberId {
  require if member.parent is some(parent) { parent < @members.size }

  @members.push(member)
  @members.size - 1
}

pub fn Family.parent_of(self, id: MemberId) -> MemberId? { @members[id].parent }

pub spec fn Family.descends(self, id: Int, from: Int) -> Bool {
  decreases max(id, 0)

  if not 0 <= id < @members.size { return false }
  parent = @members[id].parent else return false
  parent < id and (parent == from or @descends(parent, from))
}

// Returns the member's ancestors, starting with the nearest.
pub fn Family.ancestors(self, id: MemberId) -> List<MemberId> {
  claim every above in result { @descends(id, above) }

  var found = List<MemberId>(), current = id
  while @parent_of(current) is some(parent) {
    invariant every above: Int {
      if @descends(current, above) { @descends(id, above) }
    }

    found.push(parent)
    current = parent
  }

  found
}

// Returns the nearest member that's at or above both of these.
pub fn Family.meeting_point(self, first: MemberId, second: MemberId) -> MemberId? {
  var a = first, b = second
  while a != b {
    if a > b { a = try @parent_of(a) } else { b = try @parent_of(b) }
  }

  a
}

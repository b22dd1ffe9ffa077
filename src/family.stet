// The family tree, as a list in which ancestors come before their descendants.
import ./process { FileId, Files, Protocol, SignalState, Socket, Status }
import ./signals { SignalSet }

// A position in a Family's list of members.
pub type MemberId = Size

pub data Member {
  status: Status,
  parent: MemberId? = none,      // The nearest ancestor that was inspected.
  is_orphan: Bool = false,       // Its real parent has exited, so `parent` is somebody further up.
  signals: SignalState? = none,  // This and `files` are none if they couldn't be read.
  files: Files? = none,
}

// A helper that puts itself in the background forks after its exec, so the kernel calls it a plain
// fork. It's given away by what the others in its chain are running.
pub fn Member.seems_to_have_execed(self, chain_executables: Set<FileId>) -> Bool {
  if @status.has_execed { return true }
  @is_orphan and @files?.executable is some(own) and chain_executables.any(other => other != own)
}

pub type Family {
  pub readonly members: List<Member> = [],
  listening_ports: Set<(Protocol, u16)> = Set(),  // Those of all the members' listeners.
}
  // So the tree has no cycles, and a walk up it always ends.
  claim every id in 0..@members.size {
    if @members[id].parent is some(parent) { parent < id }
  }

pub fn Family.new() -> Family { Family {} }

pub fn Family.add(edit self, take member: Member) -> MemberId {
  require if member.parent is some(parent) { parent < @members.size }

  if member.files is some(files) {
    for held in files.descriptors {
      if held.is_listener() and held.socket is some(socket) and socket.port is some(port) {
        @listening_ports.add((socket.protocol, port))
      }
    }
  }

  @members.push(member)
  @members.size - 1
}

// Takes what a later reading found the member to be blocking.
pub fn Family.keep_blocked(edit self, id: MemberId, still_blocked: SignalSet) {
  // Nobody else is touched, and nothing but the member's signals.
  claim @members.size == (old @members).size
  claim every at, before in old @members {
    @members[at]
      == if at == id { Member { ..before, signals: @members[at].signals } } else { before }
  }

  // Just the signals that were let in stop counting as blocked, and it can still have passed them
  // on.
  claim if (old @members)[id].signals is some(before) {
    @members[id].signals is some(after)
      and after.blocked == (before.blocked & still_blocked)
      and (after.blocked | after.blocked_briefly) == (before.blocked | before.blocked_briefly)
      and after
        == SignalState { ..before, blocked: after.blocked, blocked_briefly: after.blocked_briefly }
  } else {
    @members[id].signals is none
  }

  if edit @members[id].signals is some(state) {
    state.blocked_briefly |= state.blocked & ~still_blocked
    state.blocked &= still_blocked
  }
}

// Returns the one of a socket's addresses that's likeliest to be the same in another run. For a
// connection that's the server's end, which is its own if the family listens on that port.
pub fn Family.steady_address(self, socket: Socket) -> Text {
  claim result == socket.own or result == socket.far

  is_served = socket.port is some(port) and @listening_ports.has((socket.protocol, port))
  if is_served { socket.own } else { socket.far else socket.own }
}

// Leaves out those that couldn't be examined.
pub fn Family.executables(self, ids: [MemberId]) -> Set<FileId> {
  Set.of(ids.filter_map(id => @members[id].files?.executable))
}

pub fn Family.parent_of(self, id: MemberId) -> MemberId? { @members[id].parent }

pub spec fn Family.descends(self, id: Int, from: Int) -> Bool {
  decreases max(id, 0)

  if not 0 <= id < @members.size { return false }
  parent = @members[id].parent else return false
  parent < id and (parent == from or @descends(parent, from))
}

pub spec fn Family.is_at_or_below(self, id: Int, above: Int) -> Bool {
  id == above or @descends(id, above)
}

pub proof fn descent_is_transitive(family: Family, low: Int, middle: Int, high: Int) {
  about family.descends(low, middle), family.descends(middle, high)
  claim if family.descends(low, middle) and family.descends(middle, high) {
    family.descends(low, high)
  }
}

// Returns the member's ancestors, starting with the nearest.
pub fn Family.ancestors(self, id: MemberId) -> List<MemberId> {
  claim every above in result { @descends(id, above) }

  var found = List<MemberId>(), current = id
  while @parent_of(current) is some(parent) {
    invariant every above: Int {
      if @descends(current, above) { @descends(id, above) }
    }

    found.push(parent)
    current = parent
  }

  found
}

// Returns the nearest member that's at or above both of these.
pub fn Family.meeting_point(self, first: MemberId, second: MemberId) -> MemberId? {
  claim if result is some(met) { @is_at_or_below(first, met) and @is_at_or_below(second, met) }

  var a = first, b = second
  while a != b {
    invariant @is_at_or_below(first, a) and @is_at_or_below(second, b)
    invariant every above: Int {
      if @descends(a, above) { @descends(first, above) }
    }

    invariant every above: Int {
      if @descends(b, above) { @descends(second, above) }
    }

    if a > b { a = try @parent_of(a) } else { b = try @parent_of(b) }
  }

  a
}

// Returns the highest of the member's ancestors that's in the set, or else the member itself.
pub fn Family.highest_in(self, set: Set<MemberId>, id: MemberId) -> MemberId {
  claim result == id or (@descends(id, result) and set.has(result))

  @ancestors(id).last_where(above => set.has(above)) else id
}

// Two processes have the same lineage if they, their parents and so on up have the same names.
pub type Lineage = Size

pub fn Family.lineages(self) -> List<Lineage> {
  var known = Map<(Lineage?, Text), Lineage>(), lineage_of = List<Lineage>()
  for member in @members {
    above = member.parent.map(parent => lineage_of[parent])
    lineage_of.push(known.get_or_insert((above, member.status.name), known.size))
  }

  lineage_of
}

// Counts the member's descriptors that have this number. /proc lists each number once.
pub spec fn Family.times_open(self, id: Int, number: Int) -> Int {
  if not 0 <= id < @members.size { return 0 }
  files = @members[id].files else return 0
  files.descriptors.count(held => held.number == number)
}

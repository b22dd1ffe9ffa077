// Short ways to write descriptors and families in tests.
import ./family { Family, Member, MemberId }
import ./findings { Finding }
import ./process {
  Descriptor, FileId, Files, Folder, Kind, Lock, OpenState, Protocol, SignalState, Socket, Status,
  Target,
}

// An open file, whose inode number is also its name.
pub fn file(
  number: Int,
  inode: Int,
  offset: Int = 0,
  flags: Int = 1,
  lock: Lock? = none,
) -> Descriptor {
  state = OpenState { flags, offset, locks: if lock is some(held) { [held] } else { [] } }
  Descriptor {
    number,
    target: Target { file: FileId { device: 1, inode }, mount: 1, kind: :file },
    path: "/files/{inode}",
    file_size: 1_000_000,
    first: state,
    latest: state,
  }
}

// A descriptor for something that has no name, such as a pipe.
pub fn object(number: Int, inode: Int, kind: Kind, flags: Int = 1) -> Descriptor {
  plain = file(number, inode, flags: flags)
  Descriptor { ..plain, target: Target { ..plain.target, kind }, path: none }
}

// A socket that's listening on this port of every address.
pub fn listener(number: Int, inode: Int, port: u16 = 80, protocol: Protocol = :tcp) -> Descriptor {
  socket = Socket { purpose: :listener, protocol, own: "0.0.0.0:{port}", port }
  Descriptor { ..object(number, inode, :socket), socket }
}

// A TCP connection from a port of 10.0.0.1 to a port of 10.0.0.2.
pub fn connection(number: Int, inode: Int, from: u16 = 80, to: u16 = 5000) -> Descriptor {
  own = "10.0.0.1:{from}"
  socket = Socket { purpose: :connection, protocol: :tcp, own, far: "10.0.0.2:{to}", port: from }
  Descriptor { ..object(number, inode, :socket), socket }
}

pub fn member(parent: MemberId?, descriptors: [Descriptor] = [], name: Str = "worker") -> Member {
  Member {
    status: Status { pid: 1, name, parent: 0 },
    parent,
    signals: SignalState {},
    files: Files { descriptors: copy descriptors },
  }
}

// The same member, as a plain fork that hasn't been through exec.
pub fn forked(original: Member) -> Member {
  Member { ..original, status: Status { ..original.status, has_execed: false } }
}

// The same member, after its real parent has exited.
pub fn orphaned(original: Member) -> Member { Member { ..original, is_orphan: true } }

// An orphan with no ancestor left.
pub fn orphan(descriptors: [Descriptor]) -> Member { orphaned(member(none, descriptors)) }

// A daemon and a worker, which both have these.
pub fn sharing(descriptors: [Descriptor]) -> List<Member> {
  [member(none, descriptors), member(0, descriptors)]
}

pub fn blocking(parent: MemberId?, set: u64) -> Member {
  Member { ..member(parent), signals: SignalState { blocked: set, blocked_somewhere: set } }
}

pub fn ignoring(parent: MemberId?, set: u64) -> Member {
  Member { ..member(parent), signals: SignalState { ignored: set } }
}

pub fn working_in(parent: MemberId?, inode: Int, path: Str) -> Member {
  folder = Folder { file: FileId { device: 1, inode }, path }
  Member { ..member(parent), files: Files { folder } }
}

// The members get the process IDs 100, 101 and so on.
pub fn family_of(members: [Member]) -> Family {
  var family = Family.new()
  for id, each_member in members {
    _ = family.add(Member { ..each_member, status: Status { ..each_member.status, pid: 100 + id } })
  }

  family
}

// Writes each finding as its carriers, such as "0 origin, 1<0 heir strong".
pub fn outline(found: [Finding]) -> List<Text> {
  found.map(
    finding => finding.carriers
      .map(carrier => {
        source = if carrier.source is some(id) { "<{id}" } else { "" }
        confidence = if carrier.evidence is some(known) { " {known.confidence.name}" } else { "" }
        "{carrier.member}{source} {carrier.role.name}{confidence}"
      })
      .join(", ")
  )
}

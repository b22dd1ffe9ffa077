// What the kernel tells us about one process.
import ./signals { SignalSet }

pub type Pid = Int where it > 0

// A time in hundredths of a second since the machine started, as /proc counts it.
pub type Ticks = Int

pub data Status {
  pid: Pid,
  name: Text,
  parent: Int,
  session: Int = 0,
  started: Ticks = 0,
  has_execed: Bool = true,  // It has loaded a program since it was forked.
  has_ended: Bool = false,  // It's exiting or is a zombie, and has no thread left that runs.
  is_thread: Bool = false,  // The ID is that of a thread other than a process's first.
}

pub data SignalState {
  blocked: SignalSet = 0,            // Every thread blocks these, so they can't be delivered.
  blocked_somewhere: SignalSet = 0,  // At least one thread blocks these, and could pass that on.
  blocked_briefly: SignalSet = 0,    // These were in `blocked`, until a later reading let them in.
  ignored: SignalSet = 0,
  pending: SignalSet = 0,
}

pub data FileId { device: Int, inode: Int }

// Many kernel objects share one inode, so a case holds whatever else tells them apart.
pub type Kind =
  | file
  | folder
  | device
  | named_pipe
  | pipe
  | socket
  | eventfd(id: Int)
  | terminal_master(index: Int)
  | signalfd(SignalSet)
  | anonymous(label: Text)  // One with no ID of its own, such as an epoll instance.
  | other(label: Text)

// The thing that a descriptor is open on.
pub data Target { file: FileId, mount: Int, kind: Kind }

// A flock or an open file description lock. These belong to the open file, so they're inherited
// with it. POSIX record locks belong to a process, and are left out.
pub data Lock { is_exclusive: Bool, scope: Scope = :flock, taker: Pid? = none }

// A flock is on the whole file, and only it has a taker. A range includes its last byte.
pub type Scope = flock | range(first: Int, last: Int)

pub fn Lock.has_known_taker(self) -> Bool { @scope is :flock and @taker is not none }
pub fn Lock.is_shared_range(self) -> Bool { not @is_exclusive and @scope is :range(_, _) }

// Locks can only conflict if this is true. Linux keeps flocks and locks on ranges apart.
pub fn Scope.overlaps(self, other: Scope) -> Bool {
  match (self, other) {
    (:flock, :flock) => true
    (:range(first, last), :range(from, to)) => first <= to and from <= last
    else => false
  }
}

// What all copies of a descriptor have in common, and separate opens of a file needn't.
pub data OpenState {
  flags: Int = 0,
  offset: Int = 0,
  locks: List<Lock> = [],    // It can have one flock, and locks on any number of ranges.
  details: List<Text> = [],  // Each thing that an anonymous object watches, or is set to.
}

pub type Protocol = tcp | udp | unix
pub type Purpose = listener | connection

// A socket that's known by its addresses, which are written as the report shows them.
pub data Socket {
  purpose: Purpose,
  protocol: Protocol,
  own: Text,
  far: Text? = none,  // Only a TCP or UDP connection has one.
  port: u16? = none,  // That of its own end. A Unix socket has none.
}

pub data Descriptor {
  number: Int,
  target: Target,
  path: Text? = none,
  socket: Socket? = none,  // It's none for a socket that's only known by its inode.
  is_deleted: Bool = false,
  file_size: Int = 0,  // It's 0 if the size doesn't say where a reader would stop.
  closes_on_exec: Bool = false,
  // Processes can't all be read at one instant. Reading each twice shows what was changing.
  first: OpenState,
  latest: OpenState,
}

const read_only = 0         // O_RDONLY
const write_only = 1        // O_WRONLY
const access_modes = 4      // The mode is in the two lowest bits of the flags.
const append_flag = 0o2000  // O_APPEND

fn Descriptor.access_mode(self) -> Int { @latest.flags % access_modes }

pub fn Descriptor.is_readable(self) -> Bool { @access_mode() != write_only }
pub fn Descriptor.is_writable(self) -> Bool { @access_mode() != read_only }
pub fn Descriptor.is_appending(self) -> Bool { (@latest.flags & append_flag) != 0 }
pub fn Descriptor.is_listener(self) -> Bool { @socket?.purpose == :listener }

// Only a lock that both readings found counts. The functions below leave out any other.
pub fn Descriptor.holds_throughout(self, lock: Lock) -> Bool {
  @first.locks.has(lock) and @latest.locks.has(lock)
}

pub fn Descriptor.lasting_locks(self) -> List<Lock> {
  claim result == @latest.locks.filter(lock => @holds_throughout(lock))

  // There can be thousands of ranges, so it would be slow to ask about each in turn.
  earlier = Set.of(@first.locks)
  @latest.locks.filter(lock => earlier.has(lock))
}

// An exclusive lock is stronger than a shared one. Of equals, this picks the first.
pub fn Descriptor.strongest_lock(self) -> Lock? {
  @latest.locks.first_where(lock => lock.is_exclusive and @holds_throughout(lock))
    else @latest.locks.first_where(lock => @holds_throughout(lock))
}

pub fn Descriptor.flock(self) -> Lock? {
  claim if result is some(lock) {
    lock.scope is :flock and @first.locks.has(lock) and @latest.locks.has(lock)
  } else {
    not any lock in @first.locks { lock.scope is :flock and @latest.locks.has(lock) }
  }

  @latest.locks.first_where(lock => lock.scope is :flock and @holds_throughout(lock))
}

pub fn Descriptor.has_known_taker(self) -> Bool { @flock()?.taker is not none }

pub data Folder { file: FileId, path: Text? = none, is_deleted: Bool = false }

pub data Files {
  descriptors: List<Descriptor> = [],
  folder: Folder? = none,  // It's none if the process moved to another during the inspection.
  executable: FileId? = none,  // It's none if it couldn't be examined, or if it changed.
  passing_locks: List<(FileId, Lock)> = [],  // Those on descriptors that only one reading found.
  problems: List<Text> = [],  // One for each descriptor or folder that couldn't be read.
}

// A model of the kernel's part in inheritance, for drawn tests. It knows what /proc doesn't show:
// which descriptors are really copies, and who really forked whom.
import ./family { Family, Member, MemberId }
import ./process { Descriptor, FileId, Files, Folder, Lock, OpenState, SignalState, Status }
import ./samples { connection, file, listener, object }

// There are few of each thing, so that steps often meet. Every epoll instance has the same inode.
pub type Opening = log | data_file | socket | epoll
pub type Locking = shared_flock | exclusive_flock | shared_with_no_taker | shared_range
pub type Place = root | home | spool

pub table KnownSignal | bit: u64 {
  hup                 | 0x1
  pipe                | 0x1000
  term                | 0x4000
}

// A `which` picks one of the process's descriptors.
pub type Action =
  | fork
  | fork_and_exec
  | exec
  | exit
  | open(Opening)
  | dup(which: u8)
  | renumber(which: u8)
  | close(which: u8)
  | set_close_on_exec(which: u8)
  | lock(which: u8, Locking)
  | write(which: u8)
  | toggle_blocked(KnownSignal)
  | toggle_ignored(KnownSignal)
  | move_to(Place)
  | become_unreadable

// `who` picks one of the running processes.
pub data Step { who: u8, action: Action }

// Has one process do all these things in turn.
pub fn steps_of(who: u8, actions: [Action]) -> List<Step> {
  actions.map(action => Step { who, action })
}

data OpenFile { opening: Opening, state: OpenState }
data Slot { number: Int, open_file: Size, closes_on_exec: Bool = false }

data Task {
  forked_by: Size? = none,
  has_execed: Bool = true,
  executable: Int? = 0,  // Its inode, unless it can't be examined.
  has_exited: Bool = false,
  is_unreadable: Bool = false,
  slots: List<Slot> = [],
  signals: SignalState = SignalState {},
  place: Place = :root,
}

// A task's process ID is 100 more than its position.
pub type Kernel { tasks: List<Task>, open_files: List<OpenFile> = [] }

// The daemon begins with two workers, so that even a few steps have something to act on.
pub fn run(steps: [Step]) -> Kernel {
  var kernel = Kernel { tasks: [Task {}] }
  start: List<Action> = [:open(:log), :open(:socket), :move_to(:home), :fork, :fork_and_exec]
  for action in start { kernel.act(0, action) }
  for step in steps {
    running = kernel.running()
    if running.size > 1 or step.action is not :exit {
      kernel.act(running[Int(step.who) % running.size], step.action)
    }
  }

  kernel
}

fn Kernel.running(self) -> List<Size> {
  List.filled_by(@tasks.size, at => Size(at)).filter(at => not @tasks[at].has_exited)
}

fn Kernel.act(edit self, who: Size, action: Action) {
  var task = @tasks[who]
  match action {
    :fork | :fork_and_exec => {
      @tasks.push(Task { ..task, forked_by: who, has_execed: false })
      if action is :fork_and_exec { @act(@tasks.size - 1, :exec) }
    }
    :exec => {
      task.slots.retain(slot => not slot.closes_on_exec)
      task.has_execed = true
      task.executable = if who % 5 == 4 { none } else { who % 5 }
      task.is_unreadable = false
    }
    :exit => task = Task { forked_by: task.forked_by, has_exited: true }
    :open(opening) => {
      details: List<Text> = if opening is :epoll { ["tfd {@open_files.size}"] } else { [] }
      task.add_slot(@open_files.size)
      @open_files.push(OpenFile { opening, state: OpenState { flags: 2, details } })
    }
    :dup(which) | :renumber(which) => if task.pick(which) is some(at) {
      task.add_slot(task.slots[at].open_file)
      if action is :renumber(_) { _ = task.slots.remove(at) }
    }
    :close(which) => if task.pick(which) is some(at) { _ = task.slots.remove(at) }
    :set_close_on_exec(which) => if task.pick(which) is some(at) {
      task.slots[at].closes_on_exec = true
    }
    :lock(which, how) => if task.pick(which) is some(at) {
      @lock(who, task.slots[at].open_file, how)
    }
    :write(which) => if task.pick(which) is some(at) {
      // No two open files come to rest at the same offset, except for 0.
      id = task.slots[at].open_file
      if @open_files[id].opening is :log | :data_file { @open_files[id].state.offset = id + 1 }
    }
    :toggle_blocked(signal) => {
      task.signals.blocked ^= signal.bit
      task.signals.blocked_somewhere ^= signal.bit
    }
    :toggle_ignored(signal) => task.signals.ignored ^= signal.bit
    :move_to(place) => task.place = place
    :become_unreadable => task.is_unreadable = true
  }

  @tasks[who] = task
}

fn Task.pick(self, which: u8) -> Size? {
  if @slots.is_empty() { none } else { Int(which) % @slots.size }
}

fn Task.add_slot(edit self, open_file: Size) {
  var number = 3
  while @slots.any(slot => slot.number == number) { number += 1 }
  @slots.push(Slot { number, open_file })
}

// The lock is refused if it conflicts with one that another open file holds.
fn Kernel.lock(edit self, who: Size, id: Size, how: Locking) {
  opening = @open_files[id].opening
  if opening is not :log | :data_file { return }
  is_exclusive = how is :exclusive_flock
  for slot in @tasks.flat_map(task => task.slots) {
    other = @open_files[slot.open_file]
    held = other.state.locks.first() else continue
    if slot.open_file != id and other.opening == opening and (is_exclusive or held.is_exclusive) {
      return
    }
  }

  @open_files[id].state.locks = [
    match how {
      :shared_flock | :exclusive_flock => Lock { is_exclusive, taker: 100 + who }
      :shared_with_no_taker => Lock { is_exclusive }
      :shared_range => Lock { is_exclusive, scope: :range(0, 4) }
    },
  ]
}

// Returns what a survey would see. As after `launch`, an orphan goes below the daemon, or at the
// top if that has exited too.
pub fn Kernel.family(self) -> Family { @family_as_read(held => held.descriptor) }

// The same, but sockets have addresses. There are few of those, so that many sockets share one.
pub fn Kernel.family_with_addresses(self) -> Family { @family_as_read(held => held.with_address()) }

pub fn Holding.with_address(self) -> Descriptor {
  if @descriptor.target.kind is not :socket { return @descriptor }
  model = match @open_file % 4 {
    0 => listener(0, 0, 80)
    1 | 2 => connection(0, 0, from: 80, to: 5000)
    else => connection(0, 0, from: 81, to: 5000)
  }

  Descriptor { ..@descriptor, socket: model.socket }
}

// Returns what a survey would see if each descriptor's two readings are what `as_read` makes of it.
pub fn Kernel.family_as_read(self, as_read: fn(Holding) -> Descriptor) -> Family {
  running = @running()
  var family = Family.new()
  for member, at in running {
    task = @tasks[at]
    parent = running.find_where(other => other == task.forked_by)
    is_orphan = at != 0 and parent is none
    folder = Folder {
      file: FileId { device: 1, inode: Int(task.place) },
      path: if task.place is :root { "/" } else { "/{task.place.name}" },
    }

    descriptors = task.slots.sorted_by(slot => slot.number).map(slot => {
      as_read(Holding { member, descriptor: @descriptor(slot), open_file: slot.open_file })
    })

    executable = task.executable.map(inode => FileId { device: 2, inode })
    _ = family.add(Member {
      status: Status {
        pid: 100 + at,
        name: if at % 2 == 0 { "even" } else { "odd" },
        parent: 0,
        has_execed: task.has_execed,
      },
      parent: if is_orphan { running.find(0) } else { parent },
      is_orphan,
      signals: task.signals,
      files: if task.is_unreadable { none } else { Files { descriptors, folder, executable } },
    })
  }

  family
}

fn Kernel.descriptor(self, slot: Slot) -> Descriptor {
  opened = @open_files[slot.open_file]
  plain = match opened.opening {
    :log => file(slot.number, 1)
    :data_file => file(slot.number, 2)
    :epoll => object(slot.number, 3, :anonymous("epoll instance"))
    :socket => object(slot.number, 10 + slot.open_file, :socket)
  }

  Descriptor {
    ..plain,
    closes_on_exec: slot.closes_on_exec,
    first: opened.state,
    latest: opened.state,
  }
}

// One descriptor of a readable member, with the open file that it's really a copy of.
pub data Holding { member: MemberId, descriptor: Descriptor, open_file: Size }

pub fn Kernel.holdings(self) -> List<Holding> {
  var all = List<Holding>()
  for member, at in @running() {
    if @tasks[at].is_unreadable { continue }
    for slot in @tasks[at].slots {
      all.push(Holding { member, descriptor: @descriptor(slot), open_file: slot.open_file })
    }
  }

  all
}

// Takes two process IDs, and goes by the forks that were made, even those of processes now gone.
pub fn Kernel.descends(self, pid: Int, from: Int) -> Bool {
  parent = @tasks[pid - 100].forked_by else return false
  100 + parent == from or @descends(100 + parent, from)
}

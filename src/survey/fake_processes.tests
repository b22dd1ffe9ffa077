// A small machine to survey, on which a process can exit, have its ID reused or be refused at any
// call.
import ../process { Files, Pid, SignalState, Status, Ticks }
import ../samples { file, listener, object }
import ../socket_tables { Row }
import ../survey
import ./identity
import ./processes { Listing, Network, Processes }

// A fake process ignores one set of signals and holds one file, which both give away its serial
// number. So a reading that mixes two processes can be recognized.
pub data Fake {
  serial: u8,
  parent: Int,
  started: Ticks = 0,
  is_denied: Bool = false,
  is_hidden: Bool = false,
  network: Network = 1,
  mask: Mask = Mask {},
  mask_readings: Size = 0,
}

// A process always blocks `steady`. It blocks `brief` too, apart from one reading in every
// `period`.
pub data Mask { steady: u16 = 0, brief: u16 = 0, period: Period = 1 }
pub type Period = Int where 1 <= it <= 40

pub fn Mask.at(self, reading: Size) -> u64 {
  if (reading + 1) % @period == 0 { @steady } else { @steady | @brief }
}

pub type SmallPid = Int where 1 <= it <= 7
pub type Change = exit | reused_by_stranger | reused_by_child(of: SmallPid)
pub data Event { at_call: u8, pid: SmallPid, change: Change }

// Time stands still at the cutoff, so an ID is reused in the very tick that's hardest to tell.
pub const cutoff = identity.cutoff_at(100)

// One question about one process is refused for a stretch of calls.
pub type Question = status | children | signals | files | networks | sockets
pub data Denial { pid: SmallPid, question: Question, from_call: u8, calls: u8 }

pub shared type FakeProcesses {
  pub running: Map<Pid, Fake>,
  pub events: List<Event> = [],
  pub denials: List<Denial> = [],
  pub denied: Set<Pid> = Set(),    // The processes about which a question has been refused.
  pub is_subreaper: Bool = false,  // The root adopts the family's orphans.
  calls: Int = 0,
  // If there are any, every process has a copy of each. This gives the network that made it.
  pub listeners: Map<u16, Network> = Map(),
}

// 2 is the root, with children 3 and 4 and grandchildren 5 and 6. 1 and 7 are outside the family.
pub const parents = [(1, 0), (2, 1), (3, 2), (4, 2), (5, 3), (6, 3), (7, 1)]

pub fn machine() -> FakeProcesses {
  var running = Map<Pid, Fake>()
  for (pid, parent) in parents { running[pid] = Fake { serial: u8(pid), parent } }
  FakeProcesses { running }
}

// Lets the events that are due happen, and then returns the process that has the ID.
fn FakeProcesses.step(edit self, pid: Pid) -> Fake? {
  for event in @events.filter(event => event.at_call == @calls) {
    _ = @running.swap_remove(event.pid)
    is_adopted = @is_subreaper and 3 <= event.pid <= 6 and @running.get(2)?.started == 0
    for other in @running.keys() {
      if @running[other].parent == event.pid {
        @running[other].parent = if is_adopted { 2 } else { 1 }
      }
    }

    parent = match event.change {
      :exit => continue
      :reused_by_stranger => 1
      :reused_by_child(of) => of
    }

    @running[event.pid] = Fake { serial: 99, parent, started: cutoff.time }
  }

  @calls += 1
  @running.get(pid)
}

fn FakeProcesses.denies(edit self, pid: Pid, question: Question) -> Bool {
  is_denied = @denials.any(denial => {
    denial.pid == pid
      and denial.question == question
      and 0 < @calls - Int(denial.from_call) <= Int(denial.calls)
  })

  if is_denied { @denied.add(pid) }
  is_denied
}

pub FakeProcesses is Processes {
  fn now(edit self) -> Ticks {
    @calls += 1
    @calls / 3
  }

  fn status(edit self, pid: Pid) -> Processes.status {
    fake = @step(pid) else return :gone
    if fake.is_hidden { return :gone }
    if @denies(pid, :status) { return :unreadable("denied") }
    :found(Status { pid, name: "p{fake.serial}", parent: fake.parent, started: fake.started })
  }

  fn children(edit self, pid: Pid) -> Processes.children {
    if @step(pid) is none { return :unreadable("gone") }
    if @denies(pid, :children) { return :unreadable("denied") }
    :found(@running.keys().filter(other => @running[other].parent == pid).sorted())
  }

  fn signals(edit self, pid: Pid) -> Processes.signals {
    fake = @step(pid) else return :unreadable("gone")
    if @denies(pid, :signals) { return :unreadable("denied") }
    @running[pid].mask_readings += 1
    blocked = fake.mask.at(fake.mask_readings)
    :found(SignalState { blocked, blocked_somewhere: blocked, ignored: fake.serial })
  }

  fn files(edit self, pid: Pid) -> Processes.files {
    fake = @step(pid) else return :unreadable("gone")
    if fake.is_denied or @denies(pid, :files) { return :unreadable("denied") }
    sockets = @listeners.keys().map(port => object(port, port, :socket))
    :found(Files { descriptors: [file(3, fake.serial)] + sockets })
  }

  fn networks(edit self, pid: Pid) -> Processes.networks {
    fake = @step(pid) else return :unreadable("gone")
    if @denies(pid, :networks) { :unreadable("denied") } else { :found([fake.network]) }
  }

  // A listener's inode is its port. A stranger's table has other addresses for them all.
  fn sockets(edit self, pid: Pid, network: Network) -> Processes.sockets {
    fake = @step(pid) else return :left
    if @denies(pid, :sockets) { return :found(Listing { problems: ["denied"] }) }
    ports = @listeners.keys().filter(port => @listeners[port] == network)
    :found(Listing {
      rows: ports.map(port => Row {
        inode: port,
        socket: listener(port, port, if fake.serial == 99 { 99 } else { port }).socket,
      }),
    })
  }
}

// Counts the calls that a survey makes if nothing changes, so that a test can act at each of them.
pub fn calls_in_survey(listeners: Map<u16, Network> = Map()) -> Int {
  var quiet = machine()
  quiet.listeners = listeners
  with Processes = edit quiet { _ = survey.survey(2, [], cutoff) }
  quiet.calls
}

// Each of the family's five processes is read twice.
pub fn calls_in_reading() -> Int { calls_in_survey() / 10 }

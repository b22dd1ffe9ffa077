import ./samples { family_of, member }

// The auditor's children are the daemon 100, the shell's earlier child 50, and whoever is adopted.
shared type Adoptions { sessions: Map<Pid, Int?> = Map(), now: Int = 0 }

Adoptions is Processes {
  fn now(edit self) -> Int {
    @now += 1
    @now
  }

  // A process with no session here can't be read.
  fn status(edit self, pid: Pid) -> Processes.status {
    session = (@sessions.get(pid) else return :gone) else return :unreadable("denied")
    :found(Status { pid, name: "orphan", parent: 1, session })
  }

  fn children(edit self, _pid: Pid) -> Processes.children {
    :found([Pid(50), 100] + @sessions.keys())
  }

  fn signals(edit self, _pid: Pid) -> Processes.signals { :unreadable("not asked") }
  fn files(edit self, _pid: Pid) -> Processes.files { :unreadable("not asked") }
  fn networks(edit self, _pid: Pid) -> Processes.networks { :unreadable("not asked") }
  fn sockets(edit self, _pid: Pid, _network: Int) -> Processes.sockets { :unreadable("not asked") }
}

with Processes = Adoptions {}

// Returns the IDs that have a warning, after a survey of 100 and 101 that had these gaps.
fn warned(adopted: [(Pid, Int?)], gaps: [Gap] = []) -> List<Pid> {
  Processes.sessions = Map.of_pairs(adopted)
  Process.pid.answer_next(1)
  var surveyed = Survey { family: family_of([member(none), member(0)]), gaps: copy gaps }
  warn_of_late_orphans(100, earlier: [50], orphans: [], edit surveyed)
  surveyed.gaps.filter_map(gap => if gap is :unreadable(pid, _) { pid } else { none })
}

test "a late orphan gets a warning, whether it's the daemon's, may be, or can't be read" {
  session: Int? = each(100, 102, none)
  expect warned([(102, session)]) == [102]
}

test "an orphan that was inspected, or already has a warning, isn't warned of as late" {
  expect warned([(101, 101)]).is_empty()
  expect warned([(102, 102)], [:unreadable(102, "left out")]) == [102]
}

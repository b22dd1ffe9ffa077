// Reads one process, once.
import ../process { Files, Pid, SignalState, Status }
import ./identity { Cutoff, check_owner, presence }
import ./processes { Processes }

// One reading of a process. Whatever is missing from it is explained in `problems`.
pub type Reading {
  pub readonly status: Status,
  pub readonly children: List<Pid>? = none,
  pub readonly signals: SignalState? = none,
  pub readonly files: Files? = none,
  pub readonly problems: List<Text> = [],
}
  claim @problems.size > 0
    or (@children is not none and @signals is not none and @files is not none)

// Reads whichever process has this ID, so the result can't be trusted until its owner is checked.
fn read_unchecked(pid: Pid, status: Status) -> Reading {
  // What wasn't read is missing, and never passed off as empty.
  claim if succeeds and result.children is some(listed) {
    Processes.children(pid: pid) returned :found(listed)
  }

  claim if succeeds and result.signals is some(state) {
    Processes.signals(pid: pid) returned :found(state)
  }

  claim if succeeds and result.files is some(held) {
    Processes.files(pid: pid) returned :found(held)
  }

  var problems = List<Text>(), children: List<Pid>? = none
  var signals: SignalState? = none, files: Files? = none
  match Processes.children(pid) {
    :found(found) => children = found
    :unreadable(why) => problems.push("its children couldn't be listed: {why}")
    :timed_out | :canceled | :malformed => fail NoAnswer {}
  }

  match Processes.signals(pid) {
    :found(found) => signals = found
    :unreadable(why) => problems.push("its signals couldn't be read: {why}")
    :timed_out | :canceled | :malformed => fail NoAnswer {}
  }

  match Processes.files(pid) {
    :found(found) => files = found
    :unreadable(why) => problems.push("its descriptors and folder couldn't be read: {why}")
    :timed_out | :canceled | :malformed => fail NoAnswer {}
  }

  Reading { status, children, signals, files, problems }
}

pub type Outcome = found(Reading) | absent | exited(Status) | unreadable(Text)

pub fn read_process(pid: Pid, cutoff: Cutoff) -> Outcome {
  // A reading is only kept if, after it, the ID still belongs to a process from before the cutoff.
  claim after read_unchecked(read_pid, _) returned _ { presence(read_pid, cutoff) called }
  claim if succeeds and result is :found(_) { last presence(pid, cutoff) returned :present(_) }
  claim if succeeds and Processes.status returned :unreadable(_) { result is :unreadable(_) }
  claim if succeeds and result is :found(seen) {
    any read_unchecked(_, _) returned reading { seen == Reading { ..reading, status: seen.status } }
  }

  before = match presence(pid, cutoff) {
    :present(status) => status
    :absent => return :absent
    :unreadable(why) => return :unreadable(why)
  }

  match take check_owner(pid, cutoff, read_unchecked(pid, before)) {
    :kept(status, reading) => :found(Reading { ..reading, status })
    :absent => :exited(before)
    :unreadable(why) => :unreadable(why)
  }
}

// Keeps a process from being mixed up with a later one that has its ID.
//
// A process ID can be reused at any moment, so a survey is only about the processes that started
// before its *cutoff*, and reads nothing until that time has come. If an ID's owner turns out,
// after a read, to have started before the cutoff, then it has had the ID all along, and what was
// read is its own. Later processes are left out, which also stops a survey from chasing a family
// that keeps growing.
import tasks
import ../process { Pid, Status, Ticks }
import ./gaps { Gap }
import ./processes { Processes }

// Only `wait_for_cutoff` makes one, so it's always in the past.
pub type Cutoff { pub readonly time: Ticks }

pub fn wait_for_cutoff() -> Cutoff {
  time = Processes.now() + 1
  while Processes.now() < time { pause(10ms) }
  Cutoff { time }
}

pub fn pause(time: Duration) {
  if tasks.sleep(time) is not :woke { fail NoAnswer {} }
}

pub type Presence = present(Status) | absent | unreadable(Text)

// Finds out whether the process that had this ID at the cutoff is still running.
pub fn presence(pid: Pid, cutoff: Cutoff) -> Presence {
  claim if succeeds and result is :present(status) {
    status.started < cutoff.time
      and not status.has_ended
      and Processes.status(pid: pid) returned :found(status)
  }

  // Only a process that's gone, has ended or is too new is taken to be absent.
  claim if succeeds and result is :absent {
    every Processes.status(_) returned answer {
      answer is :gone
        or (answer is :found(status) and (status.has_ended or status.started >= cutoff.time))
    }
  }

  match Processes.status(pid) {
    :found(status) if status.started < cutoff.time and not status.has_ended => :present(status)
    :found(_) | :gone => :absent
    :unreadable(why) => :unreadable(why)
    :timed_out | :canceled | :malformed => fail NoAnswer {}
  }
}

pub type Checked<T> = kept(Status, T) | absent | unreadable(Text)

// Takes what has just been read under this ID, and gives it back only if it's known to be from the
// process that had the ID at the cutoff.
pub fn check_owner<T>(pid: Pid, cutoff: Cutoff, take unchecked: T) -> Checked<T> {
  claim if succeeds and result is :kept(status, _) {
    last presence(pid, cutoff) returned :present(owner) and owner == status
  }

  match presence(pid, cutoff) {
    :present(status) => :kept(status, unchecked)
    :absent => :absent
    :unreadable(why) => :unreadable(why)
  }
}

// Returns none if the process has exited, or with a warning if its ID couldn't be checked.
pub fn keep_or_warn<T>(pid: Pid, cutoff: Cutoff, take unchecked: T, edit gaps: List<Gap>) -> T? {
  match take check_owner(pid, cutoff, unchecked) {
    :kept(_, checked) => return checked
    :absent => {}
    :unreadable(why) => gaps.push(:unreadable(pid, why))
  }

  none
}

// Explains the children that the walk didn't visit. They may be new, hidden or newly adopted.
import ../process { Pid }
import ./gaps { Gap, has_warning }
import ./identity { Cutoff, presence }
import ./processes { Processes }
import ./readings { Reading }

pub fn check_all_unvisited(children: [Pid], parent: Reading, cutoff: Cutoff, edit gaps: List<Gap>) {
  claim if succeeds and (has_warning(old gaps) or Processes.status returned :unreadable(_)) {
    has_warning(gaps)
  }

  for child in children {
    if check_unvisited(child, parent, cutoff) is some(gap) { gaps.push_unique(gap) }
  }
}

// Takes a child that the second reading listed and the walk didn't visit, and the first reading of
// its parent. Returns none if the child has no place in the survey, because it's new or has ended.
fn check_unvisited(child: Pid, parent: Reading, cutoff: Cutoff) -> Gap? {
  match Processes.status(child) {
    // In the last tick before the cutoff, a fork may have begun but not yet be listed.
    :found(status) if status.started < cutoff.time - 1 and not status.has_ended =>
      :unreadable(child, "it was passed over, perhaps as it was being adopted (try again)")
    :gone if parent.children is some(earlier) and earlier.has(child) =>
      check_hidden(child, parent.status.pid, cutoff)
    :found(_) | :gone => none
    :unreadable(why) => :unreadable(child, why)
    :timed_out | :canceled | :malformed => fail NoAnswer {}
  }
}

// With the mount option hidepid, a process seems to be gone while its parent goes on listing it.
fn check_hidden(child: Pid, parent: Pid, cutoff: Cutoff) -> Gap? {
  match Processes.children(parent) {
    :found(children) => if not children.has(child) { return none }
    :unreadable(why) => {
      if presence(parent, cutoff) is :absent { return none }
      return :unreadable(parent, "its children couldn't be listed: {why}")
    }
    :timed_out | :canceled | :malformed => fail NoAnswer {}
  }

  match Processes.status(child) {
    :found(_) => none  // The ID has just been reused.
    :gone => :unreadable(child, "it's hidden in /proc")
    :unreadable(why) => :unreadable(child, why)
    :timed_out | :canceled | :malformed => fail NoAnswer {}
  }
}

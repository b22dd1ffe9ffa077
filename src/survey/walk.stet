// Finds the family by following its lists of children, and takes each process's first reading.
import ../process { Pid }
import ./gaps { Gap, has_warning }
import ./identity { Cutoff }
import ./processes { Processes }
import ./readings { Reading, read_process }

// A process that the walk reached. `via` is the position of the visit that led to it.
pub data Visit { reading: Reading, via: Size? }

// Visits the root, the orphans and their descendants, each after its ancestors.
pub fn walk(root: Pid, orphans: [Pid], cutoff: Cutoff, edit gaps: List<Gap>) -> List<Visit> {
  claim if succeeds and Processes.status returned :unreadable(_) { has_warning(gaps) }
  claim if succeeds {
    every read_process(_, _) returned outcome {
      if outcome is :found(seen) {
        any visit in result { visit.reading == seen }
      }
    }
  }

  var visits = List<Visit>(), reached = Set<Pid>(), queue = Deque<(Pid, Size?)>()
  queue.push_back((root, none))
  while queue.pop_front() is some((pid, via)) {
    // A process that's adopted during the walk can be listed under two parents.
    if reached.has(pid) { continue }
    reached.add(pid)

    var position: Size? = none
    match take read_process(pid, cutoff) {
      :found(seen) => {
        position = visits.size
        for child in seen.children else [] { queue.push_back((child, position)) }
        visits.push(Visit { reading: seen, via })
      }
      :absent => {}
      :exited(status) => gaps.push(:exited(status))
      :unreadable(why) => gaps.push(:unreadable(pid, why))
    }

    if pid == root {
      for orphan in orphans { queue.push_back((orphan, position)) }
    }
  }

  visits
}

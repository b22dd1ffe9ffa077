// Takes a picture of a family of processes while they start, change and exit. The steps are in
// survey/, and each checks by `identity` that what it read is from the process that it meant:
//
// 1. `walk` finds the family, and takes a first reading of each process.
// 2. `addresses` looks up the sockets that those readings found.
// 3. After a pause, each process gets a second reading. `lasting` keeps what both found, and
//    `unvisited` accounts for any child that the walk didn't reach.
// 4. `masks` goes on reading the signals of those that seem to block some.
import ./family { Family, Member, MemberId }
import ./process { Pid }
import ./survey/addresses { find_sockets }
import ./survey/gaps { Gap, has_warning, warn }
import ./survey/identity { Cutoff, pause }
import ./survey/lasting { lasting_state }
import ./survey/masks { watch_blocked_signals }
import ./survey/processes { Processes }
import ./survey/readings { read_process }
import ./survey/unvisited { check_all_unvisited }
import ./survey/walk { walk }

pub data Survey { family: Family, gaps: List<Gap> }

// A process that has exited holds nothing, so it doesn't make a survey incomplete.
pub fn Survey.is_complete(self) -> Bool { @gaps.all(gap => gap is :exited(_)) }

pub fn Survey.has_failed_daemon(self) -> Bool { @gaps.any(gap => gap is :failed(_, _)) }

// It's long enough for a child that's between fork and exec to get past that.
const pause_between_readings = 50ms

// Inspects `root`, and `orphans`, which are known to descend from it, and all their descendants.
pub fn survey(root: Pid, orphans: [Pid], cutoff: Cutoff) -> Survey {
  // There's a warning if any process's status was refused, if a running process's children couldn't
  // be listed, or if a member's signals or files are missing.
  claim if succeeds and Processes.status returned :unreadable(_) { has_warning(result.gaps) }
  claim if succeeds {
    every read_process(_, _) returned outcome {
      if outcome is :found(seen) and seen.children is none { has_warning(result.gaps) }
    }
  }

  claim if succeeds {
    every member in result.family.members {
      if member.signals is none or member.files is none { has_warning(result.gaps) }
    }
  }

  // There's one too if just one of a member's descriptors, or its folder, couldn't be read.
  claim if succeeds {
    every member in result.family.members {
      if member.files is some(files) and files.problems.size > 0 { has_warning(result.gaps) }
    }
  }

  var gaps = List<Gap>(), family = Family.new()
  visits = walk(root, orphans, cutoff, edit gaps)
  visited = Set.of(visits.map(visit => visit.reading.status.pid))

  // A socket that both readings find was open in between, and so is in the tables now.
  sockets = find_sockets(visits, cutoff, edit gaps)
  pause(pause_between_readings)

  // For each visit, this has its member or, if it was lost, the nearest member above it.
  var nearest = List<MemberId?>()
  for at, visit in visits {
    invariant has_warning(gaps) or every read_process(_, _) returned outcome {
      if outcome is :found(seen) and seen.children is none {
        any left in visits[at..] { left.reading.children is none }
      }
    }

    first = visit.reading
    pid = first.status.pid
    parent = if visit.via is some(via) { nearest[via] } else { none }
    var member = parent
    match read_process(pid, cutoff) {
      :found(latest) => {
        is_orphan = match parent {
          some(id) => family.members[id].status.pid != latest.status.parent
          none => pid != root
        }

        state = lasting_state(first, latest, sockets)
        warn(pid, first.problems + latest.problems + (state.files?.problems else []), edit gaps)
        member = family.add(Member { ..state, parent, is_orphan })
        unvisited = (latest.children else []).filter(child => not visited.has(child))
        check_all_unvisited(unvisited, first, cutoff, edit gaps)
      }
      :absent | :exited(_) => {
        gaps.push(:exited(first.status))

        // It holds nothing now, but any children that it had may.
        if first.children is none { warn(pid, first.problems, edit gaps) }
      }
      :unreadable(why) => gaps.push(:unreadable(pid, why))
    }

    nearest.push(member)
  }

  watch_blocked_signals(edit family, cutoff, edit gaps)
  Survey { family, gaps }
}

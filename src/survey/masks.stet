// Tells a signal that stays blocked from one that both readings just happened to find blocked.
import ../family { Family, Member, MemberId }
import ../process { Pid, SignalState }
import ../signals { reserved_by_libc }
import ./gaps { Gap, has_warning }
import ./identity { Cutoff, keep_or_warn, pause, presence }
import ./processes { Processes }

// A busy shell blocks every signal for much of the time, but never for long.
const time_to_watch_signals = 500ms
const pause_between_mask_readings = 10ms

// Keeps reading the masks of descendants that seem to block a signal, until they're all seen to let
// it in or the time is up.
pub fn watch_blocked_signals(edit family: Family, cutoff: Cutoff, edit gaps: List<Gap>) {
  claim if succeeds and (has_warning(old gaps) or Processes.status returned :unreadable(_)) {
    has_warning(gaps)
  }

  deadline = Clock.monotonic() + time_to_watch_signals
  var watched = List<MemberId>()
  for id, member in family.members {
    if (member.parent is not none or member.is_orphan) and blocks_any(member) { watched.push(id) }
  }

  while not watched.is_empty() {
    pause(pause_between_mask_readings)
    for id in replace(edit watched, []) {
      if Clock.monotonic() >= deadline { return }
      state = reread_signals(family.members[id].status.pid, cutoff, edit gaps) else continue
      family.keep_blocked(id, state.blocked)
      if blocks_any(family.members[id]) { watched.push(id) }
    }
  }
}

fn blocks_any(member: Member) -> Bool {
  member.signals is some(state) and (state.blocked & ~reserved_by_libc) != 0
}

// Returns none if the process has exited, or with a warning if it couldn't be read.
fn reread_signals(pid: Pid, cutoff: Cutoff, edit gaps: List<Gap>) -> SignalState? {
  claim after Processes.signals(read_pid) returned _ { presence(read_pid, cutoff) called }
  claim if succeeds and result is not none { last presence(pid, cutoff) returned :present(_) }
  claim if succeeds and (has_warning(old gaps) or Processes.status returned :unreadable(_)) {
    has_warning(gaps)
  }

  match try keep_or_warn(pid, cutoff, Processes.signals(pid), edit gaps) {
    :found(state) => return state
    :unreadable(why) => gaps.push(:unreadable(pid, "its signals couldn't be read: {why}"))
    :timed_out | :canceled | :malformed => fail NoAnswer {}
  }

  none
}

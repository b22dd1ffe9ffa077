// Starts a daemon, and finds its descendants even if it forks and lets their parents exit.
import exec
import system
import tasks
import unix
import ./process { Pid, Status }
import ./refusal { Refusal, refuse_if_empty }
import ./survey { Survey }
import ./survey/gaps { Gap, has_warning }
import ./survey/identity { Cutoff }
import ./survey/processes { Processes }

// Starts the daemon, lets it settle and surveys it. It's left running.
//
// If a program is there and yet can't be started, the runtime doesn't say whether that's because of
// the program or its output. So `is_at_fault` is then asked about the output.
pub fn start_and_survey(
  program: Setting,
  arguments: [Text],
  output: Path?,
  settle: Duration,
  is_at_fault: fn(Path, system.FsError) -> Bool,
) -> Survey {
  claim if succeeds and Processes.status returned :unreadable(_) { has_warning(result.gaps) }
  claim if succeeds {
    every survey.survey(_, _, _) returned seen {
      result.family == seen.family and (has_warning(result.gaps) or not has_warning(seen.gaps))
    }
  }

  // There's a warning unless the launched process is still running, or has exited with 0.
  claim if succeeds and not has_warning(result.gaps) {
    last Exec.has_ended returned false or Exec.wait returned :exited(0)
  }

  daemon = start(program, arguments, output, is_at_fault)
  if tasks.sleep(settle) is not :woke { fail NoAnswer {} }
  var surveyed = survey_with_orphans(daemon)
  judge_ending(daemon, edit surveyed)
  surveyed
}

data Daemon {
  program: Text,
  child: exec.ChildId,
  pid: Pid,  // Nothing waits for the child before the survey is over, so this can't be reused.
  earlier: List<Pid>,  // The children that the auditor already had.
}

fn Daemon.is_in(self, surveyed: Survey) -> Bool {
  surveyed.family.members.any(member => member.status.pid == @pid)
}

// The daemon's output goes to the end of `output`, or is discarded. If it got the auditor's
// streams, it would keep a reader of the report waiting.
fn start(
  program: Setting,
  arguments: [Text],
  output: Path?,
  is_at_fault: fn(Path, system.FsError) -> Bool,
) -> Daemon {
  if Exec.adopt_orphans() is :failed(reason) { fail cannot_track_orphans("{reason}") }
  earlier = own_children()
  options = exec.Start {
    output: if output is some(path) { :file(path, :append) } else { :discard },
    error: :same_as_output,
    group: :new_session,
  }

  command = exec.any_program(program, arguments)
  child = match exec.start_detached(command, options) {
    :started(child) => child
    :not_runnable => fail Refusal { message: "{program} isn't a program" }
    :failed(reason) => {
      exec.check_exists(command) catch why { fail cannot_start(program, "{why}") }
      if output is some(path) and is_at_fault(path, reason) {
        fail Refusal { message: "can't open {path.display()} for the daemon's output: {reason}" }
      }

      fail cannot_start(program, "{reason}")
    }
  }

  pid = Pid.of(Exec.pid(child)) else panic("a child has an ID until it's waited for")
  Daemon { program: "{program}", child, pid, earlier }
}

fn cannot_start(program: Setting, why: Str) -> Refusal {
  Refusal { message: "can't start {program}: {why}" }
}

fn cannot_track_orphans(why: Str) -> Refusal {
  Refusal { message: "can't keep track of orphans: {why}" }
}

fn survey_with_orphans(daemon: Daemon) -> Survey {
  cutoff = identity.wait_for_cutoff()
  var gaps = List<Gap>()
  orphans = find_orphans(daemon.pid, daemon.earlier, Set(), cutoff, edit gaps)
  var surveyed = survey.survey(daemon.pid, orphans, cutoff)

  // A daemon that was still detaching itself, or failing, may have slipped past the survey. Its
  // children are only handed over at the very end of its exit.
  if not daemon.is_in(surveyed) {
    _ = tasks.limit_waits(1s, () => Exec.wait_without_reaping(daemon.child))
  }

  surveyed.gaps.append(gaps)
  warn_of_late_orphans(daemon.pid, daemon.earlier, orphans, edit surveyed)
  surveyed
}

// Adds a warning if the launched process has failed, or can't be accounted for.
fn judge_ending(daemon: Daemon, edit surveyed: Survey) {
  ending = ending_of(daemon.child)
  how = ending?.text() else "ended"
  refuse_if_empty(surveyed, "{daemon.program} {how}, and left nothing to inspect")
  match ending {
    some(:exited(0)) => {}  // It has detached.
    some(_) => surveyed.gaps.push(:failed(daemon.pid, how))
    none => if not daemon.is_in(surveyed) and surveyed.is_complete() {
      surveyed.gaps.push(:unreadable(daemon.pid, "it wasn't inspected, and wasn't seen to end"))
    }
  }
}

type Ending = exited(code: Int) | killed(signal: Int)

fn Ending.text(self) -> Text {
  match self {
    :exited(code) => "exited with {code}"
    :killed(signal) => "was killed by signal {signal}"
  }
}

// Returns none if it hasn't ended. Otherwise its ID can be reused after this.
fn ending_of(child: exec.ChildId) -> Ending? {
  if not Exec.has_ended(child) { return none }
  match Exec.wait(child) {
    :exited(code) => :exited(code)
    :killed(signal) => :killed(signal)
    :stopped(_) | :closed => panic("it has ended, and is only waited for here")
    :timed_out | :canceled | :malformed => fail NoAnswer {}
  }
}

fn own_children() -> List<Pid> {
  match Processes.children(Process.pid()) {
    :found(children) => children
    :unreadable(why) => fail cannot_track_orphans(why)
    :timed_out | :canceled | :malformed => fail NoAnswer {}
  }
}

// `orphans` are those that had been adopted when the survey began.
fn warn_of_late_orphans(root: Pid, earlier: [Pid], orphans: [Pid], edit surveyed: Survey) {
  claim if succeeds
      and (has_warning((old surveyed).gaps) or Processes.status returned :unreadable(_)) {
    has_warning(surveyed.gaps)
  }

  var known = Set.of(orphans)
  for member in surveyed.family.members { known.add(member.status.pid) }
  for gap in surveyed.gaps {
    if gap is :unreadable(pid, _) { known.add(pid) }
  }

  late = find_orphans(root, earlier, known, identity.wait_for_cutoff(), edit surveyed.gaps)
  surveyed.gaps.append(late.map(pid => {
    Gap.unreadable(pid, "it was orphaned during the inspection (try a longer --settle)")
  }))
}

// Returns the processes that the auditor has adopted from the daemon's family, apart from `known`.
fn find_orphans(
  root: Pid,
  earlier: [Pid],
  known: Set<Pid>,
  cutoff: Cutoff,
  edit gaps: List<Gap>,
) -> List<Pid> {
  claim if succeeds and (has_warning(old gaps) or Processes.status returned :unreadable(_)) {
    has_warning(gaps)
  }

  var orphans = List<Pid>()
  for pid in own_children() {
    if pid == root or earlier.has(pid) or known.has(pid) { continue }
    match identity.presence(pid, cutoff) {
      :present(status) if is_from_daemon(status, root, had_children: not earlier.is_empty()) =>
        orphans.push(pid)
      :present(_) =>
        gaps.push(:unreadable(pid, "it's an orphan that may not be the daemon's, so it's left out"))
      :unreadable(why) => gaps.push(:unreadable(pid, why))
      :absent => {}
    }
  }

  orphans
}

// A shell that execs the auditor hands over its own children, whose orphans are then adopted too.
// Those can't be in the daemon's session.
fn is_from_daemon(orphan: Status, root: Pid, had_children: Bool) -> Bool {
  not had_children or orphan.session == root
}

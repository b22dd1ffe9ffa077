// Starts a daemon, and finds its descendants even if it forks and lets their parents exit.
import exec
import system
import tasks
import unix
import ./process { Pid, Status }
import ./survey { Survey }
import ./survey/gaps { Gap, has_warning }
import ./survey/identity { Cutoff }
import ./survey/processes { Processes }

pub data LaunchError { message: Text }

// The program is there, but couldn't be started. The runtime doesn't say whether that's because of
// the program or its output.
pub data StartError { program: Text, output: Path?, reason: system.FsError }

// The daemon is left running. Its output goes to the end of `output`, or is discarded. If it got
// the auditor's streams, it would keep a reader of the report waiting.
pub fn start_and_survey(
  program: Setting,
  arguments: [Text],
  output: Path?,
  settle: Duration,
) -> Survey {
  claim if succeeds and Processes.status returned :unreadable(_) { has_warning(result.gaps) }
  claim if succeeds {
    every survey.survey(_, _, _) returned seen {
      result.family == seen.family and (has_warning(result.gaps) or not has_warning(seen.gaps))
    }
  }

  // There's a warning unless the launched process is still running, or has exited with 0.
  claim if succeeds and not has_warning(result.gaps) {
    last Exec.has_ended returned false or Exec.wait returned :exited(0)
  }

  if Exec.adopt_orphans() is :failed(reason) {
    fail LaunchError { message: "can't keep track of orphans: {reason}" }
  }

  earlier = own_children()
  options = exec.Start {
    output: if output is some(path) { :file(path, :append) } else { :discard },
    error: :same_as_output,
    group: :new_session,
  }

  command = exec.any_program(program, arguments)
  child = match exec.start_detached(command, options) {
    :started(child) => child
    :not_runnable => fail LaunchError { message: "{program} isn't a program" }
    :failed(reason) => {
      exec.check_exists(command) catch why {
        fail LaunchError { message: "can't start {program}: {why}" }
      }

      fail StartError { program: "{program}", output, reason }
    }
  }

  // Nothing waits for the child before the survey is over, so its ID can't be reused.
  root = Pid.of(Exec.pid(child)) else panic("a child has an ID until it's waited for")
  if tasks.sleep(settle) is not :woke { fail NoAnswer {} }

  cutoff = identity.wait_for_cutoff()
  var gaps = List<Gap>()
  orphans = find_orphans(root, earlier, Set(), cutoff, edit gaps)
  var surveyed = survey.survey(root, orphans, cutoff)

  // A daemon that was still detaching itself, or failing, may have slipped past the survey. Its
  // children are only handed over at the very end of its exit.
  is_inspected = surveyed.family.members.any(member => member.status.pid == root)
  if not is_inspected {
    _ = tasks.limit_waits(1s, () => Exec.wait_without_reaping(child))
  }

  surveyed.gaps.append(gaps)
  warn_of_late_orphans(root, earlier, orphans, edit surveyed)
  ending = ending_of(child)
  if surveyed.family.members.is_empty() and surveyed.is_complete() {
    how = ending?.text() else "ended"
    fail LaunchError { message: "{program} {how}, and left nothing to inspect" }
  }

  match ending {
    some(:exited(0)) => {}  // It has detached.
    some(failure) => surveyed.gaps.push(:failed(root, failure.text()))
    none => if not is_inspected and surveyed.is_complete() {
      surveyed.gaps.push(:unreadable(root, "it wasn't inspected, and wasn't seen to end"))
    }
  }

  surveyed
}

type Ending = exited(code: Int) | killed(signal: Int)

fn Ending.text(self) -> Text {
  match self {
    :exited(code) => "exited with {code}"
    :killed(signal) => "was killed by signal {signal}"
  }
}

// Returns none if it hasn't ended. Otherwise its ID can be reused after this.
fn ending_of(child: exec.ChildId) -> Ending? {
  if not Exec.has_ended(child) { return none }
  match Exec.wait(child) {
    :exited(code) => :exited(code)
    :killed(signal) => :killed(signal)
    :stopped(_) | :closed => panic("it has ended, and is only waited for here")
    :timed_out | :canceled | :malformed => fail NoAnswer {}
  }
}

fn own_children() -> List<Pid> {
  match Processes.children(Process.pid()) {
    :found(children) => children
    :unreadable(why) => fail LaunchError { message: "can't keep track of orphans: {why}" }
    :timed_out | :canceled | :malformed => fail NoAnswer {}
  }
}

// `orphans` are those that had been adopted when the survey began.
fn warn_of_late_orphans(root: Pid, earlier: [Pid], orphans: [Pid], edit surveyed: Survey) {
  claim if succeeds
      and (has_warning((old surveyed).gaps) or Processes.status returned :unreadable(_)) {
    has_warning(surveyed.gaps)
  }

  var known = Set.of(orphans)
  for member in surveyed.family.members { known.add(member.status.pid) }
  for gap in surveyed.gaps {
    if gap is :unreadable(pid, _) { known.add(pid) }
  }

  late = find_orphans(root, earlier, known, identity.wait_for_cutoff(), edit surveyed.gaps)
  surveyed.gaps.append(late.map(pid => {
    Gap.unreadable(pid, "it was orphaned during the inspection (try a longer --settle)")
  }))
}

// Returns the processes that the auditor has adopted from the daemon's family, apart from `known`.
fn find_orphans(
  root: Pid,
  earlier: [Pid],
  known: Set<Pid>,
  cutoff: Cutoff,
  edit gaps: List<Gap>,
) -> List<Pid> {
  claim if succeeds and (has_warning(old gaps) or Processes.status returned :unreadable(_)) {
    has_warning(gaps)
  }

  var orphans = List<Pid>()
  for pid in own_children() {
    if pid == root or earlier.has(pid) or known.has(pid) { continue }
    match identity.presence(pid, cutoff) {
      :present(status) if is_from_daemon(status, root, had_children: not earlier.is_empty()) =>
        orphans.push(pid)
      :present(_) =>
        gaps.push(:unreadable(pid, "it's an orphan that may not be the daemon's, so it's left out"))
      :unreadable(why) => gaps.push(:unreadable(pid, why))
      :absent => {}
    }
  }

  orphans
}

// A shell that execs the auditor hands over its own children, whose orphans are then adopted too.
// Those can't be in the daemon's session.
fn is_from_daemon(orphan: Status, root: Pid, had_children: Bool) -> Bool {
  not had_children or orphan.session == root
}

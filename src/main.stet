import cli
import io
import system
import ./descriptor_trails
import ./folder_trails
import ./process { Pid }
import ./procfs
import ./ranking
import ./report
import ./signal_trails
import ./survey { Processes, Survey }

// Finds descriptors, blocked or ignored signals and working folders that a daemon's children
// probably inherited by accident.
data Options {
  expand: Bool,  // give each process its own line, even if it's just like its siblings
  command: Command,
}

type Command =
  | inspect(pid: Pid)  // audit a running daemon and its descendants

Options is cli.Cli { command as "COMMAND" }

// The audit couldn't begin.
data Refusal { message: Text }

fn inspect(pid: Pid) -> Survey {
  cutoff = survey.wait_for_cutoff()
  match survey.presence(pid, cutoff) {
    :present(status) if status.is_thread => fail Refusal {
      message: "{pid} is a thread, not a process",
    }
    :present(_) => {}
    :absent => fail Refusal { message: "no process {pid} is running" }
    :unreadable(why) => fail Refusal { message: "process {pid} can't be read: {why}" }
  }

  survey.survey(pid, [], cutoff)
}

fn audit(options: Options) -> u8 {
  surveyed = match options.command {
    :inspect(pid) => inspect(pid)
  }

  if surveyed.family.members.is_empty() {
    fail Refusal { message: "it exited before it could be inspected" }
  }

  family = surveyed.family
  traced =
    descriptor_trails.trace(family) + signal_trails.trace(family) + folder_trails.trace(family)
  found = ranking.rank(family, signal_trails.merge(traced))
  io.write_stdout(report.write(surveyed, found, folds_siblings: not options.expand))
  exit_code(has_findings: not found.is_empty(), is_complete: surveyed.is_complete())
}

table exit_code(has_findings: Bool, is_complete: Bool) -> u8 {
  true  | _     => 1
  false | true  => 0
  false | false => 3
}

fn refuse(message: Str) -> u8 {
  io.report(2, "inherit-audit: {system.unquoted_line(message)}")
}

fn main() -> u8 {
  options = cli.read<Options>("inherit-audit") catch e { return cli.report(e) }
  if procfs.why_unusable() is some(why) { return refuse(why) }
  with Processes = procfs.ProcFs {} {
    audit(options) catch e {
      match e {
        Refusal(refusal) => refuse(refusal.message)
        io.Error(error) => refuse(error.unquoted())
        NoAnswer(_) => refuse("the inspection was interrupted")
      }
    }
  }
}

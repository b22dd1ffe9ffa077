import cli
import io
import system
import ./process { Pid }
import ./procfs
import ./survey { Processes, Survey }

// Finds descriptors, blocked or ignored signals and working folders that a daemon's children
// probably inherited by accident.
data Options { command: Command }

type Command =
  | inspect(pid: Pid)  // audit a running daemon and its descendants

Options is cli.Cli { command as "COMMAND" }

// The audit couldn't begin.
data Refusal { message: Text }

fn inspect(pid: Pid) -> Survey {
  cutoff = survey.wait_for_cutoff()
  match survey.presence(pid, cutoff) {
    :present(status) if status.is_thread => fail Refusal {
      message: "{pid} is a thread, not a process",
    }
    :present(_) => {}
    :absent => fail Refusal { message: "no process {pid} is running" }
    :unreadable(why) => fail Refusal { message: "process {pid} can't be read: {why}" }
  }

  survey.survey(pid, [], cutoff)
}

fn audit(options: Options) -> u8 {
  found = match options.command {
    :inspect(pid) => inspect(pid)
  }

  for member in found.family.members { Console.print("{member.status.pid} {member.status.name}") }

  0
}

fn refuse(message: Str) -> u8 {
  io.report(2, "inherit-audit: {system.unquoted_line(message)}")
}

fn main() -> u8 {
  options = cli.read<Options>("inherit-audit") catch e { return cli.report(e) }
  if procfs.why_unusable() is some(why) { return refuse(why) }
  with Processes = procfs.ProcFs {} {
    audit(options) catch e {
      match e {
        Refusal(refusal) => refuse(refusal.message)
        NoAnswer(_) => refuse("the inspection was interrupted")
      }
    }
  }
}

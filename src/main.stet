import cli
import io
import system
import ./audit
import ./launch
import ./marks { InvalidMark, Mark }
import ./process { Pid }
import ./procfs
import ./ranking { Rank }
import ./refusal { Refusal, refuse_if_empty }
import ./report
import ./survey { Survey }
import ./survey/gaps { has_warning }
import ./survey/identity
import ./survey/processes { Processes }

// Finds descriptors, blocked or ignored signals and working folders that a daemon's children
// probably inherited by accident.
data Options {
  intended: List<Text>,  // don't report this, as in 'file /var/log/* in worker'
  intended_file: List<cli.File>,  // read such marks from a file, one on each line
  min_rank: Text = "low",  // high, medium or low: leave out findings below this, except for locks
  expand: Bool,  // give each process its own line, and each connection its own finding
  command: Command,
}

type Command =
  | inspect(pid: Pid)  // audit a running daemon and its descendants
  // start a daemon, audit it and leave it running
  | launch(program: cli.Setting, arguments: cli.Rest, Launch)

data Launch {
  settle: Duration = 1s,  // how long to let it start up
  output: cli.File?,      // add its output and errors to this file, instead of discarding them
}

Launch is cli.Cli

Options is cli.Cli {
  intended as "--intended MARK", min_rank as "--min-rank RANK", command as "COMMAND"
}

fn inspect(pid: Pid) -> Survey {
  cutoff = identity.wait_for_cutoff()
  match identity.presence(pid, cutoff) {
    :present(status) if status.is_thread => fail Refusal {
      message: "{pid} is a thread, not a process",
    }
    :present(_) => {}
    :absent => fail Refusal { message: "no process {pid} is running" }
    :unreadable(why) => fail Refusal { message: "process {pid} can't be read: {why}" }
  }

  surveyed = survey.survey(pid, [], cutoff)
  refuse_if_empty(surveyed, "it exited before it could be inspected")
  surveyed
}

fn read_marks(options: Options) -> List<Mark> {
  options.intended.map(line => marks.parse(line))
    + options.intended_file.flat_map(file => marks.parse_lines(io.read_text(file.path())))
}

fn run(options: Options) -> u8 {
  // The all-clear needs a survey, in which every member was read and no status was refused.
  claim if succeeds and result == 0 {
    survey.survey returned _
      and not Processes.status returned :unreadable(_)
      and every survey.survey(_, _, _) returned seen { not has_warning(seen.gaps) }
  }

  // Nor is it given after a launch that warned, as it does of a daemon that failed.
  claim if succeeds and result == 0 {
    every launch.start_and_survey(_, _, _, _, _) returned seen { not has_warning(seen.gaps) }
  }

  min_rank = Rank.from_name(options.min_rank)
    else fail Refusal { message: "invalid rank '{options.min_rank}': expected high, medium or low" }

  intended = read_marks(options)
  surveyed = match options.command {
    :inspect(pid) => inspect(pid)
    :launch(program, arguments, how) => launch.start_and_survey(
      program.setting(),
      arguments.texts(),
      how.output?.path(),
      how.settle,
      is_at_fault,
    )
  }

  var audited = audit.run(surveyed, intended, joins_connections: not options.expand)
  audited.leave_out_below(min_rank)
  io.write_stdout(report.write(audited, folds_siblings: not options.expand))
  if options.command is :launch(_, _, _) {
    io.write_stdout(report.left_running(audited.survey.family))
  }

  audited.exit_code()
}

// Returns true if the output is why the daemon couldn't be started. That takes opening it, so this
// is here and not in launch.stet: package.stet keeps the code that runs programs from using files.
fn is_at_fault(output: Path, reason: system.FsError) -> Bool {
  // The runtime refuses /dev/stdout, though it can be opened.
  if reason is :invalid { return true }

  // The runtime has already tried to create it, so this leaves nothing new behind. A device fails
  // here and yet makes a good output, which a name such as "." never does.
  _ = io.open_to_write(output, durable: false) catch e {
    return e.reason == reason or e.reason is :invalid
  }

  false
}

fn refuse(message: Str) -> u8 {
  io.report(2, "inherit-audit: {system.unquoted_line(message)}")
}

fn main() -> u8 {
  options = cli.read<Options>("inherit-audit") catch e { return cli.report(e) }
  if procfs.why_unusable() is some(why) { return refuse(why) }
  with Processes = procfs.ProcFs {} {
    run(options) catch e {
      match e {
        Refusal(refusal) => refuse(refusal.message)
        InvalidMark(mark) => refuse("invalid mark '{mark.text}': {mark.problem}")
        io.Error(error) => refuse(error.unquoted())
        NoAnswer(_) => refuse("the inspection was interrupted")
      }
    }
  }
}

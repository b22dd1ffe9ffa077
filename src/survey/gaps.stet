// What a survey missed. The report has a warning or a note for each gap.
import ../process { Pid, Status }

// Something that the survey couldn't see.
pub type Gap =
  | exited(Status)
  | unreadable(pid: Pid, problem: Text)
  | failed(pid: Pid, how: Text)  // The launched process was killed, or exited with an error.

pub spec fn has_warning(gaps: [Gap]) -> Bool {
  any gap in gaps { gap is :unreadable(_, _) | :failed(_, _) }
}

pub fn warn(pid: Pid, problems: [Text], edit gaps: List<Gap>) {
  claim if has_warning(old gaps) or problems.size > 0 { has_warning(gaps) }

  for problem in Set.of(problems) { gaps.push(:unreadable(pid, problem)) }
}

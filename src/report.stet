// Puts an audit's results into words.
import printf
import shlex
import ./audit { Audit }
import ./blame { Blame }
import ./drawing
import ./family { Family }
import ./findings { Finding, Item }
import ./marks
import ./process { Descriptor, Socket }
import ./ranking { Harm, Ranked }
import ./signals
import ./survey/gaps { Gap }

pub fn write(audited: Audit, folds_siblings: Bool) -> Text {
  // Names of files and processes are chosen by the programs under inspection.
  lines_of(audited, folds_siblings).map(line => "{printf.replace_control_chars(line)}\n").join("")
}

fn lines_of(audited: Audit, folds_siblings: Bool) -> List<Text> {
  claim every gap in audited.survey.gaps { result.has(describe_gap(gap)) }

  var lines = List<Text>()
  for position, entry in audited.findings {
    lines.push("{position + 1}. [{entry.assessment.rank.name}] {title(entry.finding.item)}")
    for line in explain(audited.survey.family, entry, folds_siblings) { lines.push("   {line}") }
    lines.push("")
  }

  for at, gap in audited.survey.gaps {
    invariant every done in audited.survey.gaps[..at] { lines.has(describe_gap(done)) }

    lines.push(describe_gap(gap))
  }

  for mark in audited.unused_marks { lines.push("Note: the mark '{mark.text}' matched nothing.") }
  lines.push(summary(audited))
  lines
}

fn title(item: Item) -> Text {
  match item {
    :descriptor(held) => descriptor_title(held)
    :connections(protocol, address, count) => "{count} connections {protocol.name} {address}"
    :folder(folder) => {
      name = folder.path else "(inode {folder.file.inode})"
      "{if folder.is_deleted { "Deleted working" } else { "Working" }} folder {name}"
    }
    :signals(treatment, set) => {
      "{if treatment is :blocked { "Blocked" } else { "Ignored" }} {signals.describe(set)}"
    }
  }
}

fn descriptor_title(held: Descriptor) -> Text {
  noun: Text = match held.target.kind {
    :file => if held.is_deleted { "deleted or memory-only file" } else { "file" }
    :folder => if held.is_deleted { "deleted folder" } else { "folder" }
    :device => "device"
    :named_pipe => "named pipe"
    :pipe => if held.is_writable() { "write end of a pipe" } else { "read end of a pipe" }
    :socket => "socket"
    :eventfd(_) => "eventfd"
    :terminal_master(index) => "master side of terminal {index}, from"
    :signalfd(_) => "signalfd"
    :anonymous(label) | :other(label) => label
  }

  subject = if held.socket is some(socket) {
    "{socket.purpose.name} {addresses_of(socket)}"
  } else {
    "{noun} {held.path else "(inode {held.target.file.inode})"}"
  }

  if held.strongest_lock() is some(lock) {
    return "{if lock.is_exclusive { "Exclusive" } else { "Shared" }} lock on {subject}"
  }

  socket = held.socket else return "Open {subject}"
  "{if socket.purpose is :listener { "Listener" } else { "Connection" }} {addresses_of(socket)}"
}

fn addresses_of(socket: Socket) -> Text {
  far = if socket.far is some(address) { " to {address}" } else { "" }
  "{socket.protocol.name} {socket.own}{far}"
}

fn explain(family: Family, entry: Ranked, folds_siblings: Bool) -> List<Text> {
  claim if entry.finding.is_all_thin() { result.has("The evidence for that is thin.") }

  // The line that says who passed it down is about ancestors of the heirs.
  claim any blame.assign(_, _) returned blamed {
    blame.is_ancestor_of_heirs(family, blamed.culprit, entry.finding)
      and every line in describe_blame(family, blamed) { result.has(line) }
  }

  blamed = blame.assign(family, entry.finding)
  var lines: List<Text> = [entry.assessment.harm.text]
  if entry.finding.item is :descriptor(held) and held.is_listener() {
    lines.push_unique(Harm.address_in_use.text)  // Its harm is another if it holds a lock.
  }

  lines.append(describe_blame(family, blamed))
  if has_shorter_trails(entry.finding, blamed) {
    lines.push("It wasn't seen with some of them, whose trails end below it.")
  }

  if blamed.confidence is :thin { lines.push("The evidence for that is thin.") }
  if busy_lock_remark(entry.finding) is some(remark) { lines.push(remark) }
  if entry.assessment.is_fork_only {
    lines.push("Only forks of the same program have it, so it may be deliberate.")
  }

  for line in drawing.draw(family, entry.finding, blamed.culprit, folds_siblings) {
    lines.push("  {line}")
  }

  if lost_name_hint(family, entry.finding) is some(hint) { lines.push(hint) }
  options = marks.suggest(family, entry.finding).map(mark => "--intended {shlex.quote(mark)}")
  lines.push("If it's on purpose: {options.join(" ")}")
  lines
}

// A process can be named both for connections that it has and for others that it may once have had.
fn has_shorter_trails(finding: Finding, blamed: Blame) -> Bool {
  finding.item is :connections(_, _, _)
    and blamed.culprit is :carriers(named, _)
    and finding.carriers.any(carrier => carrier.source is none and not named.has(carrier.member))
}

fn busy_lock_remark(finding: Finding) -> Text? {
  if not finding.carriers.any(carrier => carrier.has_busy_lock) { return none }
  has_another = finding.carriers.any(carrier => carrier.has_lock)
  "{if has_another { "Another" } else { "The" }} lock kept changing during the inspection, so it isn't counted."
}

// The runtime resolves /proc's links but can't read their text, which has a deleted file's name.
fn lost_name_hint(family: Family, finding: Finding) -> Text? {
  top = finding.carriers[0]
  link: Text = match finding.item {
    :descriptor(held) if held.is_deleted => "fd/{held.number}"
    :folder(folder) if folder.is_deleted => "cwd"
    else => return none
  }

  "To see the name that it had: readlink /proc/{family.members[top.member].status.pid}/{link}"
}

fn describe_blame(family: Family, blamed: Blame) -> List<Text> {
  verb = match blamed.confidence {
    :strong => "Passed down"
    :likely => "Probably passed down"
    :thin => "Possibly passed down"
  }

  match blamed.culprit {
    :carriers(ids, end) => [
      "{verb} by {drawing.name_group(family, ids)}. The trail ends there: {end.text}.",
    ]
    :former_carrier(id) => [
      "The trail ends: no ancestor was seen with it. {drawing.name_group(family, [id])} may once have had it.",
    ]
    :unknown => ["The trail ends: whatever passed it down has exited."]
  }
}

fn describe_gap(gap: Gap) -> Text {
  match gap {
    :exited(status) =>
      "Note: {status.name} ({status.pid}) exited during the inspection, and is left out."
    :unreadable(pid, problem) => "Warning: process {pid}: {problem}."
    :failed(pid, how) => "Warning: the launched process ({pid}) {how}."
  }
}

fn summary(audited: Audit) -> Text {
  processes = audited.survey.family.members.size.with_noun("process", "processes")
  var text = "{audited.findings.size.with_noun("finding", "findings")} in {processes}."
  if audited.intended_count > 0 {
    text.add(" {audited.intended_count} more marked as intended.")
  }

  if audited.left_out_count > 0 {
    text.add(" {audited.left_out_count} more ranked below {audited.min_rank.name}.")
  }

  if audited.survey.gaps.any(gap => gap is :unreadable(_, _)) {
    text.add(" Part of the family couldn't be read, so there may be more.")
  } else if audited.survey.has_failed_daemon() {
    text.add(" The daemon has failed, so there may be more.")
  }

  text
}

// Names the processes at the top of what was launched, so that the author can stop them.
pub fn left_running(family: Family) -> Text {
  var text = ""
  for id, member in family.members {
    if member.parent is none or member.is_orphan {
      text.add("Left running: {drawing.name_group(family, [id])} and its descendants.\n")
    }
  }

  text
}

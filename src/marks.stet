// A mark says that something is inherited on purpose, as in "file /var/log/* in worker".
import glob
import printf
import ./family { Family }
import ./findings { Carrier, Finding, Item }
import ./process { Folder }
import ./signals { SignalSet, Treatment }

pub type Subject =
  | file(pattern: Text)
  | descriptor(number: Int)
  | folder(pattern: Text)
  | signals(Treatment, SignalSet)

// `program` is a pattern for the names of the processes that are meant to have the subject.
pub data Mark { text: Text, subject: Subject, program: Text }

pub data InvalidMark { text: Text, problem: Text }

pub fn parse(line: Str) -> Mark {
  text = line.trim()
  (head, program) = text.cut_text(" in ")
  (kind, rest) = head.cut(' ')
  value = (rest else "").trim()
  subject: Subject = match kind {
    "file" if not value.is_empty() => :file(value)
    "folder" if not value.is_empty() => :folder(value)
    "fd" => :descriptor(value.parse_digits(10)
      else fail InvalidMark { text, problem: "expected a number" })
    "blocked" | "ignored" => {
      set = signals.parse_set(value)
        else fail InvalidMark { text, problem: "expected signals, such as HUP,TERM" }
      :signals(if kind == "blocked" { :blocked } else { :ignored }, set)
    }
    else => fail InvalidMark {
      text,
      problem: "expected file, fd, folder, blocked or ignored, and then a value",
    }
  }

  Mark { text, subject, program: (program else "*").trim() }
}

// Reads a mark from each line that isn't blank or a comment.
pub fn parse_lines(text: Str) -> List<Mark> {
  text.lines()
    .filter(line => not line.is_blank() and not line.trim().starts_with("#"))
    .map(line => parse(line))
}

fn Mark.covers(self, family: Family, item: Item, carrier: Carrier) -> Bool {
  if not glob.matches_wildcard(@program, family.members[carrier.member].status.name) {
    return false
  }

  match @subject {
    :file(pattern) =>
      item is :descriptor(held) and held.path is some(path) and glob.matches_wildcard(pattern, path)
    :descriptor(number) => carrier.number == number
    :folder(pattern) => item is :folder(folder) and glob.matches_wildcard(pattern, name_of(folder))
    :signals(treatment, set) =>
      item is :signals(how, found) and how == treatment and (found & ~set) == 0
  }
}

fn name_of(folder: Folder) -> Text { folder.path else "(unnamed)" }

pub data Sorted { open: List<Finding>, intended: List<Finding>, unused: List<Mark> }

// Excuses the heirs that a mark covers. A finding stays open until all of its heirs are excused.
pub fn apply(marks: [Mark], family: Family, take found: List<Finding>) -> Sorted {
  var used = Set<Size>()
  for edit finding in found {
    for edit carrier in finding.carriers {
      if carrier.role is not :heir { continue }
      for position, mark in marks {
        if mark.covers(family, finding.item, carrier) {
          carrier.role = :intended
          used.add(position)
        }
      }
    }
  }

  var unused = List<Mark>()
  for position, mark in marks {
    if not used.has(position) { unused.push(mark) }
  }

  Sorted {
    open: found.filter(finding => finding.has_heir()),
    intended: found.filter(finding => not finding.has_heir()),
    unused,
  }
}

// Returns marks that would excuse the heirs of this finding.
pub fn suggest(family: Family, finding: Finding) -> List<Text> {
  Set.of(finding.heirs().map(heir => {
    subject = match finding.item {
      :descriptor(held) => if held.path is some(path) {
        "file {pattern_for(path)}"
      } else {
        "fd {heir.number else panic("a descriptor's carrier has a number")}"
      }
      :folder(folder) => "folder {pattern_for(name_of(folder))}"
      :signals(treatment, set) =>
        "{treatment.name} {signals.list(set).map(signal => signals.name(signal)).join(",")}"
    }

    name = family.members[heir.member].status.name
    if name.is_empty() { subject } else { "{subject} in {pattern_for(name)}" }
  })).keys()
}

// Characters that can't be printed, or that would split the mark, become wildcards.
fn pattern_for(name: Str) -> Text {
  var pattern = ""
  for char in name.chars {
    if char is '*' | '?' | '\\' { pattern.push('\\') }
    is_plain = not char.is_space() and printf.replace_control_chars("{char}") == "{char}"
    pattern.push_char(if is_plain { char } else { '?' })
  }

  pattern
}

// A mark says that something is inherited on purpose, as in "file /var/log/* in worker".
import glob
import printf
import ./family { Family }
import ./findings { Carrier, Finding, Item, Role, times_listed }
import ./process { Folder, Protocol, Purpose, Socket }
import ./signals { SignalSet, Treatment }

pub type Subject =
  | file(pattern: Text)
  | descriptor(number: Int)
  | lock(number: Int)
  | socket(Purpose, Protocol, pattern: Text)
  | folder(pattern: Text)
  | signals(Treatment, SignalSet)

// `program` is a pattern for the names of the processes that are meant to have the subject.
pub data Mark { text: Text, subject: Subject, program: Text }

pub data InvalidMark { text: Text, problem: Text }

pub fn parse(line: Str) -> Mark {
  text = line.trim()
  (head, program) = text.cut_text(" in ")
  (kind, rest) = head.cut(' ')
  value = (rest else "").trim()
  subject: Subject = match kind {
    "file" if not value.is_empty() => :file(value)
    "folder" if not value.is_empty() => :folder(value)
    "fd" | "lock" => {
      number = value.parse_digits(10) else fail InvalidMark { text, problem: "expected a number" }
      if kind == "fd" { :descriptor(number) } else { :lock(number) }
    }
    "listener" | "connection" => {
      problem = "expected tcp, udp or unix, and then an address"
      (name, some(address)) = value.cut(' ') else fail InvalidMark { text, problem }
      protocol = Protocol.from_name(name) else fail InvalidMark { text, problem }
      :socket(if kind == "listener" { :listener } else { :connection }, protocol, address.trim())
    }
    "blocked" | "ignored" => {
      set = signals.parse_set(value)
        else fail InvalidMark { text, problem: "expected signals, such as HUP,TERM" }
      :signals(if kind == "blocked" { :blocked } else { :ignored }, set)
    }
    else => fail InvalidMark {
      text,
      problem: "expected file, fd, lock, listener, connection, folder, blocked or ignored, and then a value",
    }
  }

  Mark { text, subject, program: (program else "*").trim() }
}

// Reads a mark from each line that isn't blank or a comment.
pub fn parse_lines(text: Str) -> List<Mark> {
  text.lines()
    .filter(line => not line.is_blank() and not line.trim().starts_with("#"))
    .map(line => parse(line))
}

// Says what a mark means. It never reaches another program, another kind of thing, or a finding
// with a signal that it doesn't list. `is_lock` says that the finding is about a lock.
pub spec fn Mark.is_about(
  self,
  family: Family,
  item: Item,
  is_lock: Bool,
  carrier: Carrier,
) -> Bool {
  holder = family.members.get(carrier.member) else return false
  glob.matches_wildcard(@program, holder.status.name) and match (@subject, item) {
    (:descriptor(number), _) => carrier.number == number and not is_lock
    (:lock(number), _) => carrier.number == number and is_lock
    (:file(pattern), :descriptor(held)) =>
      held.path is some(path) and glob.matches_wildcard(pattern, path)
    (:socket(purpose, protocol, pattern), :descriptor(held)) => not is_lock
      and held.socket is some(socket)
      and socket.purpose == purpose
      and socket.protocol == protocol
      and (glob.matches_wildcard(pattern, socket.own)
        or (socket.far is some(far) and glob.matches_wildcard(pattern, far)))
    (:folder(pattern), :folder(folder)) =>
      glob.matches_wildcard(pattern, folder.path else "(unnamed)")
    (:signals(treatment, marked), :signals(how, found)) =>
      how == treatment and (found & marked) == found
    else => false
  }
}

fn Mark.covers(self, family: Family, item: Item, is_lock: Bool, carrier: Carrier) -> Bool {
  claim result == @is_about(family, item, is_lock, carrier)

  if not glob.matches_wildcard(@program, family.members[carrier.member].status.name) {
    return false
  }

  match @subject {
    :file(pattern) =>
      item is :descriptor(held) and held.path is some(path) and glob.matches_wildcard(pattern, path)
    :descriptor(number) => not is_lock and carrier.number == number
    :lock(number) => is_lock and carrier.number == number
    :socket(purpose, protocol, pattern) => {
      :descriptor(held) = item else return false
      socket = held.socket else return false
      not is_lock
        and socket.purpose == purpose
        and socket.protocol == protocol
        and has_address(socket, pattern)
    }
    :folder(pattern) => item is :folder(folder) and glob.matches_wildcard(pattern, name_of(folder))
    :signals(treatment, set) =>
      item is :signals(how, found) and how == treatment and (found & ~set) == 0
  }
}

fn has_address(socket: Socket, pattern: Str) -> Bool {
  glob.matches_wildcard(pattern, socket.own)
    or (socket.far is some(far) and glob.matches_wildcard(pattern, far))
}

fn name_of(folder: Folder) -> Text { folder.path else "(unnamed)" }

pub data Sorted { open: List<Finding>, intended: List<Finding>, unused: List<Mark> }

pub spec fn is_marked(marks: [Mark], family: Family, finding: Finding, carrier: Carrier) -> Bool {
  carrier.role is :heir and any mark in marks {
    mark.is_about(family, finding.item, finding.is_about_lock(), carrier)
  }
}

// Says that `after` is `before` with its marked heirs excused, and nothing else changed.
pub spec fn is_excused(marks: [Mark], family: Family, before: Finding, after: Finding) -> Bool {
  after.item == before.item
    and after.carriers.size == before.carriers.size
    and every at, carrier in before.carriers {
      role = if is_marked(marks, family, before, carrier) { Role.intended } else { carrier.role }

      after.carriers[at] == Carrier { ..carrier, role }
    }
}

// So a lock's heirs stay reported unless a mark names a file or a lock.
pub proof fn a_lock_is_only_hidden_on_purpose(
  mark: Mark,
  family: Family,
  finding: Finding,
  heir: Carrier,
) {
  claim if is_marked([mark], family, finding, heir)
      and finding.item is :descriptor(held)
      and (held.strongest_lock() is not none
        or any carrier in finding.carriers { carrier.has_lock or carrier.has_busy_lock }) {
    mark.subject is :file(_) | :lock(_)
  }
}

// So marking a server's port never hides a client that a worker is keeping waiting, or the reverse.
pub proof fn listeners_and_connections_are_marked_apart(
  mark: Mark,
  family: Family,
  finding: Finding,
  heir: Carrier,
) {
  claim if is_marked([mark], family, finding, heir) and mark.subject is :socket(purpose, _, _) {
    finding.item is :descriptor(held) and held.socket is some(socket) and socket.purpose == purpose
  }
}

fn excuse(marks: [Mark], family: Family, edit finding: Finding, edit used: Set<Size>) {
  claim is_excused(marks, family, old finding, finding)
  claim every who: Int, number: Int {
    finding.times_listing(who, number) == (old finding).times_listing(who, number)
  }

  is_lock = finding.is_about_lock()
  for at, edit carrier in finding.carriers {
    invariant every who: Int, number: Int {
      finding.times_listing(who, number) == (old finding).times_listing(who, number)
    }

    invariant every done, was in (old finding).carriers[..at] {
      finding.carriers[done].role
        == if is_marked(marks, family, old finding, was) { Role.intended } else { was.role }
    }

    if carrier.role is :heir
        and use_marks(marks, family, finding.item, is_lock, carrier, edit used) {
      carrier.role = :intended
    }
  }
}

// Returns true if any mark covers the carrier, and adds the positions of all that do to `used`.
fn use_marks(
  marks: [Mark],
  family: Family,
  item: Item,
  is_lock: Bool,
  carrier: Carrier,
  edit used: Set<Size>,
) -> Bool {
  claim result == any mark in marks { mark.is_about(family, item, is_lock, carrier) }

  var is_covered = false
  for position, mark in marks {
    if mark.covers(family, item, is_lock, carrier) {
      is_covered = true
      used.add(position)
    }
  }

  is_covered
}

// Excuses the heirs that a mark covers. A finding stays open until all of its heirs are excused.
pub fn apply(marks: [Mark], family: Family, take found: List<Finding>) -> Sorted {
  // An heir that no mark covers stays reported, along with the rest of its finding.
  claim every before in old found {
    every heir in before.carriers {
      if heir.role is :heir and not is_marked(marks, family, before, heir) {
        any after in result.open { is_excused(marks, family, before, after) }
      }
    }
  }

  // Nothing else is reported, so a finding whose heirs are all covered is hidden.
  claim every after in result.open {
    after.has_heir() and any before in old found { is_excused(marks, family, before, after) }
  }

  claim result.open.size + result.intended.size == (old found).size
  claim every who: Int, number: Int {
    times_listed(result.open, who, number) <= times_listed(old found, who, number)
  }

  var used = Set<Size>()
  for at, edit finding in found {
    invariant every done in 0..at { is_excused(marks, family, (old found)[done], found[done]) }
    invariant every who: Int, number: Int {
      times_listed(found, who, number) == times_listed(old found, who, number)
    }

    excuse(marks, family, edit finding, edit used)
  }

  var unused = List<Mark>()
  for position, mark in marks {
    if not used.has(position) { unused.push(mark) }
  }

  Sorted {
    open: findings.with_heirs(found),
    intended: found.filter(finding => not finding.has_heir()),
    unused,
  }
}

// Returns marks that would excuse the heirs of this finding.
pub fn suggest(family: Family, finding: Finding) -> List<Text> {
  is_lock = finding.is_about_lock()
  by_number = if is_lock { "lock" } else { "fd" }
  Set.of(finding.heirs().map(heir => {
    subject = match finding.item {
      :descriptor(held) => if held.path is some(path) {
        "file {pattern_for(path)}"
      } else if not is_lock and held.socket is some(socket) {
        "{socket.purpose.name} {socket.protocol.name} {address_pattern(family.steady_address(socket))}"
      } else {
        "{by_number} {heir.number else panic("a descriptor's carrier has a number")}"
      }
      :connections(protocol, address, _) => "connection {protocol.name} {address_pattern(address)}"
      :folder(folder) => "folder {pattern_for(name_of(folder))}"
      :signals(treatment, set) =>
        "{treatment.name} {signals.list(set).map(signal => signals.name(signal)).join(",")}"
    }

    name = family.members[heir.member].status.name
    if name.is_empty() { subject } else { "{subject} in {pattern_for(name)}" }
  })).keys()
}

// A Unix socket's name can be a relative path, and so can begin with the word "in".
fn address_pattern(address: Str) -> Text {
  pattern = pattern_for(address)
  if pattern == "in" or pattern.starts_with("in ") { "\\{pattern}" } else { pattern }
}

// Characters that can't be printed become wildcards, and so does a space that would be trimmed.
fn pattern_for(name: Str) -> Text {
  chars = name.char_list()
  var pattern = ""
  for at, char in chars {
    if char is '*' | '?' | '\\' { pattern.push('\\') }
    is_trimmed = char == ' ' and (at == 0 or at == chars.size - 1)
    is_plain = not is_trimmed and printf.replace_control_chars("{char}") == "{char}"
    pattern.push_char(if is_plain { char } else { '?' })
  }

  // Otherwise the rest could be taken for a program's name.
  pattern.replace(" in", " \\in")
}

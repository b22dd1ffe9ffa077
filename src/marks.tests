import ./audit
import ./descriptor_trails
import ./family { Member }
import ./folder_trails
import ./kernel { steps_of }
import ./process { Descriptor, Lock, SignalState }
import ./samples {
  connection, family_of, file, listener, member, object, outline, sharing, working_in,
}
import ./signal_trails
import ./survey { Survey }

// A daemon and two children, which all have a file, a socket, two blocked signals and a folder.
fn leaky(path: Str = "/log/a", name: Str = "worker") -> Family {
  var daemon = working_in(none, 9, path)
  daemon.signals = SignalState { blocked: 0x3, blocked_somewhere: 0x3 }
  if edit daemon.files is some(files) {
    files.descriptors = [Descriptor { ..file(3, 1), path }, object(4, 2, :socket)]
  }

  family_of([
    daemon,
    Member { ..daemon, parent: 0, status: member(0, [], name).status },
    Member { ..daemon, parent: 0, status: member(0, [], "helper").status },
  ])
}

fn traced(family: Family) -> List<Finding> {
  descriptor_trails.trace(family) + signal_trails.trace(family) + folder_trails.trace(family)
}

// Returns the positions of the findings that the marks hide.
fn hidden_by(lines: Str) -> List<Int> {
  all = traced(leaky())
  sorted = apply(parse_lines(lines), leaky(), all)
  expect sorted.open.size + sorted.intended.size == 5
  sorted.intended.map(gone => all.find_where(finding => finding.item == gone.item) else -1)
}

test "a mark hides its subject and nothing else" {
  expect hidden_by("file /log/*") == [0]
  expect hidden_by("fd 4") == [1]
  expect hidden_by("blocked hup") == [2]
  expect hidden_by("blocked 1, SIGINT") == [2, 3]
  expect hidden_by("folder /log/a") == [4]
  expect hidden_by("# none of these\n\nfile /log\nfd 5\nignored HUP\nfolder /log\nfd 4 in other")
    .is_empty()
}

test "a mark for one program leaves the others' copies reported" {
  sorted = apply([parse("fd 4 in work*")], leaky(), traced(leaky()))
  expect outline(sorted.open)[1] == "0 origin, 1<0 intended strong, 2<0 heir strong"
  expect hidden_by("fd 4 in worker\nfd 4 in helper") == [1]
}

test "marks that match nothing are listed" {
  sorted = apply(parse_lines("fd 4\nfd 5\nfd 4 in helper"), leaky(), traced(leaky()))
  expect sorted.unused.map(mark => mark.text) == ["fd 5"]
}

test "a mark with a mistake in it is refused" {
  line = each(
    "",
    "file",
    "folder  in a",
    "fd",
    "fd -1",
    "blocked",
    "ignored TERN",
    "blocked 65",
    "lock",
    "lock /a",
    "listener",
    "listener sctp *:8080",
    "listener *:8080",
    "listener tcp",
    "listener tcp  in worker",
    "connection unix ",
    "connection tcp6 *",
  )
  expect parse(line) fails InvalidMark { .. }
}

fn expect_suggestions_work(path: Str, name: Str) {
  family = leaky(path, name)
  all = traced(family)
  for finding in all {
    lines = suggest(family, finding).map(mark => printf.replace_control_chars(mark)).join("\n")
    expect apply(parse_lines(lines), family, all).intended.map(gone => gone.item) == [finding.item]
  }
}

test "the suggested marks hide their finding, whatever things are called" (path: Text, name: Text) {
  expect_suggestions_work("/a{path}", name)
  expect_suggestions_work("/a in b/*\\?\n ", " in [x] ")
}

// A mark in a form that a plain comparison can apply, so the model needs no patterns.
type Meant =
  | log
  | any_file
  | fd(u8)
  | lock(u8)
  | home
  | blocked(kernel.KnownSignal)
  | ignored(kernel.KnownSignal)

data DrawnMark { meant: Meant, only_in_odd: Bool }

fn DrawnMark.line(self) -> Text {
  subject: Text = match @meant {
    :log => "file /files/1"
    :any_file => "file /files/*"
    :fd(number) => "fd {3 + number % 4}"
    :lock(number) => "lock {3 + number % 4}"
    :home => "folder /home"
    :blocked(signal) => "blocked {signal.name}"
    :ignored(signal) => "ignored {signal.name}"
  }

  if @only_in_odd { "{subject} in odd" } else { subject }
}

// One thing that one process is reported for. A mask is split into its signals.
data Charge { item: Item, heir: Carrier }

fn DrawnMark.excuses(self, family: Family, charge: Charge) -> Bool {
  if @only_in_odd and family.members[charge.heir.member].status.name != "odd" { return false }
  match @meant {
    :log => charge.item is :descriptor(held) and held.target.file.inode == 1
    :any_file => charge.item is :descriptor(held) and held.target.kind is :file
    :fd(number) => charge.heir.number == 3 + number % 4 and not is_lock(charge.item)
    :lock(number) => charge.heir.number == 3 + number % 4 and is_lock(charge.item)
    :home => charge.item is :folder(folder) and folder.path == "/home"
    :blocked(signal) => charge.item == :signals(:blocked, signal.bit)
    :ignored(signal) => charge.item == :signals(:ignored, signal.bit)
  }
}

fn charges(findings: [Finding]) -> List<Charge> {
  var all = List<Charge>()
  for finding in findings {
    for heir in finding.heirs() {
      if finding.item is :signals(how, set) {
        for signal in signals.list(set) {
          all.push(Charge { item: :signals(how, signals.only(signal)), heir })
        }
      } else {
        all.push(Charge { item: finding.item, heir })
      }
    }
  }

  all
}

test "an audit with marks is the one without, less just what they cover" (
  steps: List<kernel.Step>,
  drawn: List<DrawnMark>,
) {
  family = kernel.run(steps).family()
  surveyed = Survey { family, gaps: [] }
  given = drawn.first_items(3)
  plain = audit.run(surveyed, [])
  marked = audit.run(surveyed, given.map(mark => parse(mark.line())))

  all = charges(plain.findings.map(entry => entry.finding))
  expect Set.of(all) == Set.of(charges(traced(family)))
  expected = all.filter(charge => not given.any(mark => mark.excuses(family, charge)))
  left = charges(marked.findings.map(entry => entry.finding))
  expect left.size == expected.size and Set.of(left) == Set.of(expected)
  expect marked.unused_marks.map(mark => mark.text)
    == given
      .filter(mark => not all.any(charge => mark.excuses(family, charge)))
      .map(mark => mark.line())

  // The findings that no mark touches keep their chains, their ranks and their order.
  untouched =
    plain.findings.filter(entry => charges([entry.finding]).all(charge => expected.has(charge)))
  expect marked.findings.filter(entry => untouched.has(entry)) == untouched
}

// Returns true if the marks that are suggested for one family's file also hide the other's.
fn suggestion_hides(suggested_for: Family, other: Family) -> Bool {
  marks = suggest(suggested_for, traced(suggested_for)[0]).map(mark => parse(mark))
  not apply(marks, other, traced(other)).intended.is_empty()
}

test "the mark that's suggested for a name with a space doesn't hide a similar name" {
  expect not suggestion_hides(leaky("/my log"), leaky("/my.log"))
}

test "a suggested mark hides a printable name, and none that differs from it" (
  picks: List<u8>,
  changed: u8,
  is_program: Bool,
) {
  pieces = [" ", "in", " in ", "*", "?", "\\", ".", "é", "\u{a0}"]
  parts = picks.first_items(6).map(pick => "{pieces[Int(pick) % pieces.size]}") + ["in"]
  var others = copy parts
  others[Int(changed) % parts.size] = "_"
  (name, other) = ("x{parts.join("")}", "x{others.join("")}")
  family = if is_program { leaky(name: name) } else { leaky("/{name}") }
  expect suggestion_hides(family, family)
  expect not suggestion_hides(
    family,
    if is_program { leaky(name: other) } else { leaky("/{other}") },
  )
}

test "the marks that are suggested for all that has no lock and no path hide no lock" (
  steps: List<kernel.Step>,
  locking: kernel.Locking,
) {
  family = kernel.run(steps_of(0, [:lock(0, locking)]) + steps).family()
  all = traced(family)
  given = all
    .filter(found => not is_lock(found.item))
    .flat_map(finding => suggest(family, finding))
    .filter(line => not line.starts_with("file"))
  left = apply(given.map(line => parse(line)), family, all).open
  expect left.filter(found => is_lock(found.item)) == all.filter(found => is_lock(found.item))
}

fn is_lock(item: Item) -> Bool {
  item is :descriptor(held) and held.strongest_lock() is not none
}

test "a worker's lock takes a lock mark, even if the daemon was only seen with it once" {
  held = Descriptor { ..file(3, 1, lock: Lock { is_exclusive: false, taker: 100 }), path: none }
  above = each(held, Descriptor { ..held, first: file(3, 1).first })
  family = family_of([member(none, [above]), member(0, [held])])
  all = traced(family)
  expect suggest(family, all[0]) == ["lock 3 in worker"]
  expect apply(parse_lines("fd 3\nlock 4\nlock 3 in other"), family, all).open == all
  expect apply(parse_lines("lock 3 in worker"), family, all).open.is_empty()
}

fn unix_socket(number: Int, purpose: Purpose, name: Str) -> Descriptor {
  Descriptor {
    ..object(number, number, :socket),
    socket: Socket { purpose, protocol: :unix, own: name },
  }
}

// Returns the numbers of the descriptors that the mark hides.
fn sockets_hidden_by(line: Str) -> List<Int> {
  family = family_of(sharing([
    listener(3, 3, 80),
    listener(4, 4, 80, :udp),
    connection(5, 5, from: 80, to: 5000),
    connection(6, 6, from: 6000, to: 80),
    unix_socket(7, :listener, "/run/ctl"),
    unix_socket(8, :connection, "/run/ctl"),
    unix_socket(9, :connection, "(unnamed)"),
    object(10, 10, :socket),
  ]))

  apply([parse(line)], family, traced(family)).intended.filter_map(gone => gone.carriers[0].number)
}

test "a socket's mark goes by its purpose, its protocol and either end" {
  expect sockets_hidden_by("listener tcp *:80") == [3]
  expect sockets_hidden_by("listener udp   * in work*") == [4]
  expect sockets_hidden_by("connection tcp *:80") == [5, 6]
  expect sockets_hidden_by("connection tcp 10.0.0.2:5???") == [5]
  expect sockets_hidden_by("listener unix *") == [7]
  expect sockets_hidden_by("connection unix */ctl") == [8]
  expect sockets_hidden_by("connection unix (unnamed)") == [9]
  expect sockets_hidden_by("fd 3") == [3]
  expect sockets_hidden_by(
    each(
      "listener tcp *:8",
      "listener tcp * in other",
      "connection udp *",
      "connection tcp * to *",
      "file *",
    )
  ).is_empty()
}

test "a connection's own end is suggested only if the family listens on that port" {
  server = each(listener(3, 3, 80), listener(3, 3, 81), listener(3, 3, 80, :udp), connection(3, 3))
  held = connection(4, 4, from: 80, to: 5000)
  family = family_of([
    member(none, [held]),
    member(0, [held]),
    member(0, [Descriptor { ..server, number: 0 }]),
  ])
  end = if server == listener(3, 3, 80) { "10.0.0.1:80" } else { "10.0.0.2:5000" }
  expect traced(family).map(found => suggest(family, found)) == [["connection tcp {end} in worker"]]
}

test "the mark that's suggested for a Unix socket hides it, and no other" (drawn: Text) {
  purpose = each(Purpose.all)
  for name in ["in", "in x", " a in b ", "@*?\\", printf.replace_control_chars("{drawn}.")] {
    family = family_of(sharing([unix_socket(3, purpose, name)]))
    expect suggestion_hides(family, family)
    expect not suggestion_hides(family, family_of(sharing([unix_socket(3, purpose, "{name}x")])))
  }
}

test "a socket that holds a lock takes a lock mark" {
  locked = file(3, 1, lock: Lock { is_exclusive: true }).latest
  family = family_of(sharing([
    Descriptor { ..each(listener(3, 1), connection(3, 1)), first: locked, latest: locked },
  ]))
  all = traced(family)
  expect apply(parse_lines("listener tcp *\nconnection tcp *"), family, all).open == all
  expect suggest(family, all[0]) == ["lock 3 in worker"]
}

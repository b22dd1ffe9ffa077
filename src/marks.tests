import ./descriptor_trails
import ./family { Member }
import ./folder_trails
import ./process { Descriptor, SignalState }
import ./samples { family_of, file, member, object, outline, working_in }
import ./signal_trails

// A daemon and two children, which all have a file, a socket, two blocked signals and a folder.
fn leaky(path: Str = "/log/a", name: Str = "worker") -> Family {
  var daemon = working_in(none, 9, path)
  daemon.signals = SignalState { blocked: 0x3, blocked_somewhere: 0x3 }
  if edit daemon.files is some(files) {
    files.descriptors = [Descriptor { ..file(3, 1), path }, object(4, 2, :socket)]
  }

  family_of([
    daemon,
    Member { ..daemon, parent: 0, status: member(0, [], name).status },
    Member { ..daemon, parent: 0, status: member(0, [], "helper").status },
  ])
}

fn traced(family: Family) -> List<Finding> {
  descriptor_trails.trace(family) + signal_trails.trace(family) + folder_trails.trace(family)
}

// Returns the positions of the findings that the marks hide.
fn hidden_by(lines: Str) -> List<Int> {
  all = traced(leaky())
  sorted = apply(parse_lines(lines), leaky(), all)
  expect sorted.open.size + sorted.intended.size == 5
  sorted.intended.map(gone => all.find_where(finding => finding.item == gone.item) else -1)
}

test "a mark hides its subject and nothing else" {
  expect hidden_by("file /log/*") == [0]
  expect hidden_by("fd 4") == [1]
  expect hidden_by("blocked hup") == [2]
  expect hidden_by("blocked 1, SIGINT") == [2, 3]
  expect hidden_by("folder /log/a") == [4]
  expect hidden_by("# none of these\n\nfile /log\nfd 5\nignored HUP\nfolder /log\nfd 4 in other")
    .is_empty()
}

test "a mark for one program leaves the others' copies reported" {
  sorted = apply([parse("fd 4 in work*")], leaky(), traced(leaky()))
  expect outline(sorted.open)[1] == "0 origin, 1<0 intended strong, 2<0 heir strong"
  expect hidden_by("fd 4 in worker\nfd 4 in helper") == [1]
}

test "marks that match nothing are listed" {
  sorted = apply(parse_lines("fd 4\nfd 5\nfd 4 in helper"), leaky(), traced(leaky()))
  expect sorted.unused.map(mark => mark.text) == ["fd 5"]
}

test "mistakes are refused" {
  line = each(
    "",
    "file",
    "folder  in a",
    "fd",
    "fd -1",
    "blocked",
    "ignored TERN",
    "blocked 65",
    "lock /a",
  )
  expect parse(line) fails InvalidMark { .. }
}

fn expect_suggestions_work(path: Str, name: Str) {
  family = leaky(path, name)
  all = traced(family)
  for finding in all {
    lines = suggest(family, finding).map(mark => printf.replace_control_chars(mark)).join("\n")
    expect apply(parse_lines(lines), family, all).intended.map(gone => gone.item) == [finding.item]
  }
}

test "the suggested marks hide their finding, whatever things are called" (path: Text, name: Text) {
  expect_suggestions_work("/a{path}", name)
  expect_suggestions_work("/a in b/*\\?\n ", " in [x] ")
}

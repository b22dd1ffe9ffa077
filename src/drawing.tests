import ./descriptor_trails
import ./family { Member }
import ./samples { family_of, member, object }

const socket = object(4, 1, :socket)
const copied = "fd 4, strong: the very same kernel object"

fn drawn(members: [Member], folds_siblings: Bool = true) -> List<Text> {
  family = family_of(members)
  [finding] = descriptor_trails.trace(family) else panic("there's one finding")
  draw(family, finding, blame.assign(family, finding).culprit, folds_siblings)
}

test "forty workers take one line, and so do their helpers" {
  members = [member(none, [socket], "daemon")]
    + List.filled(40, member(0, [socket]))
    + List.filled_by(40, at => member(at + 1, [socket], "helper"))
    + [member(0, [object(0, 1, :socket)], "logger"), member(0, [], "innocent")]
  expect drawn(members) == [
    "daemon (100): fd 4",
    "├─ worker x40 (101, 102, 103, 104, ...): {copied}",
    "│  └─ helper x40 (141, 142, 143, 144, ...): {copied}",
    "└─ logger (181): fd 0, a standard stream",
  ]
  expect drawn(members, folds_siblings: false).size == 82
}

test "the processes in between are drawn, and those above the culprit aren't" {
  hidden = Member { ..member(1, [], "sudo"), files: none }
  expect drawn([
    member(none),
    member(0, [], "daemon"),
    hidden,
    member(1, [socket]),
    member(2, [socket]),
  ])
    == [
      "daemon (101): doesn't have it now",
      "├─ sudo (102): couldn't be read",
      "│  └─ worker (104): {copied}",
      "└─ worker (103): {copied}",
    ]
}

test "a process's name can't control the terminal" {
  expect name_group(family_of([member(none, [], "a\n\u{1b}[2J")]), [0])
    == "a\u{fffd}\u{fffd}[2J (100)"
}

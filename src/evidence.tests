import ./process { Lock, OpenState }
import ./samples { file, object }

const child = Heir { has_execed: true, is_child: true }
const exclusive = Lock { is_exclusive: true, taker: 10 }

fn verdict(source: Descriptor, held: Descriptor, heir: Heir = child) -> Confidence? {
  weigh(source, held, heir)?.confidence
}

fn moving(from: Int, to: Int) -> Descriptor {
  Descriptor { ..file(3, 1, offset: from), latest: OpenState { flags: 1, offset: to } }
}

test "the same name, or even the same inode, earns no blame by itself" {
  replaced = Descriptor { ..file(3, 2, offset: 40), path: file(3, 1).path }
  expect verdict(file(3, 1, offset: 40), replaced) is none
  expect verdict(file(3, 1), file(4, 1)) is none
}

test "the number and the offset each add weight" {
  expect weigh(file(3, 1), file(3, 1), child)
    == Evidence { confidence: :thin, clues: [:same_inode, :same_number, :no_offset] }
  expect verdict(file(3, 1, offset: 40), file(4, 1, offset: 40)) == :thin
  expect weigh(file(3, 1, offset: 40), file(3, 1, offset: 40), child)
    == Evidence { confidence: :likely, clues: [:same_inode, :same_number, :same_offset] }
}

test "different offsets, flags or locks show separate opens" {
  expect verdict(file(3, 1, offset: 40), file(3, 1, offset: 41)) is none
  expect verdict(file(3, 1, flags: 0), file(3, 1, flags: 1)) is none
  expect verdict(file(3, 1, lock: exclusive), file(3, 1)) is none
  expect verdict(object(3, 1, :pipe, flags: 0), object(3, 1, :pipe, flags: 1)) is none
}

test "a pipe, a socket or an exclusive lock is strong evidence, at any number" {
  expect verdict(object(3, 1, :pipe), object(9, 1, :pipe)) == :strong
  expect verdict(object(3, 1, :socket), object(9, 1, :socket)) == :strong
  expect verdict(file(3, 1, lock: exclusive), file(9, 1, lock: exclusive)) == :strong
  expect verdict(object(3, 1, :named_pipe), object(9, 1, :named_pipe)) is none
}

test "a shared lock only counts if one process took it" {
  mine = Lock { is_exclusive: false, taker: 10 }
  expect verdict(file(3, 1, lock: mine), file(3, 1, lock: mine)) == :likely
  expect verdict(file(3, 1, lock: mine), file(3, 1, lock: Lock { ..mine, taker: 11 })) is none

  doubtful = Descriptor { ..file(4, 1, lock: mine), closes_on_exec: true }
  expect verdict(file(3, 1, lock: mine), doubtful, Heir { ..child, is_child: false }) == :thin
}

test "the inode that kernel objects share proves nothing" {
  expect verdict(object(3, 1, :eventfd(1)), object(3, 1, :eventfd(2))) is none
  expect verdict(object(3, 1, :eventfd(1)), object(4, 1, :eventfd(1))) == :strong
  timer = object(3, 1, :anonymous("timerfd"))
  expect weigh(timer, timer, child)
    == Evidence { confidence: :thin, clues: [:same_kind, :same_number, :no_offset] }
}

// Each letter is something that it watches.
fn epoll(first: Str, latest: Str) -> Descriptor {
  Descriptor {
    ..object(3, 1, :anonymous("epoll instance")),
    first: OpenState { details: first.char_list().map(letter => "{letter}") },
    latest: OpenState { details: latest.char_list().map(letter => "{letter}") },
  }
}

test "epoll instances that watch different things aren't copies, even if they're busy" {
  expect verdict(epoll("a", "a"), epoll("b", "b")) is none
  expect verdict(epoll("ab", "ab"), epoll("a", "a")) is none
  expect verdict(epoll("a", "a"), epoll("ab", "ab")) is none
  expect verdict(epoll("ax", "ay"), epoll("bx", "bz")) is none
}

test "a shared epoll instance is found while its watches come and go, but only thinly" {
  expect verdict(epoll("a", "a"), epoll("a", "a")) == :thin
  expect verdict(epoll("aw", "axy"), epoll("awx", "ayz")) == :thin
}

test "a log that's being written is neither cleared nor condemned" {
  expect weigh(moving(10, 30), moving(20, 40), child)
    == Evidence { confidence: :thin, clues: [:same_inode, :same_number, :moving_offset] }
  expect verdict(moving(10, 30), moving(30, 30)) == :thin
  expect verdict(moving(10, 30), moving(0, 0)) is none
}

test "close-on-exec counts against a child that has been through exec" {
  source = file(3, 1, offset: 40)
  held = Descriptor { ..source, closes_on_exec: true }
  expect verdict(source, held) == :thin
  expect verdict(source, held, Heir { ..child, has_execed: false }) == :likely
  expect verdict(file(3, 1), Descriptor { ..file(3, 1), closes_on_exec: true }) is none
}

test "a more distant relative needs more evidence" {
  distant = Heir { ..child, is_child: false }
  expect verdict(file(3, 1), file(3, 1), distant) is none
  expect verdict(file(3, 1, offset: 40), file(3, 1, offset: 40), distant) == :thin
  expect verdict(object(3, 1, :socket), object(3, 1, :socket), distant) == :strong
}

test "two shells that have each read the same script aren't related by that" {
  script = Descriptor { ..file(10, 1, offset: 70, flags: 0), file_size: 70, closes_on_exec: true }
  expect verdict(script, script) is none

  // A writer is only at the end if it wrote last, or shares its offset with the one that did.
  log = Descriptor { ..file(3, 1, offset: 70), file_size: 70 }
  expect verdict(log, log) == :likely
}

test "a log that's open for appending is thin evidence, even once the daemon has closed it" {
  log = file(3, 1, offset: 70, flags: 0o2001)
  expect weigh(log, log, child)
    == Evidence { confidence: :thin, clues: [:same_inode, :same_number, :ordinary_offset] }
  expect verdict(log, log, Heir { ..child, is_child: false }) == :thin
  expect verdict(log, Descriptor { ..log, closes_on_exec: true }) is none
  expect verdict(
    log,
    Descriptor { ..log, number: 4 },
    Heir { ..child, is_child: each(true, false) },
  ) is none
}

test "a range that both have locked doesn't make up for different flocks" {
  range = Lock { is_exclusive: false, scope: :range(5, 9) }
  [ours, theirs] = [10, 11].map(taker => {
    state = OpenState { locks: [Lock { is_exclusive: false, taker }, range] }
    Descriptor { ..file(3, 1), first: state, latest: state }
  }) else panic("there are two")

  expect verdict(ours, theirs) is none
}

test "a shared range is thin evidence, unless it's close-on-exec or something clears it" {
  range = Lock { is_exclusive: false, scope: :range(5, 9) }
  ours = Descriptor { ..file(3, 1, lock: range), closes_on_exec: each(true, false) }
  heir = Heir { has_execed: each(true, false), is_child: each(true, false) }
  expect verdict(ours, file(each(0, 3, 4), 1, lock: range), heir) == :thin
  for other in [
    Descriptor { ..file(4, 1, lock: range), closes_on_exec: true },
    Descriptor { ..file(4, 1, lock: range), first: file(4, 1).first },
    file(4, 1, lock: Lock { ..range, scope: :range(5, 8) }),
    file(4, 1, offset: 7, lock: range),
    file(4, 1, flags: 2, lock: range),
    file(4, 2, lock: range),
  ] {
    expect verdict(ours, other, heir) is none
  }
}

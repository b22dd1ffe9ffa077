import ./family { Member }
import ./process { Files, OpenState }
import ./samples { family_of, file, member }

const flock = Lock { is_exclusive: true, taker: 100 }

fn on_bytes(first: Int, last: Int, is_exclusive: Bool = true) -> Lock {
  Lock { is_exclusive, scope: :range(first, last) }
}

// Returns true if a worker's lock on file 1 counts, beside a daemon that has these files.
fn counts(lock: Lock, beside: Files) -> Bool {
  held = file(3, 1, lock: lock)
  family = family_of([Member { ..member(none), files: beside }, member(0, [held])])
  find(family).discount(held) is none
}

fn taking(lock: Lock, inode: Int = 1) -> Files {
  Files { descriptors: [Descriptor { ..file(4, inode, lock: lock), first: file(4, inode).first }] }
}

test "a lock only stops counting if it would conflict with an exclusive one that changed" {
  shared_flock = Lock { is_exclusive: false, taker: 101 }
  expect not counts(each(flock, shared_flock), beside: taking(flock))
  expect counts(flock, beside: taking(flock, inode: 2))
  expect counts(shared_flock, beside: taking(shared_flock))

  // Linux keeps flocks and locks on ranges apart.
  expect counts(flock, beside: taking(on_bytes(0, Int.max_value())))
  expect counts(on_bytes(0, Int.max_value()), beside: taking(flock))
}

test "locks on ranges conflict just if they have a byte in common" {
  (first, size) = (each(0..12), each(1..8))
  has_common_byte = (List.filled_by(size, at => first + at)).any(byte => byte is 5 | 6 | 7)
  lock = on_bytes(first, first + size - 1, is_exclusive: each(true, false))
  expect counts(lock, beside: taking(on_bytes(5, 7))) == not has_common_byte
}

test "a descriptor that's closed with its lock rules out others, but not that lock's copies" {
  closed = Files { passing_locks: [(file(3, 1).target.file, flock)] }
  expect counts(flock, beside: closed)
  expect not counts(Lock { ..flock, taker: 101 }, beside: closed)
}

test "a descriptor keeps the lock that it held throughout, and loses the busy one" {
  steady = file(3, 1, lock: flock)
  held = Descriptor {
    ..steady,
    latest: OpenState { ..steady.latest, locks: [flock, on_bytes(5, 7)] },
  }

  expect find(family_of([member(none, [held])])).discount(held) == steady
}

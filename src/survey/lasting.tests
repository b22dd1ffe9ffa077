import ../samples { file }

test "only what both readings found is kept" {
  first = Files { descriptors: [file(3, 1, offset: 5), file(4, 2), file(5, 3)] }
  latest = Files { descriptors: [file(3, 1, offset: 9), file(4, 7), file(6, 3)] }
  moved = Descriptor { ..file(3, 1, offset: 5), latest: file(3, 1, offset: 9).latest }
  expect lasting_files(first, latest) == Files { descriptors: [moved] }
  expect lasting_signals(SignalState { blocked: 3 }, SignalState { blocked: 6 })?.blocked == 2
}

test "the locks on descriptors that came or went are kept aside" {
  lock = Lock { is_exclusive: true }
  first = Files { descriptors: [file(3, 1, lock: lock), file(4, 2, lock: lock)] }
  latest = Files { descriptors: [file(3, 1, lock: lock), file(4, 5, lock: lock), file(6, 7)] }
  expect lasting_files(first, latest)?.passing_locks
    == [2, 5].map(inode => (FileId { device: 1, inode }, lock))
}

import ./descriptor_trails
import ./family { Member }
import ./process { FileId, Lock, SignalState }
import ./samples {
  blocking, connection, family_of, file, forked, listener, member, object, orphaned, sharing,
}
import ./signal_trails

const locked = file(9, 1, lock: Lock { is_exclusive: true })

fn ranked(members: [Member]) -> List<Text> {
  family = family_of(members)
  rank(family, descriptor_trails.trace(family)).map(entry => {
    "{entry.assessment.rank.name} {entry.assessment.harm.name} {entry.assessment.heir_count}"
  })
}

test "the worst harm comes first, and then the most heirs" {
  all = [
    file(3, 2, offset: 1),
    object(4, 3, :pipe, flags: 0),
    Descriptor { ..file(5, 4, offset: 1), is_deleted: true },
    object(6, 5, :pipe),
    object(7, 6, :socket),
    object(8, 7, :socket),
    locked,
  ]
  expect ranked([member(none, all), member(0, all), member(0, [all[5]])]) == [
    "high lock_held 1",
    "medium socket_held 2",
    "medium socket_held 1",
    "medium pipe_never_ends 1",
    "medium space_held 1",
    "low access_granted 1",
    "low access_granted 1",
  ]
}

test "a listener comes just after a lock, and a connection ranks as any other socket" {
  all = [connection(3, 2), listener(4, 3), locked]
  var deaf = blocking(0, signals.only(signals.term))
  deaf.files = member(0, all).files
  family = family_of([Member { ..deaf, parent: none }, deaf])
  found = rank(family, signal_trails.trace(family) + descriptor_trails.trace(family))
  expect found.map(entry => "{entry.assessment.rank.name} {entry.assessment.harm.name}")
    == ["high lock_held", "high address_in_use", "high cannot_be_stopped", "medium socket_held"]

  fork = forked(member(0, all[..2]))
  expect ranked([member(none, all), fork]) == ["medium address_in_use 1", "low socket_held 1"]
}

test "thin evidence costs a rank" {
  deleted = Descriptor { ..file(5, 4), is_deleted: true }
  expect ranked(sharing([deleted])) == ["low space_held 1"]
}

test "having only plain forks as heirs costs a rank" {
  fork = forked(member(0, [locked]))
  expect ranked([member(none, [locked]), fork]) == ["medium lock_held 1"]
  expect ranked([member(none, [locked]), fork, member(1, [locked])]) == ["high lock_held 2"]
}

test "signals that ask a process to stop matter most" {
  expect harm_of_signals(:blocked, signals.only(signals.int), signals.only(signals.int))
    == :stop_waiting
  expect harm_of_signals(:ignored, signals.only(signals.term), 0) == :cannot_be_stopped
  expect harm_of_signals(:ignored, signals.only(signals.hup), 0) == :signal_lost
  expect harm_of_signals(:blocked, signals.only(signals.pipe), signals.only(signals.term))
    == :signal_lost
  expect harm_of_signals(:ignored, signals.only(signals.chld), 0) == :children_lost
  expect harm_of_signals(:ignored, signals.only(signals.pipe), 0) == :signal_ignored
}

test "a signal that's only found by its waiting ranks as its own signal" {
  set = signals.only(each(signals.list(signals.controls)))
  state = SignalState { blocked: set, blocked_somewhere: set, pending: set }
  worker = Member { ..member(0), signals: state }
  alone = family_of([member(none), worker])
  expect assess(alone, signal_trails.trace(alone)[0]).rank == :low

  both = family_of([blocking(none, set), worker])
  is_stop_request = (set & signals.stop_requests) != 0
  expect assess(both, signal_trails.trace(both)[0]).rank
    == if is_stop_request { Rank.high } else { Rank.medium }
}

fn running(executable: Int?, original: Member) -> Member {
  var runner = original
  if edit runner.files is some(files) {
    files.executable = executable.map(inode => FileId { device: 2, inode })
  }

  runner
}

test "an orphan counts as exec'd if anyone in its chain is seen to run another executable" {
  (ours, theirs) = (each(none, some(1)), each(none, some(1), some(2)))
  fork = forked(running(ours, orphaned(member(0, [locked]))))
  rank = if ours == 1 and theirs == 2 { "high" } else { "medium" }
  expect ranked([running(theirs, member(none, [locked])), fork]) == ["{rank} lock_held 1"]

  // The daemon has detached too, so it isn't the helper's ancestor any more.
  detached = Member { ..fork, parent: none }
  expect ranked([running(theirs, detached), detached]) == ["{rank} lock_held 2"]

  // A process that has nothing to do with the lock isn't in its chain.
  expect ranked([running(ours, member(none, [locked])), running(theirs, member(0)), fork])
    == ["medium lock_held 1"]
}

// Combines a process's two readings.
import ../family { Member }
import ../process { Descriptor, FileId, Files, Lock, SignalState, Socket }
import ./addresses { with_addresses }
import ./readings { Reading }

// Keeps what both readings found, since something that came and went isn't a leak.
pub fn lasting_state(first: Reading, latest: Reading, sockets: Map<Int, Socket>) -> Member {
  Member {
    status: latest.status,
    signals: lasting_signals(first.signals, latest.signals),
    files: lasting_files(first.files, latest.files).map(files => with_addresses(files, sockets)),
  }
}

fn lasting_signals(first: SignalState?, latest: SignalState?) -> SignalState? {
  claim (result is none) == (first is none or latest is none)

  a = try first
  b = try latest
  SignalState {
    blocked: a.blocked & b.blocked,
    blocked_somewhere: a.blocked_somewhere & b.blocked_somewhere,
    ignored: a.ignored & b.ignored,
    pending: a.pending & b.pending,
  }
}

fn lasting_files(first: Files?, latest: Files?) -> Files? {
  claim (result is none) == (first is none or latest is none)
  claim if result is some(kept) and first is some(a) and latest is some(b) {
    kept.problems == a.problems + b.problems
  }

  a = try first
  b = try latest
  by_number = Map.of(b.descriptors, descriptor => (descriptor.number, descriptor))
  descriptors = a.descriptors.filter_map(before => {
    after = try by_number.get(before.number)
    if after.target != before.target { return none }
    Descriptor { ..before, closes_on_exec: after.closes_on_exec, latest: after.latest }
  })

  kept = Set.of(descriptors.map(held => held.number))
  Files {
    descriptors,
    folder: if a.folder?.file == b.folder?.file { a.folder } else { none },
    executable: if a.executable == b.executable { a.executable } else { none },
    passing_locks: locks_apart_from(kept, a) + locks_apart_from(kept, b),
    problems: a.problems + b.problems,
  }
}

fn locks_apart_from(numbers: Set<Int>, reading: Files) -> List<(FileId, Lock)> {
  reading.descriptors
    .filter(held => not numbers.has(held.number))
    .flat_map(held => held.latest.locks.map(lock => (held.target.file, lock)))
}

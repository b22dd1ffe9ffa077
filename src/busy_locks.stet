// Processes are read in turn, so a lock that's being taken and released looks different in each.
// Once an exclusive lock is seen to come or go, neither it nor any that would conflict with it
// counts.
import ./family { Family }
import ./process { Descriptor, FileId, Lock }

pub type BusyLocks { by_file: Map<FileId, Set<Change>> }

// An exclusive lock that only one of a process's two readings found.
type Change = on_lasting_descriptor(Lock) | with_its_descriptor(Lock)

pub fn find(family: Family) -> BusyLocks {
  var by_file = Map<FileId, Set<Change>>()
  for member in family.members {
    files = member.files else continue
    for held in files.descriptors {
      if held.first.locks == held.latest.locks { continue }
      lasting = Set.of(held.lasting_locks())
      for lock in held.first.locks + held.latest.locks {
        if lock.is_exclusive and not lasting.has(lock) {
          by_file.get_or_insert(held.target.file, Set()).add(:on_lasting_descriptor(lock))
        }
      }
    }

    for (file, lock) in files.passing_locks {
      if lock.is_exclusive {
        by_file.get_or_insert(file, Set()).add(:with_its_descriptor(lock))
      }
    }
  }

  BusyLocks { by_file }
}

// Returns the descriptor without the locks that don't count, or none if all of its locks do.
pub fn BusyLocks.discount(self, held: Descriptor) -> Descriptor? {
  changes = try @by_file.get(held.target.file)
  var rest = held
  rest.first.locks.retain(lock => not changes.any(change => change.rules_out(lock)))
  rest.latest.locks.retain(lock => not changes.any(change => change.rules_out(lock)))
  if rest == held { none } else { rest }
}

fn Change.rules_out(self, lock: Lock) -> Bool {
  match self {
    :on_lasting_descriptor(busy) => busy.scope.overlaps(lock.scope)

    // Closing one copy of a descriptor, as an exec does, leaves its lock held by the others.
    :with_its_descriptor(busy) => busy.scope.overlaps(lock.scope) and lock != busy
  }
}

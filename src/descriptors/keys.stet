// The two keys under which copies of one open file are filed, so that they can be found without
// weighing every pair. A fingerprint can make a process an heir, so only a descriptor that would be
// evidence against a relative has one. A likeness only merges findings, so every descriptor has
// one.
import ../evidence
import ../process { Descriptor, Lock, OpenState, Target }

// Relatives that have a fingerprint in common seem to have copies of one descriptor.
pub data Fingerprint { target: Target, flags: Int, lock: Lock?, number: Int?, offset: Int? }

// Each lock makes its own, so that one which comes and goes doesn't disguise another.
pub fn fingerprints(held: Descriptor, has_execed: Bool) -> List<Fingerprint> {
  locks = held.lasting_locks()
  choices: List<Lock?> = if locks.is_empty() { [none] } else { locks.map(lock => some(lock)) }
  choices.filter_map(lock => fingerprint(held, lock, has_execed))
}

// Returns none for a descriptor that's too ordinary for a distant relative's copy to be recognized.
fn fingerprint(held: Descriptor, lock: Lock?, has_execed: Bool) -> Fingerprint? {
  is_conclusive = (try evidence.weigh_twin(held, lock, has_execed)) is :strong
  Fingerprint {
    target: held.target,
    flags: evidence.telling_flags(held, held.latest),
    lock,
    number: if is_conclusive { none } else { held.number },
    offset: offset_in(:fingerprint(is_conclusive), held, lock),
  }
}

// All that copies of one open file have in common.
pub data Likeness { target: Target, path: Text?, state: OpenState, offset: Int? }

pub fn likeness(held: Descriptor) -> Likeness {
  Likeness {
    target: held.target,
    path: held.path,
    state: OpenState {
      flags: evidence.telling_flags(held, held.latest),
      locks: held.lasting_locks(),
      details: held.latest.details,
    },
    offset: offset_in(:likeness, held, held.flock()),
  }
}

type KeyKind = fingerprint(is_conclusive: Bool) | likeness

// Returns the offset that copies have to agree on, or none if it doesn't count.
fn offset_in(key: KeyKind, held: Descriptor, lock: Lock?) -> Int? {
  // An offset can move and come back unseen, which mustn't split a lock whose taker is known.
  if lock is some(taken) and taken.has_known_taker() { return none }
  counts = match key {
    // Short of conclusive evidence, a different offset clears a descriptor.
    :fingerprint(is_conclusive) => not is_conclusive

    // Copies are read in turn, so they needn't agree on an offset that's moving.
    :likeness => evidence.is_at_rest(held)
  }

  if counts { held.latest.offset } else { none }
}

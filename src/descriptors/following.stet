// Puts each descriptor on a trail: that of an ancestor's copy, or else a relative's, or a new one.
import ../busy_locks
import ../evidence { Evidence, Heir }
import ../family { Family, Member, MemberId }
import ../findings { Carrier, Finding, Role, times_listed }
import ../process { Descriptor }
import ./index { Index, Traced }
import ./relatives { Relatives, Top }

// Returns all the trails, even those with no heir. A carrier only has evidence if it has a source.
pub fn follow(family: Family) -> (List<Finding>, Index) {
  // Each descriptor is on just one trail, once.
  claim every who: Int, number: Int {
    times_listed(result.0, who, number) == family.times_open(who, number)
  }

  busy = busy_locks.find(family)
  var trails = List<Finding>(), traced = Index.new(), tops = Relatives.new()
  for id, member in family.members {
    invariant every who: Int, number: Int {
      times_listed(trails, who, number) == if who < id { family.times_open(who, number) } else { 0 }
    }

    files = member.files else continue
    ancestors = family.ancestors(id)
    for at, seen in files.descriptors {
      invariant every who: Int, number: Int {
        times_listed(trails, who, number)
          == if who < id {
            family.times_open(who, number)
          } else if who == id {
            files.descriptors[..at].count(done => done.number == number)
          } else {
            0
          }
      }

      discounted = busy.discount(seen)
      held = discounted else seen
      var carrier = Carrier {
        member: id,
        number: seen.number,
        has_lock: held.strongest_lock() is not none,
        has_busy_lock: discounted is not none,
      }

      var trail = trails.size
      if find_source(family, traced, id, ancestors, held) is some(link) {
        carrier = Carrier { ..carrier, source: link.source, evidence: link.evidence }
        carrier.role = role_of_copy(member, held)
        trail = link.trail
      } else {
        top = Top { member: id, ancestors, has_execed: member.status.has_execed, held }
        trail = tops.join(traced, top, new_trail: trails.size)
      }

      if trail == trails.size {
        trails.push(Finding { item: :descriptor(held), carriers: [] })
      }

      trails[trail].carriers.push(carrier)
      traced.add(id, held, trail)
    }
  }

  (trails, traced)
}

data Link { source: MemberId, trail: Size, evidence: Evidence }

// Finds the nearest ancestor that seems to have the same open file.
fn find_source(
  family: Family,
  traced: Index,
  id: MemberId,
  ancestors: [MemberId],
  held: Descriptor,
) -> Link? {
  proved require every above in ancestors { family.descends(id, above) }
  claim if result is some(link) { family.descends(id, link.source) }

  member = family.members[id]
  for distance, source in ancestors {
    candidates = traced.open_on(source, held.target) else continue
    heir = Heir {
      has_execed: member.status.has_execed,
      is_child: distance == 0 and not member.is_orphan,
    }

    if find_match(candidates, held, heir) is some((trail, found)) {
      return Link { source, trail, evidence: found }
    }
  }

  none
}

// Prefers the descriptor with the same number, since inheritance keeps it.
fn find_match(candidates: Map<Int, Traced>, held: Descriptor, heir: Heir) -> (Size, Evidence)? {
  if candidates.get(held.number) is some(same)
      and evidence.weigh(same.descriptor, held, heir) is some(found) {
    return (same.trail, found)
  }

  for _, other in candidates {
    if evidence.weigh(other.descriptor, held, heir) is some(found) { return (other.trail, found) }
  }

  none
}

// A lock is worth knowing about even on a standard stream.
pub fn role_of_copy(holder: Member, held: Descriptor) -> Role {
  is_stream = held.number <= 2 or is_reopened_stream(holder, held)
  if is_stream and held.strongest_lock() is none { :standard_stream } else { :heir }
}

// O_LARGEFILE, on x86-64 and on ARM64. An end of a pipe only has it if it was opened by a name.
const opened_by_name = 0o100000 | 0o400000

// Opening /dev/stdout gives a process another end of the pipe, which looks just like a copy of any
// that its relatives opened in that way.
fn is_reopened_stream(holder: Member, held: Descriptor) -> Bool {
  if held.target.kind is not :pipe or (held.latest.flags & opened_by_name) == 0 { return false }
  files = holder.files else return false
  files.descriptors.any(stream => {
    stream.number <= 2
      and stream.target == held.target
      and stream.is_writable() == held.is_writable()
  })
}

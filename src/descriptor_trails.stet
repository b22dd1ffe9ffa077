// Traces each descriptor up the family tree, and gathers the copies of one open file in one
// finding.
import graph
import ./descriptors/following { role_of_copy }
import ./descriptors/index { Index }
import ./descriptors/keys { Likeness, likeness }
import ./evidence { Evidence, Heir }
import ./family { Family, Lineage, Member, MemberId }
import ./findings { Carrier, Finding, times_listed }
import ./process { Descriptor, Target }

// `after_failure` says that the family is what's left of a launched daemon that failed.
pub fn trace(family: Family, after_failure: Bool = false) -> List<Finding> {
  // So a descriptor is never in two findings, or twice in one.
  claim every who: Int, number: Int {
    times_listed(result, who, number) <= family.times_open(who, number)
  }

  var (trails, traced) = following.follow(family)
  for edit trail in trails {
    invariant every who: Int, number: Int {
      times_listed(trails, who, number) == family.times_open(who, number)
    }

    judge_tops(family, traced, after_failure, edit trail)
  }

  merge(family, after_failure, findings.with_heirs(trails))
}

// Where trails that look alike have to begin, to share a finding. If the file is too ordinary to
// recognize, this keeps apart the processes that could each have opened it.
type Beginning =
  | anywhere
  | in_process(MemberId)          // A trail follows a number where it can, so a dup starts another.
  | below(Lineage?, number: Int)  // In siblings or cousins, as when each worker has a wrapper.

// Returns a label for each trail, which is the same for those that are one leak.
fn label_leaks(family: Family, after_failure: Bool, trails: [Finding]) -> List<Size> {
  lineage_of = family.lineages()
  var leaks = graph.UnionFind.new(), first_with = Map<(Likeness, Beginning), Size>()
  for at, trail in trails {
    :descriptor(held) = trail.item else panic("these are trails of descriptors")
    top = trail.carriers[0].member

    // Forty orphans mustn't make forty findings of a lock that a failed daemon left behind.
    stands_out =
      evidence.is_recognizable(held) or (after_failure and is_stranded(family.members[top], held))
    var beginnings = Set.of([if stands_out { Beginning.anywhere } else { :in_process(top) }])
    for carrier in trail.carriers {
      if carrier.source is none and carrier.number is some(number) {
        above = family.parent_of(carrier.member).map(parent => lineage_of[parent])
        beginnings.add(:below(above, number))
      }
    }

    looks = likeness(held)
    for beginning in beginnings {
      _ = leaks.union(at, first_with.get_or_insert((looks, beginning), at))
    }
  }

  leaks.labels(trails.size)
}

fn merge(family: Family, after_failure: Bool, take trails: List<Finding>) -> List<Finding> {
  claim every who: Int, number: Int {
    times_listed(result, who, number) == times_listed(old trails, who, number)
  }

  labels = label_leaks(family, after_failure, trails)
  var merged = List<Finding>(), positions = Map<Size, Size>()
  for at, trail in take trails {
    invariant every who: Int, number: Int {
      times_listed(merged, who, number) == times_listed((old trails)[..at], who, number)
    }

    position = positions.get_or_insert(labels[at], merged.size)
    if position == merged.size {
      merged.push(trail)
    } else {
      merged[position].carriers.extend(trail.carriers)
    }
  }

  for edit finding in merged {
    finding.carriers.sort_by(carrier => (carrier.member, carrier.number else 0))
  }

  merged
}

// A carrier with no source still seems to be an heir if it shares the open file with another such
// process, if an ancestor took its lock, if a failed daemon left it alone with one, or if it's
// alone with a listener that could have come through exec.
fn judge_tops(family: Family, index: Index, after_failure: Bool, edit trail: Finding) {
  claim every who: Int, number: Int {
    trail.times_listing(who, number) == (old trail).times_listing(who, number)
  }

  :descriptor(first) = trail.item else panic("these are trails of descriptors")
  sources = Set.of(trail.carriers.filter_map(carrier => carrier.source))
  tops = trail.carriers.filter(carrier => carrier.source is none)
  for edit carrier in trail.carriers {
    if carrier.source is not none { continue }
    holder = family.members[carrier.member]
    held = descriptor_of(index, first.target, carrier)
    is_alone = not sources.has(carrier.member)  // Other tops are weighed before this counts.
    carrier.evidence = if weigh_other_tops(index, tops, carrier.member, holder, held)
        is some(found) {
      found
    } else if after_failure and is_alone and is_stranded(holder, held) {
      Evidence { confidence: :thin, clues: [:left_by_failure] }
    } else if is_alone and is_left_listener(family, holder, held, after_failure) {
      Evidence { confidence: :thin, clues: [:lone_listener] }
    } else {
      weigh_lock_taker(family, carrier.member, held)
    }

    if carrier.evidence is not none { carrier.role = role_of_copy(holder, held) }
  }
}

fn weigh_other_tops(
  index: Index,
  tops: [Carrier],
  id: MemberId,
  holder: Member,
  held: Descriptor,
) -> Evidence? {
  relative = Heir { has_execed: holder.status.has_execed, is_child: false }
  for other in tops {
    if other.member == id { continue }
    if evidence.weigh(descriptor_of(index, held.target, other), held, relative) is some(found) {
      return found
    }
  }

  none
}

fn descriptor_of(index: Index, target: Target, carrier: Carrier) -> Descriptor {
  number = carrier.number else panic("a descriptor's carrier has a number")
  index.at(carrier.member, target, number).descriptor
}

// Returns true for a lock that an orphan with no ancestor left holds, and wasn't seen to take.
fn is_stranded(holder: Member, held: Descriptor) -> Bool {
  holder.is_orphan
    and holder.parent is none
    and held.strongest_lock() is not none
    and held.flock()?.taker != holder.status.pid
}

// Most programs make their own sockets close-on-exec. An orphan with no ancestor left is taken to
// be the daemon itself, unless that has failed.
fn is_left_listener(family: Family, holder: Member, held: Descriptor, after_failure: Bool) -> Bool {
  rest_of_chain: List<MemberId> = if holder.parent is some(parent) { [parent] } else { [] }
  held.is_listener()
    and holder.seems_to_have_execed(family.executables(rest_of_chain))
    and not held.closes_on_exec
    and (holder.parent is not none or (holder.is_orphan and after_failure))
}

// The kernel only records the taker's ID, which may since have been reused, so this is thin.
fn weigh_lock_taker(family: Family, id: MemberId, held: Descriptor) -> Evidence? {
  taker = try held.flock()?.taker
  if not family.ancestors(id).any(above => family.members[above].status.pid == taker) {
    return none
  }

  Evidence { confidence: :thin, clues: [:lock_taken_above] }
}

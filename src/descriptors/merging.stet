// Merges trails that each have an heir already, if they're one leak. That makes nobody an heir.
import graph
import ../evidence
import ../family { Family, Lineage, MemberId }
import ../findings { Finding, times_listed }
import ../process { Descriptor }
import ./keys { Likeness, likeness }

// Where trails that look alike have to begin, to share a finding. If the file is too ordinary to
// recognize, this keeps apart the processes that could each have opened it.
type Beginning =
  | anywhere
  | in_process(MemberId)          // A trail follows a number where it can, so a dup starts another.
  | below(Lineage?, number: Int)  // In siblings or cousins, as when each worker has a wrapper.

// Returns a label for each trail, which is the same for those that are one leak.
pub fn label_leaks(
  family: Family,
  trails: [Finding],
  is_stranded: fn(MemberId, Descriptor) -> Bool,
) -> List<Size> {
  lineage_of = family.lineages()
  var leaks = graph.UnionFind.new(), first_with = Map<(Likeness, Beginning), Size>()
  for at, trail in trails {
    :descriptor(held) = trail.item else panic("these are trails of descriptors")
    top = trail.carriers[0].member

    // Forty orphans mustn't make forty findings of a lock that a failed daemon left behind.
    stands_out = evidence.is_recognizable(held) or is_stranded(top, held)
    var beginnings = Set.of([if stands_out { Beginning.anywhere } else { :in_process(top) }])
    for carrier in trail.carriers {
      if carrier.source is none and carrier.number is some(number) {
        above = family.parent_of(carrier.member).map(parent => lineage_of[parent])
        beginnings.add(:below(above, number))
      }
    }

    looks = likeness(held)
    for beginning in beginnings {
      _ = leaks.union(at, first_with.get_or_insert((looks, beginning), at))
    }
  }

  leaks.labels(trails.size)
}

// Makes one finding of all the trails that have the same label.
pub fn merge(take trails: List<Finding>, labels: [Size]) -> List<Finding> {
  claim every who: Int, number: Int {
    times_listed(result, who, number) == times_listed(old trails, who, number)
  }

  var merged = List<Finding>(), positions = Map<Size, Size>()
  for at, trail in take trails {
    invariant every who: Int, number: Int {
      times_listed(merged, who, number) == times_listed((old trails)[..at], who, number)
    }

    position = positions.get_or_insert(labels[at], merged.size)
    if position == merged.size {
      merged.push(trail)
    } else {
      merged[position].carriers.extend(trail.carriers)
    }
  }

  for edit finding in merged {
    finding.carriers.sort_by(carrier => (carrier.member, carrier.number else 0))
  }

  merged
}

// Decides who seems to have passed a finding down, and why its trail goes no higher.
import ./evidence { Confidence }
import ./family { Family, MemberId }
import ./findings { Finding, Item }

pub table TrailEnd  | text: Str {
  top_of_family     | "nothing above it was inspected"
  parent_exited     | "its parent has exited"
  parent_unreadable | "its parent couldn't be read"
  parent_lacks_it   | "it doesn't seem to have come from its parent"
}

pub type Culprit =
  // The highest processes that have the item. There are several if siblings each passed it down.
  | carriers(List<MemberId>, TrailEnd)
  // Nobody above the heirs has the item now. This is the ancestor that took its lock, or else the
  // nearest ancestor of them all.
  | former_carrier(MemberId)
  | unknown

// `confidence` is that of the best trail that leads from an heir to the culprit.
pub data Blame { culprit: Culprit, confidence: Confidence }

pub fn assign(family: Family, finding: Finding) -> Blame {
  require finding.has_heir()
  claim is_ancestor_of_heirs(family, result.culprit, finding)
  claim if finding.is_all_thin() { result.confidence is :thin }

  culprit = if lock_taker_above(family, finding) is some(id) {
    Culprit.former_carrier(id)
  } else {
    find_culprit(family, finding)
  }

  named = if culprit is :carriers(ids, _) { Set.of(ids) } else { Set<MemberId>() }
  Blame { culprit, confidence: best_trail(finding, named) }
}

// Weighs each trail from an heir up to a named carrier, or to its end, by its weakest step.
fn best_trail(finding: Finding, named: Set<MemberId>) -> Confidence {
  claim if finding.is_all_thin() { result is :thin }

  var best = Confidence.thin, trail_to = Map<MemberId, Confidence>()
  for carrier in finding.carriers {
    if named.has(carrier.member) { continue }
    var trail = carrier.evidence?.confidence else :thin
    if carrier.source is some(source) and not named.has(source) {
      trail = trail.weaker(trail_to.get(source) else :thin)
    }

    // If it has several copies, a child's could have come from any of them.
    trail_to[carrier.member] = trail.weaker(trail_to.get(carrier.member) else :strong)
    if carrier.role is :heir { best = best.stronger(trail) }
  }

  best
}

// Each process that's named is above an heir, and each heir is below one that's named. The one
// exception is a named process that seems to have inherited the item itself.
pub spec fn is_ancestor_of_heirs(family: Family, culprit: Culprit, finding: Finding) -> Bool {
  match culprit {
    :carriers(named, _) => named.size > 0
      and (every id in named {
        (any carrier in finding.carriers { carrier.member == id })
          and any heir in finding.carriers {
            heir.role is :heir and family.descends(heir.member, id)
          }
      })
      and every heir in finding.carriers {
        if heir.role is :heir {
          any id in named { family.is_at_or_below(heir.member, id) }
        }
      }
    :former_carrier(named) => every carrier in finding.carriers {
      family.descends(carrier.member, named)
    }
    :unknown => true
  }
}

// Returns the process that took the finding's lock, if it's above all those that hold it now.
fn lock_taker_above(family: Family, finding: Finding) -> MemberId? {
  claim if result is some(taker) {
    every carrier in finding.carriers { family.descends(carrier.member, taker) }
  }

  :descriptor(held) = finding.item else return none
  pid = try held.flock()?.taker
  taker = try family.members.find_where(member => member.status.pid == pid)
  for carrier in finding.carriers {
    if not family.ancestors(carrier.member).has(taker) { return none }
  }

  taker
}

// This goes by the family tree, so it's right however the carriers came to be in one finding.
fn find_culprit(family: Family, finding: Finding) -> Culprit {
  claim is_ancestor_of_heirs(family, result, finding)

  holders = Set.of(finding.carriers.map(carrier => carrier.member))
  var tops = Set<MemberId>(), tops_above_heirs = Set<MemberId>(), is_from_higher_up = false
  for at, carrier in finding.carriers {
    invariant every id in tops_above_heirs {
      tops.has(id)
        and holders.has(id)
        and any heir in finding.carriers { heir.role is :heir and family.descends(heir.member, id) }
    }

    invariant every done in finding.carriers[..at] {
      tops.has(family.highest_in(holders, done.member))
    }

    invariant every done in finding.carriers[..at] {
      if done.role is :heir {
        top = family.highest_in(holders, done.member)
        tops_above_heirs.has(top) or (top == done.member and is_from_higher_up)
      }
    }

    top = family.highest_in(holders, carrier.member)
    tops.add(top)
    if top == carrier.member {
      if carrier.role is not :origin { is_from_higher_up = true }
    } else if carrier.role is :heir {
      tops_above_heirs.add(top)
    }
  }

  named = tops_above_heirs.keys().sorted()
  if named.first() is some(first) and (tops.size == 1 or not is_from_higher_up) {
    return :carriers(named, trail_end(family, finding.item, first))
  }

  if common_ancestor(family, tops.keys()) is some(id) { :former_carrier(id) } else { :unknown }
}

fn trail_end(family: Family, item: Item, top: MemberId) -> TrailEnd {
  if family.members[top].is_orphan { return :parent_exited }
  parent = family.parent_of(top) else return :top_of_family
  if item.is_visible_in(family.members[parent]) { :parent_lacks_it } else { :parent_unreadable }
}

fn common_ancestor(family: Family, ids: [MemberId]) -> MemberId? {
  claim if result is some(found) {
    every id in ids { family.descends(id, found) }
  }

  var found = try family.parent_of(try ids.first())
  for id in ids {
    found = try family.meeting_point(found, try family.parent_of(id))
  }

  found
}

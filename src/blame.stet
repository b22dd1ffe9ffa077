// Decides who seems to have passed a finding down, and why its trail goes no higher.
import ./evidence { Confidence }
import ./family { Family, MemberId }
import ./findings { Finding, Item }

pub table TrailEnd  | text: Str {
  top_of_family     | "nothing above it was inspected"
  parent_exited     | "its parent has exited"
  parent_unreadable | "its parent couldn't be read"
  parent_lacks_it   | "it doesn't seem to have come from its parent"
}

pub type Culprit =
  // The highest processes that have the item. There are several if siblings each passed it down.
  | carriers(List<MemberId>, TrailEnd)
  // Nobody above the heirs has the item now. This is the nearest ancestor of them all.
  | former_carrier(MemberId)
  | unknown

// `confidence` is that of the last step up the trail, which is what points at the culprit.
pub data Blame { culprit: Culprit, confidence: Confidence }

pub fn assign(family: Family, finding: Finding) -> Blame {
  require finding.has_heir()

  tops = finding.carriers.filter(carrier => carrier.source is none)
  top_ids = Set.of(tops.map(carrier => carrier.member))
  from_tops = evidence.strongest(finding.carriers.filter_map(carrier => {
    if top_ids.has(try carrier.source) { carrier.evidence?.confidence } else { none }
  }))

  from_above = evidence.strongest(tops.filter_map(carrier => carrier.evidence?.confidence))
  if from_tops is some(confidence) and (top_ids.size == 1 or from_above is none) {
    end = trail_end(family, finding.item, tops[0].member)
    return Blame { culprit: :carriers(top_ids.keys(), end), confidence }
  }

  Blame {
    culprit: if common_ancestor(family, top_ids.keys()) is some(id) {
      :former_carrier(id)
    } else {
      :unknown
    },
    confidence: from_above else panic("an heir has evidence, and its trail has a top"),
  }
}

fn trail_end(family: Family, item: Item, top: MemberId) -> TrailEnd {
  if family.members[top].is_orphan { return :parent_exited }
  parent = family.parent_of(top) else return :top_of_family
  if item.is_visible_in(family.members[parent]) { :parent_lacks_it } else { :parent_unreadable }
}

fn common_ancestor(family: Family, ids: [MemberId]) -> MemberId? {
  var found = try family.parent_of(try ids.first())
  for id in ids {
    found = try family.meeting_point(found, try family.parent_of(id))
  }

  found
}

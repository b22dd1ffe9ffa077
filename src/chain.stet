// Works out who is in a finding's chain.
import ./blame { Culprit }
import ./family { Family, MemberId }
import ./findings { Finding }

// Returns the carriers, and the processes that the item must have passed through to reach them.
pub fn members(family: Family, finding: Finding, culprit: Culprit) -> Set<MemberId> {
  var chain = Set.of(finding.carriers.map(carrier => carrier.member))
  former = if culprit is :former_carrier(id) { id } else { none }
  for carrier in finding.carriers {
    highest = (carrier.source else former) else continue
    var current = carrier.member
    while family.parent_of(current) is some(id) and id >= highest and not chain.has(id) {
      chain.add(id)
      current = id
    }
  }

  chain
}

// Traces a setting that a child starts out with and may then change, such as its working folder.
// Unlike an open file, a setting has no identity, so it's traced to the nearest ancestor that has
// it.
import ./evidence { Evidence }
import ./family { Family, Lineage, Member, MemberId }
import ./findings { Carrier }

// Returns the carriers of each trail that has an heir. `setting_of` is none for a process with
// nothing suspicious. `weigh` is told whether the process's parent has the same setting.
pub fn trace<K: Key + Copy>(
  family: Family,
  setting_of: fn(Member) -> K?,
  weigh: fn(MemberId, Bool) -> Evidence?,
) -> List<List<Carrier>> {
  claim every carriers in result {
    every carrier in carriers { carrier.number is none }
  }

  // Siblings with the same setting go on one trail, so that it's reported once. So do cousins whose
  // ancestors look alike, as when each worker has a wrapper.
  lineage_of = family.lineages()
  var trails = Map<(K, Lineage?), List<Carrier>>(), trail_of = Map<MemberId, (K, Lineage?)>()
  var sources = Set<MemberId>()
  for id, member in family.members {
    invariant every _, carriers in trails {
      every carrier in carriers { carrier.number is none }
    }

    setting = setting_of(member) else continue
    matches_parent = member.parent is some(above) and setting_of(family.members[above]) == setting
    found = weigh(id, matches_parent)
    var carrier = Carrier { member: id, evidence: found }
    var trail = (setting, member.parent.map(above => lineage_of[above]))
    if found is not none {
      carrier.role = :heir
      carrier.source =
        family.ancestors(id).first_where(above => setting_of(family.members[above]) == setting)
      if carrier.source is some(source) {
        sources.add(source)
        trail = trail_of[source]
      }
    }

    trails.get_or_insert(trail, []).push(carrier)
    trail_of[id] = trail
  }

  // A process that neither got the setting nor passed it on has no part in a finding.
  trails.values()
    .map(
      carriers => carriers.filter(carrier => carrier.role is :heir or sources.has(carrier.member))
    )
    .filter(carriers => not carriers.is_empty())
}

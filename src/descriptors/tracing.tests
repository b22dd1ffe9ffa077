// Ways to trace a family's descriptors in tests, and to compare that with the kernel's model.
import ../descriptor_trails { trace }
import ../family { Member }
import ../findings { Carrier, Finding }
import ../kernel { Holding }
import ../process { Descriptor, Lock }
import ../samples { family_of, file, outline }

pub const locked = file(5, 1, lock: Lock { is_exclusive: true, taker: 100 })
pub const range = file(3, 1, lock: Lock { is_exclusive: false, scope: :range(5, 9) })
pub const own_range = Descriptor { ..range, closes_on_exec: true }

pub fn traced(members: [Member]) -> List<Text> { outline(trace(family_of(members))) }

// The same, after a launched daemon has failed.
pub fn left_behind(members: [Member]) -> List<Text> {
  outline(trace(family_of(members), after_failure: true))
}

// A carrier, with the position of its finding and what it really holds.
pub data Reported { finding: Size, carrier: Carrier, truth: Holding }

pub fn reported(holdings: [Holding], found: [Finding]) -> List<Reported> {
  var all = List<Reported>()
  for position, finding in found {
    for carrier in finding.carriers {
      truth = holdings.first_where(
        held => held.member == carrier.member and held.descriptor.number == carrier.number
      ) else panic("a carrier has the descriptor")
      all.push(Reported { finding: position, carrier, truth })
    }
  }

  all
}

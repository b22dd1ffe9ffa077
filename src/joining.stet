// A daemon that leaks a channel to each worker has made one mistake, so that's one finding.
import ./blame
import ./family { Family, MemberId }
import ./findings { Finding, Item, times_listed }
import ./process { Protocol }

// What the connections in one finding have in common.
data Mistake { named: List<MemberId>, protocol: Protocol, address: Text }

// Takes findings that each have an heir.
pub fn join_connections(family: Family, found: [Finding]) -> List<Finding> {
  // No heir is lost, or has its role or evidence changed, and none is listed more often.
  claim every before in found {
    every carrier in before.carriers {
      any after in result { after.carriers.has(carrier) }
    }
  }

  claim every who: Int, number: Int {
    times_listed(result, who, number) == times_listed(found, who, number)
  }

  var joined = List<Finding>(), positions = Map<Mistake, Size>()
  for finding in found {
    if mistake_of(family, finding) is some(mistake) {
      if positions.get(mistake) is some(position) {
        edit earlier = joined[position]
        earlier.item = :connections(mistake.protocol, mistake.address, count_of(earlier.item) + 1)
        earlier.carriers.extend(finding.carriers)
        continue
      }

      positions[mistake] = joined.size
    }

    joined.push(finding)
  }

  for edit finding in joined {
    if finding.item is :connections(_, _, _) { finding.carriers.sort_by(carrier => carrier.member) }
  }

  joined
}

fn count_of(item: Item) -> Int {
  if item is :connections(_, _, count) { count } else { 1 }
}

// Returns none for a finding that has to stay by itself.
fn mistake_of(family: Family, finding: Finding) -> Mistake? {
  // So neither a listener nor a lock is ever joined.
  claim if result is not none {
    finding.item is :descriptor(held)
      and held.socket?.purpose == :connection
      and not finding.is_about_lock()
  }

  :descriptor(held) = finding.item else return none
  socket = try held.socket
  if socket.purpose is :listener or finding.is_about_lock() { return none }
  named: List<MemberId> = match blame.assign(family, finding).culprit {
    :carriers(ids, _) => ids
    :former_carrier(id) => [id]
    :unknown => return none
  }

  Mistake { named, protocol: socket.protocol, address: family.steady_address(socket) }
}

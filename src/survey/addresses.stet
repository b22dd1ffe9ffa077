// Finds the addresses of the family's sockets, in the tables of its network namespaces.
import unix
import ../process { Files, Pid, Socket }
import ../socket_tables { Row }
import ./gaps { Gap, has_warning, warn }
import ./identity { Cutoff, keep_or_warn, presence }
import ./processes { Network, Processes }
import ./walk { Visit }

// Looks up the family's sockets, by their inodes. A socket is only listed in the network where it
// was made, which its holder may have left. So this reads every member's, and each only once.
pub fn find_sockets(visits: [Visit], cutoff: Cutoff, edit gaps: List<Gap>) -> Map<Int, Socket> {
  claim if succeeds and (has_warning(old gaps) or Processes.status returned :unreadable(_)) {
    has_warning(gaps)
  }

  var wanted = Set<Int>(), readable = List<Pid>()
  for visit in visits {
    files = visit.reading.files else continue
    readable.push(visit.reading.status.pid)
    for held in files.descriptors {
      if held.target.kind is :socket { wanted.add(held.target.file.inode) }
    }
  }

  if wanted.is_empty() { return Map() }
  var rows = List<Row>(), done = Set<Network>()
  for pid in readable {
    rows.append(
      list_sockets(pid, cutoff, edit done, edit gaps).filter(row => wanted.has(row.inode))
    )
  }

  // The whole family may have left the network that it was started in.
  if Set.of(rows.map(row => row.inode)).size < wanted.size {
    own = list_sockets(Process.pid(), cutoff, edit done, edit gaps)
    rows.append(own.filter(row => wanted.has(row.inode)))
  }

  socket_tables.settle(rows)
}

// Reads those of a process's networks that aren't done yet.
fn list_sockets(
  pid: Pid,
  cutoff: Cutoff,
  edit done: Set<Network>,
  edit gaps: List<Gap>,
) -> List<Row> {
  claim if succeeds and result.size > 0 { last presence(pid, cutoff) returned :present(_) }
  claim if succeeds and (has_warning(old gaps) or Processes.status returned :unreadable(_)) {
    has_warning(gaps)
  }

  unchecked = read_networks_unchecked(pid, done)
  if unchecked.networks.is_empty() and unchecked.problems.is_empty() { return [] }
  tables = keep_or_warn(pid, cutoff, unchecked, edit gaps) else return []
  done.extend(tables.networks)
  warn(pid, tables.problems.map(why => "sockets' addresses couldn't be read: {why}"), edit gaps)
  tables.rows
}

// The rows of some networks' tables, and what went wrong with any others.
data Tables { networks: List<Network> = [], rows: List<Row> = [], problems: List<Text> = [] }

fn read_networks_unchecked(pid: Pid, done: Set<Network>) -> Tables {
  networks = match Processes.networks(pid) {
    :found(found) => found.filter(network => not done.has(network))
    :unreadable(why) => return Tables { problems: [why] }
    :timed_out | :canceled | :malformed => fail NoAnswer {}
  }

  var tables = Tables {}
  for network in networks {
    match take Processes.sockets(pid, network) {
      :found(listing) => {
        tables.networks.push(network)
        tables.problems.extend(listing.problems)
        tables.rows.append(listing.rows)
      }
      :left => {}
      :unreadable(why) => tables.problems.push(why)
      :timed_out | :canceled | :malformed => fail NoAnswer {}
    }
  }

  tables
}

pub fn with_addresses(take files: Files, sockets: Map<Int, Socket>) -> Files {
  // Only a socket gets addresses, and they're those of its own inode.
  claim every held in result.descriptors {
    held.socket
      == if held.target.kind is :socket { sockets.get(held.target.file.inode) } else { none }
  }

  for edit held in files.descriptors {
    held.socket = if held.target.kind is :socket {
      sockets.get(held.target.file.inode)
    } else {
      none
    }
  }

  files
}

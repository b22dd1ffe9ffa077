// Parses the tables of sockets in /proc/PID/net. Each parser returns none if its table isn't in the
// known format.
import addr
import codec
import printf
import ./process { Protocol, Socket }

pub data Row {
  inode: Int,
  socket: Socket?,  // It's none if this is neither a listener nor a connection.
  // A Unix socket's name is printed as it is, so one with a line break can imitate a row. This is
  // the inode of the socket whose name this row could be part of.
  maybe_inside: Int? = none,
}

// Returns the sockets that the rows leave no doubt about, by their inodes.
pub fn settle(rows: [Row]) -> Map<Int, Socket> {
  // No socket is given another's addresses, or any that a row which can't be an imitation denies.
  claim every inode, socket in result { is_borne_out(rows, inode, socket) }

  var known = Map<Int, Socket>(), cut_short = Set<Int>()
  for inode, own in rows.group_by(row => row.inode) {
    invariant every done, found in known { is_borne_out(rows, done, found) }

    socket = agreed_by(own)
    prove every row in own { rows.has(row) and row.inode == inode }
    prove every row in rows {
      if row.inode == inode { own.has(row) }
    }

    if socket is some(found) { known[inode] = found }
    for row in own {
      if row.socket != socket and row.maybe_inside is some(imitator) { cut_short.add(imitator) }
    }
  }

  known.retain((inode, _) => not cut_short.has(inode))
  known
}

spec fn is_borne_out(rows: [Row], inode: Int, socket: Socket) -> Bool {
  (any row in rows { row.inode == inode and row.socket == socket }) and every row in rows {
    if row.inode == inode and row.maybe_inside is none { row.socket == socket }
  }
}

// Takes the rows about one socket. Those that could be imitations only count if there's no other.
fn agreed_by(rows: [Row]) -> Socket? {
  claim if result is not none {
    (any row in rows { row.socket == result }) and every row in rows {
      if row.maybe_inside is none { row.socket == result }
    }
  }

  best = try (rows.first_where(row => row.maybe_inside is none) else rows.first())
  is_agreed = rows.all(row => {
    row.socket == best.socket or (best.maybe_inside is none and row.maybe_inside is not none)
  })

  if is_agreed { best.socket } else { none }
}

// Parses tcp, tcp6, udp or udp6.
pub fn parse_internet(protocol: Protocol, table: [u8]) -> List<Row>? {
  var rows = List<Row>()
  for line in try lines_below_heading(table) {
    [_, local, remote, state, _, _, _, _, _, inode, ..] = line.words().list() else return none
    own = try parse_endpoint(local)
    far = try parse_endpoint(remote)
    listener = Socket { purpose: :listener, protocol, own: "{own}", port: own.port }
    socket: Socket? = match (protocol, try state.parse_digits(16)) {
      (:tcp, 0x0A) => listener                   // LISTEN
      (:udp, 0x07) if own.port != 0 => listener  // CLOSE, which for UDP means not connected
      (_, 0x02 | 0x07) => none                   // SYN_SENT or CLOSE
      else => Socket { ..listener, purpose: :connection, far: "{far}" }
    }

    rows.push(Row { inode: try inode.parse_digits(10), socket })
  }

  rows
}

fn lines_below_heading(table: [u8]) -> List<[u8]>? {
  (try table.strip_suffix("\n")).split('\n').list().split_off(1)
}

// Parses the likes of 0100007F:1F90. Each four bytes of the address are a little-endian number.
fn parse_endpoint(text: [u8]) -> addr.Endpoint? {
  (host, some(port)) = text.cut(':') else return none
  words = try codec.from_hex(host)
  bytes = words.chunks(4).list().flat_map(word => word.reversed())
  addr.Endpoint { address: try addr.from_bytes(bytes), port: try u16.of(try port.parse_digits(16)) }
}

const max_name_bytes = 108      // The size of sun_path.
const listening_flag = 0x10000  // __SO_ACCEPTCON
const datagram_type = 2         // SOCK_DGRAM
const connected_state = 3       // SS_CONNECTED

data UnixRow {
  inode: Int,
  is_listening: Bool,
  is_datagram: Bool,
  is_connected: Bool,
  name: List<u8>?,
  maybe_inside: Int? = none,
}

// Parses unix.
pub fn parse_unix(table: [u8]) -> List<Row>? {
  var rows = List<UnixRow>()
  for line in try lines_below_heading(table) {
    if parse_unix_row(line) is some(row) {
      fits_in_name = rows.last()?.name is some(name) and name.size + 1 + line.size <= max_name_bytes
      rows.push(UnixRow {
        ..row,
        maybe_inside: if fits_in_name { rows.last()?.inode } else { none },
      })
    } else {
      // It follows a line break in a name. So a row above that has no name was part of one too.
      edit above = rows.last() else return none
      if above.name is some(name) {
        above.name = concat([name, "\n", line])
      } else if above.maybe_inside is none {
        return none
      }
    }
  }

  rows.map(row => Row { inode: row.inode, socket: row.socket(), maybe_inside: row.maybe_inside })
}

// The columns before the inode have fixed widths, so no name has room to imitate two rows.
fn parse_unix_row(line: [u8]) -> UnixRow? {
  columns = (try line.slice(0, 53)).split(' ').list()
  if columns.map(column => column.size) != [17, 8, 8, 8, 4, 2, 0] { return none }
  [_, _, _, flags, kind, state, _] = columns else panic("their sizes were just compared")
  (inode, name) = line[53..].trim_start().cut(' ')
  UnixRow {
    inode: try inode.parse_digits(10),
    is_listening: ((try flags.parse_digits(16)) & listening_flag) != 0,
    is_datagram: (try kind.parse_digits(16)) == datagram_type,
    is_connected: (try state.parse_digits(16)) == connected_state,
    name: name.map(bytes => copy bytes),
  }
}

fn UnixRow.socket(self) -> Socket? {
  is_listener = @is_listening or (@is_datagram and @name is not none)
  if not is_listener and not @is_connected { return none }
  Socket {
    purpose: if is_listener { :listener } else { :connection },
    protocol: :unix,
    own: @name.map(name => printf.replace_control_chars(name.utf8_lossy())) else "(unnamed)",
  }
}

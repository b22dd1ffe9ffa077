fn describe(socket: Socket?) -> Text {
  found = socket else return "other"
  far = if found.far is some(address) { " to {address}" } else { "" }
  "{found.purpose.name} {found.protocol.name} {found.own}{far}"
}

fn internet(protocol: Protocol, columns: Str) -> Text {
  table = "  sl  local_address rem_address   st tx_queue rx_queue tr tm->when retrnsmt   uid\n"
    + "   0: {columns} 00000000:00000000 00:00000000 00000000     0        0 3243 1 0 100 0   \n"
  some([row]) = parse_internet(protocol, table) else panic("there's one row")
  expect row.inode == 3243
  describe(row.socket)
}

test "TCP and UDP sockets are listeners, connections or neither" {
  expect internet(:tcp, "00000000:1F90 00000000:0000 0A") == "listener tcp 0.0.0.0:8080"
  expect internet(:udp, "0100007F:0035 00000000:0000 07") == "listener udp 127.0.0.1:53"
  ends = "0200000A:A028 0500000A:1538"
  expect internet(:udp, "{ends} 01") == "connection udp 10.0.0.2:41000 to 10.0.0.5:5432"
  expect internet(:tcp, "{ends} {each("01", "04", "05", "08", "09", "0B")}")
    == "connection tcp 10.0.0.2:41000 to 10.0.0.5:5432"
  expect internet(:tcp, "{ends} {each("02", "07")}") == "other"
}

test "IPv6 takes its short form" {
  zero = "00000000000000000000000000000000"
  expect internet(:tcp, "{zero}:0050 {zero}:0000 0A") == "listener tcp [::]:80"
  expect internet(:udp, "00000000000000000000000001000000:0035 {zero}:0000 07")
    == "listener udp [::1]:53"
  expect internet(
    :tcp,
    "B80D0120000000000000000078563412:0050 0000000000000000FFFF00000200000A:A028 01",
  ) == "connection tcp [2001:db8::1234:5678]:80 to [::ffff:10.0.0.2]:41000"
}

const listening = "00010000 0001 01"
const connected = "00000000 0001 03"

// Writes a row as the kernel does. `columns` are the flags, the type and the state.
fn unix_row(columns: Str, inode: Int, name: Str? = none) -> Text {
  row = "00000000faf685ab: 00000002 00000000 {columns} {"{inode}".pad_start(5)}"
  if name is some(text) { "{row} {text}" } else { row }
}

fn unix_rows(rows: [Text]) -> List<Row> {
  table = "Num       RefCount Protocol Flags    Type St Inode Path\n{rows.join("\n")}\n"
  parse_unix(table) else panic("it's valid")
}

fn unix(columns: Str, name: Str? = none) -> Text {
  describe(settle(unix_rows([unix_row(columns, 7, name)])).get(7))
}

test "Unix sockets are listeners, connections or neither" {
  expect unix(listening, "/run/app.sock") == "listener unix /run/app.sock"
  expect unix("00010000 0005 01", "@packets") == "listener unix @packets"
  expect unix(connected, "@control") == "connection unix @control"
  expect unix(each(connected, "00000000 0002 03")) == "connection unix (unnamed)"
  expect unix("00000000 0001 01", "/only/bound") == "other"
  expect unix("00000000 0002 01") == "other"

  // A datagram socket counts as connected as soon as a client connects to it.
  expect unix("00000000 0002 {each("01", "03")}", "/dev/log") == "listener unix /dev/log"
}

test "a Unix socket's name is kept whole, whatever is in it" (drawn: Text) {
  hex_words = "\naaaaaaaaaaaaaaaaaaaa aaaaaaaaaa aaaa aaaaaaaaaa aaaaa0"
  for name in [drawn, " a  b ", "a\nb\r\n", "\n{drawn}", hex_words] {
    known = settle(unix_rows([unix_row(listening, 7, name), unix_row(connected, 123456)]))
    expect known[7].own == printf.replace_control_chars(name)
    expect known[123456].own == "(unnamed)"
  }
}

test "a name that imitates a row gives no socket a false address" {
  imitation = each(unix_row(listening, 8, "/false"), "{unix_row(connected, 8)}\nmore")
  imitator = unix_row(listening, 7, "@a\n{imitation}")
  victim = unix_row(each(connected, listening, "00000000 0001 01"), 8, "/true")
  before = settle(unix_rows([victim, imitator]))
  expect before == settle(unix_rows([victim]))

  // Here the true row could be part of the name too, so neither is believed.
  short = unix_row(listening, 9, "@b")
  expect settle(unix_rows([short, victim, imitator])).keys().all(inode => inode == 9)

  web = Socket { purpose: :listener, protocol: :tcp, own: "0.0.0.0:80", port: 80 }
  expect settle(unix_rows([imitator]) + [Row { inode: 8, socket: web }]) == Map.of_pairs([(8, web)])
}

test "a socket that's listed twice is known only if it hasn't changed" {
  row = unix_row(connected, 7)
  expect settle(unix_rows([row, row])).has(7)
  expect not settle(unix_rows([unix_row("00000000 0001 01", 7), row])).has(7)
}

test "a table in another format is refused, and an empty one isn't" {
  expect parse_unix(each("", "Num\nnonsense\n")) is none
  expect parse_internet(:tcp, each("", "sl\nnonsense\n")) is none
  expect parse_unix("Num\n") == some([]) and parse_internet(:tcp, "sl\n") == some([])
}

import system { FakeDisk }

fn disk_with_empty_tables() -> FakeDisk {
  var disk = FakeDisk.new()
  for table in SocketTable.all { disk.files["net/{table.name}"] = copy "heading\n".bytes }
  disk
}

with Fs, Disk, FileInfo, FileControl = disk_with_empty_tables()

const bound = "heading\n0: 00000000:0035 00000000:0000 07 0:0 0:0 0 0 0 3243\n"

test "a missing table is a problem, unless it's for IPv6" {
  table = each(SocketTable.all)
  _ = Fs.files.swap_remove("net/{table.name}")
  expect read_tables("net").problems.size == if table is :tcp6 | :udp6 { 0 } else { 1 }
}

test "a garbled table of sockets is a problem, and the others still count" {
  Fs.files["net/udp"] = copy bound.bytes
  Fs.files["net/{each("tcp", "tcp6", "udp6", "unix")}"] = copy "heading\nnonsense\n".bytes
  listing = read_tables("net")
  expect listing.problems.size == 1 and listing.rows.map(row => row.inode) == [3243]
}

test "a TCP table is only skipped if its own count is 0" {
  (four, six) = (each(0, 1, 10), each(0, 1, 10))
  Fs.files["net/sockstat"] =
    concat(["sockets: used 8\nTCP: inuse {four} orphan 0\nUDP: inuse 0 \n"])
  Fs.files["net/sockstat6"] = concat(["TCP6: inuse {six}\nUDP6: inuse 0\n"])
  expect is_known_empty("net", :tcp) == (four == 0) and is_known_empty("net", :tcp6) == (six == 0)
}

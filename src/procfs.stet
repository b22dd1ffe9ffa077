// Answers the survey's questions from the real /proc. Any read here may find that its process,
// thread or descriptor has gone. It's the survey that checks whose ID it was.
import file_details
import io
import system
import unix
import ./proc_text
import ./process {
  Descriptor, FileId, Files, Folder, Kind, Pid, Protocol, SignalState, Status, Target, Ticks,
}
import ./socket_tables { Row }
import ./survey/processes { Listing, Network, Processes }

pub data ProcFs {}

pub ProcFs is Processes {
  fn now(self) -> Ticks { Process.read_clock(:since_boot) / 10_000_000 }

  fn status(self, pid: Pid) -> Processes.status {
    status = read_status(pid) catch e { return :unreadable(describe(e)) }
    if status is some(found) { :found(found) } else { :gone }
  }

  fn children(self, pid: Pid) -> Processes.children {
    :found(read_children(pid) catch e { return :unreadable(describe(e)) })
  }

  fn signals(self, pid: Pid) -> Processes.signals {
    :found(read_signals(pid) catch e { return :unreadable(describe(e)) })
  }

  fn files(self, pid: Pid) -> Processes.files {
    :found(read_files(pid) catch e { return :unreadable(describe(e)) })
  }

  fn networks(self, pid: Pid) -> Processes.networks {
    :found(read_networks(pid) catch e { return :unreadable(describe(e)) })
  }

  fn sockets(self, pid: Pid, network: Network) -> Processes.sockets {
    listing = read_sockets(pid, network) catch e { return :unreadable(describe(e)) }
    if listing is some(found) { :found(found) } else { :left }
  }
}

// Returns what's wrong with this system's /proc, if anything.
pub fn why_unusable() -> Text? {
  own = read_if_present("/proc/self/stat") catch e { return describe(e) }
  if proc_text.parse_stat(own else "")?.pid != Process.pid() {
    return "/proc isn't mounted, or belongs to another PID namespace"
  }

  // Without these lists, finding a family would mean reading every process on the machine.
  children = read_if_present("/proc/thread-self/children") catch e { return describe(e) }
  if children is none {
    return "this kernel doesn't list children (CONFIG_PROC_CHILDREN)"
  }

  none
}

fn describe(error: io.Error) -> Text {
  if error.reason is :denied { "permission denied" } else { error.unquoted() }
}

fn malformed(path: Path) -> io.Error { io.error(path, :invalid) }

// Returns none if the file's subject has gone.
fn read_if_present(path: Path) -> Text? {
  bytes = io.read(path) catch e {
    // If a process goes after its file has been opened, the error isn't :missing.
    if e.reason is :missing or not io.exists(path) { return none }
    fail e
  }

  bytes.utf8_lossy()
}

fn list_numbers(folder: Path) -> List<Int> {
  io.list_names(folder).filter_map(name => name.to_int()).sorted()
}

fn read_status(pid: Pid) -> Status? {
  path: Path = "/proc/{pid}/stat"
  proc_text.parse_stat(try read_if_present(path)) else fail malformed(path)
}

fn read_children(pid: Pid) -> List<Pid> {
  var children = Set<Pid>()
  for thread in list_numbers("/proc/{pid}/task") {
    path: Path = "/proc/{pid}/task/{thread}/children"

    // The kernel may skip a child if another exits while it's listing them, so ask twice.
    for _ in 0..2 {
      text = read_if_present(path) else continue
      children.extend(proc_text.parse_children(text) else fail malformed(path))
    }
  }

  // The auditor isn't a suspect, even if it's pointed at the shell that it runs in.
  children.filter(child => child != Process.pid()).keys().sorted()
}

// Returns none if the thread has ended.
fn read_thread(pid: Pid, id: Int) -> SignalState? {
  path: Path = "/proc/{pid}/task/{id}/status"
  thread = proc_text.parse_thread(try read_if_present(path)) else fail malformed(path)
  if thread.has_ended { none } else { thread.signals }
}

fn read_signals(pid: Pid) -> SignalState {
  tasks: Path = "/proc/{pid}/task"
  threads = list_numbers(tasks).filter_map(id => read_thread(pid, id))
  var all = threads.first() else fail io.error(tasks, :missing)
  for thread in threads {
    all.blocked &= thread.blocked
    all.blocked_somewhere |= thread.blocked
    all.pending |= thread.pending
  }

  all
}

// A process outlives its first thread, whose files can't be read after that. So this reads them
// through a thread that's running, both before and afterward.
fn read_files(pid: Pid) -> Files {
  tasks: Path = "/proc/{pid}/task"
  for id in list_numbers(tasks).sorted_by(id => id != pid) {
    if read_thread(pid, id) is none { continue }
    thread: Path = "{tasks}/{id}"
    files = read_files_of(thread) catch e {
      if read_thread(pid, id) is none { continue }
      fail e
    }

    if read_thread(pid, id) is not none { return files }
  }

  fail io.error(tasks, :changed)
}

fn read_files_of(thread: Path) -> Files {
  var files = Files { executable: read_executable(thread) }
  for number in list_numbers("{thread}/fd") {
    found = read_descriptor(thread, number) catch e {
      files.problems.push(describe_unread(thread, "its descriptor {number}", e))
      continue
    }

    if found is some(held) { files.descriptors.push(held) }
  }

  files.folder = read_folder(thread) catch e {
    files.problems.push(describe_unread(thread, "its working folder", e))
    none
  }

  files
}

// Describes the failure to read one of a thread's links, or fails if they're all denied. The
// runtime also says "denied" of a link to a path that's too long, so that's not given as a reason.
fn describe_unread(thread: Path, subject: Str, error: io.Error) -> Text {
  if error.reason is not :denied { return "{subject} couldn't be read: {describe(error)}" }
  _ = metadata_behind("{thread}/ns/mnt")  // This needs the same right, and leads to no path.
  "{subject} couldn't be read"
}

fn read_folder(thread: Path) -> Folder? {
  found = try follow("{thread}/cwd")
  Folder { file: found.id(), path: found.path, is_deleted: found.metadata.links == 0 }
}

// An executable that can't be examined doesn't count, and needs no warning.
fn read_executable(thread: Path) -> FileId? {
  metadata = try (metadata_behind("{thread}/exe") catch _ { return none })
  FileId { device: metadata.device, inode: metadata.inode }
}

// Returns none if the descriptor has been closed.
fn read_descriptor(thread: Path, number: Int) -> Descriptor? {
  found = try follow("{thread}/fd/{number}")
  path: Path = "{thread}/fdinfo/{number}"
  info = proc_text.parse_fdinfo(try read_if_present(path)) else fail malformed(path)
  Descriptor {
    number,
    target: Target { file: found.id(), mount: info.mount, kind: info.kind else found.kind() },
    path: found.path,
    is_deleted: found.metadata.links == 0,
    file_size: found.readable_size(),
    closes_on_exec: info.closes_on_exec,
    first: info.state,
    latest: info.state,
  }
}

fn read_networks(pid: Pid) -> List<Network> {
  tasks: Path = "/proc/{pid}/task"
  Set.of(list_numbers(tasks).filter_map(id => network_of("{tasks}/{id}"))).keys()
}

// Returns none if the thread has ended. A kernel with only one network has no link for it.
fn network_of(thread: Path) -> Network? {
  if metadata_behind("{thread}/ns/net") is some(namespace) { return namespace.inode }
  if io.exists("{thread}/net/dev") { 0 } else { none }
}

// Reads through a thread that's in the network both before and afterward, if there is one.
fn read_sockets(pid: Pid, network: Network) -> Listing? {
  tasks: Path = "/proc/{pid}/task"
  for id in list_numbers(tasks) {
    thread: Path = "{tasks}/{id}"
    if network_of(thread) != network { continue }
    listing = read_tables("{thread}/net")
    if network_of(thread) == network { return listing }
  }

  none
}

table SocketTable | protocol: Protocol | is_ipv6: Bool {
  tcp             | :tcp               | false
  tcp6            | :tcp               | true
  udp             | :udp               | false
  udp6            | :udp               | true
  unix            | :unix              | false
}

fn read_tables(net: Path) -> Listing {
  var listing = Listing {}
  for table in SocketTable.all {
    if table.protocol is :tcp and is_known_empty(net, table) { continue }
    rows = read_table("{net}/{table.name}", table.protocol) catch e {
      if not (table.is_ipv6 and e.reason is :missing) { listing.problems.push(describe(e)) }
      continue
    }

    listing.rows.append(rows)
  }

  listing
}

// To list one network's TCP sockets, the kernel goes through those of the whole machine. That's too
// slow for a thousand workers that each have an empty network. Counting them is quick.
fn is_known_empty(net: Path, table: SocketTable) -> Bool {
  path: Path = if table.is_ipv6 { "{net}/sockstat6" } else { "{net}/sockstat" }
  counts = io.read(path) catch _ { return false }  // Then the table itself is read.
  counts.contains(if table.is_ipv6 { "TCP6: inuse 0\n" } else { "\nTCP: inuse 0 " })
}

const page_bytes = 4096

// The kernel lists a page at a time, and may skip a socket if another closes between two pages. So
// a long table is read twice.
fn read_table(path: Path, protocol: Protocol) -> List<Row> {
  var rows = List<Row>()
  for _ in 0..2 {
    text = io.read(path)
    parsed = match protocol {
      :tcp | :udp => socket_tables.parse_internet(protocol, text)
      :unix => socket_tables.parse_unix(text)
    }

    rows.append(parsed else fail malformed(path))
    if text.size < page_bytes { break }
  }

  rows
}

data LinkTarget { metadata: unix.Metadata, path: Text? }

// Looks at what one of /proc's links leads to. That's never opened for reading or writing, which
// could disturb a pipe or a device.
fn follow(link: Path) -> LinkTarget? {
  metadata = try metadata_behind(link)

  // Pipes, sockets and deleted files have no path. It's only a label, so no failure here matters.
  path = if Disk.real_path(link.any_links()) is :ok(name) { name } else { none }
  LinkTarget { metadata, path }
}

// The runtime follows a link in several steps, to check it against the program's limits, and says
// "denied" if the link vanishes between two of them. So only a denial that lasts is a real one.
fn metadata_behind(link: Path) -> unix.Metadata? {
  var tries_left = 50
  loop {
    return file_details.metadata(link.any_links(), follow: true) catch e {
      tries_left -= 1
      if e.reason is not :denied or tries_left == 0 { fail e }
      continue
    }
  }
}

fn LinkTarget.id(self) -> FileId { FileId { device: @metadata.device, inode: @metadata.inode } }

// A folder's offsets aren't sizes, and the files in /proc and /sys have made-up sizes and no
// blocks.
fn LinkTarget.readable_size(self) -> Int {
  if @metadata.kind is :file and @metadata.blocks > 0 { @metadata.size } else { 0 }
}

fn LinkTarget.kind(self) -> Kind {
  is_on_disk = @path is not none or @metadata.links == 0
  match @metadata.kind {
    :file => :file
    :folder => :folder
    :char_device | :block_device => :device
    :pipe => if is_on_disk { :named_pipe } else { :pipe }
    :socket => if is_on_disk { :other("socket file") } else { :socket }
    :link => :other("symbolic link")
    :unknown => :anonymous("kernel object")
  }
}

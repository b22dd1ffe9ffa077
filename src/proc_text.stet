// Parsers for the text files in /proc. Each returns none if its file isn't in the known format.
import codec
import ./process { Kind, Lock, OpenState, Pid, Scope, SignalState, Status }
import ./signals { SignalSet }

const exiting_flag = 0x4               // PF_EXITING
const forked_without_exec_flag = 0x40  // PF_FORKNOEXEC
const close_on_exec_flag = 0o2000000   // O_CLOEXEC

// Parses /proc/PID/stat.
pub fn parse_stat(text: Str) -> Status? {
  // A process chooses its own name, which may hold spaces, parentheses and line breaks.
  (pid, some(rest)) = text.cut_text(" (") else return none
  (name, some(tail)) = rest.cut_last(')') else return none
  fields = tail.words().list()
  flags = try stat_field(fields, 9)
  thread_count = try stat_field(fields, 20)
  Status {
    pid: try Pid.of(try pid.to_int()),
    name,
    parent: try stat_field(fields, 4),
    session: try stat_field(fields, 6),
    started: try stat_field(fields, 22),
    has_execed: (flags & forked_without_exec_flag) == 0,
    has_ended: (flags & exiting_flag) != 0 and thread_count <= 1,
    is_thread: (try stat_field(fields, 38)) == -1,
  }
}

// Takes the field's number in proc(5), where the first one after the name is number 3.
fn stat_field(fields: [Str], number: Int) -> Int? { (try fields.get(number - 3)).to_int() }

// Returns the value on the first line of the form "key: value".
fn value_of(text: Str, key: Str) -> Str? {
  for line in text.split('\n') {
    if line.cut(':') is (name, some(value)) and name == key { return value.trim() }
  }

  none
}

fn number_of(text: Str, key: Str) -> Int? { (try value_of(text, key)).to_int() }

fn signal_set_of(text: Str, key: Str) -> SignalSet? {
  (try codec.from_hex(try value_of(text, key))).be64(0)
}

pub data Thread { has_ended: Bool, signals: SignalState }

// Parses /proc/PID/task/TID/status.
pub fn parse_thread(text: Str) -> Thread? {
  state = try value_of(text, "State")
  blocked = try signal_set_of(text, "SigBlk")
  Thread {
    // A thread that has just been released has no signal state, and shows a thread count of 0.
    has_ended: state.starts_with("Z") or state.starts_with("X") or number_of(text, "Threads") == 0,
    signals: SignalState {
      blocked,
      blocked_somewhere: blocked,
      ignored: try signal_set_of(text, "SigIgn"),
      pending: (try signal_set_of(text, "SigPnd")) | (try signal_set_of(text, "ShdPnd")),
    },
  }
}

// Parses /proc/PID/task/TID/children.
pub fn parse_children(text: Str) -> List<Pid>? {
  var children = List<Pid>()
  for word in text.words() { children.push(try Pid.of(try word.to_int())) }
  children
}

// `kind` is only set for the kernel objects that fdinfo says more about than their inode does.
pub data DescriptorInfo { state: OpenState, mount: Int, closes_on_exec: Bool, kind: Kind? }

// Parses /proc/PID/fdinfo/N.
pub fn parse_fdinfo(text: Str) -> DescriptorInfo? {
  flags = try (try value_of(text, "flags")).parse_digits(8)
  DescriptorInfo {
    state: OpenState {
      flags: flags & ~close_on_exec_flag,
      offset: try number_of(text, "pos"),
      locks: text.split('\n').filter_map(line => parse_lock(line)),
      details: text.split('\n').filter_map(line => parse_detail(line)),
    },
    mount: try number_of(text, "mnt_id"),
    closes_on_exec: (flags & close_on_exec_flag) != 0,
    kind: special_kind(text),
  }
}

// Returns none for any line but that of a lock which is inherited.
fn parse_lock(line: Str) -> Lock? {
  words = (try line.strip_prefix("lock:")).words().list()
  [_, kind, _, access, taker, _, start, end] = words else return none
  scope: Scope = match kind {
    "FLOCK" => :flock
    "OFDLCK" =>
      :range(try start.to_int(), if end == "EOF" { Int.max_value() } else { try end.to_int() })
    else => return none
  }

  Lock { is_exclusive: access == "WRITE", scope, taker: Pid.of(try taker.to_int()) }
}

// Leaves out what flips back and forth in ordinary use, such as the events that are waited for.
fn parse_detail(line: Str) -> Text? {
  (key, some(value)) = line.cut(':') else return none
  match key {
    "tfd" | "inotify wd" => {
      words = value.words().list()
      watched = words.filter(word => word.starts_with("ino:") or word.starts_with("sdev:"))
      "{key} {try words.first()} {watched.join(" ")}"
    }
    "clockid" | "it_interval" | "Pid" => "{key} {value.trim()}"
    else => none
  }
}

fn special_kind(text: Str) -> Kind? {
  if number_of(text, "eventfd-id") is some(id) { return :eventfd(id) }
  if number_of(text, "tty-index") is some(index) { return :terminal_master(index) }
  if signal_set_of(text, "sigmask") is some(set) { return :signalfd(set) }
  if value_of(text, "tfd") is not none { return :anonymous("epoll instance") }
  if value_of(text, "clockid") is not none { return :anonymous("timerfd") }
  if value_of(text, "inotify wd") is not none { return :anonymous("inotify instance") }
  if value_of(text, "Pid") is not none { return :anonymous("pidfd") }
  none
}

// Signal numbers, their names, and sets of them.
import unix

pub type Signal = Int where 1 <= it <= 64

// Bit n - 1 stands for signal n, as in /proc.
pub type SignalSet = u64

// The two ways to keep a signal from arriving.
pub type Treatment = blocked | ignored

pub const hup: Signal = 1
pub const int: Signal = 2
pub const quit: Signal = 3
pub const usr1: Signal = 10
pub const usr2: Signal = 12
pub const pipe: Signal = 13
pub const term: Signal = 15
pub const chld: Signal = 17
pub const xfsz: Signal = 25

pub const stop_requests: SignalSet = only(hup) | only(int) | only(quit) | only(term)

// Apart from SIGTERM, these are the signals that people send to control a daemon.
pub const controls: SignalSet = only(hup) | only(int) | only(quit) | only(usr1) | only(usr2)

// The C library manages these for its threads, and programs have no say in them.
pub const reserved_by_libc: SignalSet = only(32) | only(33)

pub fn only(signal: Signal) -> SignalSet { u64(1) << (signal - 1) }

pub fn has(set: SignalSet, signal: Signal) -> Bool { (set & only(signal)) != 0 }

pub fn list(set: SignalSet) -> List<Signal> {
  var found = List<Signal>()
  for signal in 1..=64 {
    if has(set, signal) { found.push(signal) }
  }

  found
}

pub fn name(signal: Signal) -> Text {
  first_real_time = 34
  if signal >= first_real_time { return "SIGRTMIN+{signal - first_real_time}" }
  kind = unix.SignalKind.of_number(signal) else return "SIG{signal}"
  "SIG{kind.name.upper_ascii()}"
}

expect list(0x8000_0000_0000_4001).map(signal => name(signal))
  == ["SIGHUP", "SIGTERM", "SIGRTMIN+30"]

expect name(16) == "SIG16"

// Names the signals in a set, or just the best known of a large one.
pub fn describe(set: SignalSet) -> Text {
  most_named = 6
  all = list(set)
  if all.size <= most_named { return all.map(signal => name(signal)).join(", ") }
  named = all
    .sorted_by(signal => not has(stop_requests, signal))
    .first_items(4)
    .map(signal => name(signal))
  "{named.join(", ")} and {all.size - named.size} more signals"
}

expect describe(0x4001) == "SIGHUP, SIGTERM"
expect describe(~u64(0)) == "SIGHUP, SIGINT, SIGQUIT, SIGTERM and 60 more signals"

// Reads a list such as "SIGHUP,term,10".
pub fn parse_set(text: Str) -> SignalSet? {
  var set: SignalSet = 0
  for word in text.split(',') { set |= only(try parse(word.trim())) }
  set
}

fn parse(word: Str) -> Signal? {
  if word.parse_digits(10) is some(number) { return Signal.of(number) }
  wanted = "SIG{word.upper_ascii().trim_prefix("SIG")}"
  list(~u64(0)).first_where(signal => name(signal) == wanted)
}

test "every signal's name reads back" (signal: Signal) {
  expect parse_set(name(signal)) == only(signal)
}

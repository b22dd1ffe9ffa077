// Signal numbers, their names, and sets of them.
import unix

pub type Signal = Int where 1 <= it <= 64

// Bit n - 1 stands for signal n, as in /proc.
pub type SignalSet = u64

pub fn only(signal: Signal) -> SignalSet { u64(1) << (signal - 1) }

pub fn has(set: SignalSet, signal: Signal) -> Bool { (set & only(signal)) != 0 }

pub fn list(set: SignalSet) -> List<Signal> {
  var found = List<Signal>()
  for signal in 1..=64 {
    if has(set, signal) { found.push(signal) }
  }

  found
}

pub fn name(signal: Signal) -> Text {
  first_real_time = 34
  if signal >= first_real_time { return "SIGRTMIN+{signal - first_real_time}" }
  kind = unix.SignalKind.of_number(signal) else return "SIG{signal}"
  "SIG{kind.name.upper_ascii()}"
}

expect list(0x8000_0000_0000_4001).map(signal => name(signal))
  == ["SIGHUP", "SIGTERM", "SIGRTMIN+30"]

expect name(16) == "SIG16"

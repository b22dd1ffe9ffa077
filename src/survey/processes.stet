// The questions that a survey asks the kernel. An answer is about whoever has the ID just then.
import ../process { Files, Pid, SignalState, Status, Ticks }
import ../socket_tables { Row }

pub port Processes {
  now() readonly -> Ticks
  status(pid: Pid) readonly within forever -> found(Status) | gone | unreadable(Text)
  children(pid: Pid) readonly within forever -> found(List<Pid>) | unreadable(Text)
  signals(pid: Pid) readonly within forever -> found(SignalState) | unreadable(Text)
  files(pid: Pid) within forever -> found(Files) | unreadable(Text)
  networks(pid: Pid) within forever -> found(List<Network>) | unreadable(Text)
  sockets(pid: Pid, network: Network) within forever -> found(Listing) | left | unreadable(Text)
}

// A network namespace. Each of a process's threads can be in its own.
pub type Network = Int

// The rows of a network's tables of sockets, and what was wrong with any that couldn't be read.
pub data Listing { rows: List<Row> = [], problems: List<Text> = [] }

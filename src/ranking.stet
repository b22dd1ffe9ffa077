// Orders findings by the harm that they can do, and by how likely they are to be real accidents.
import ./blame
import ./chain
import ./evidence { Confidence }
import ./family { Family }
import ./findings { Finding, times_listed }
import ./process { Descriptor, FileId }
import ./signals { SignalSet, Treatment }

pub type Rank = high | medium | low

pub fn Rank.is_below(self, other: Rank) -> Bool { Int(self) > Int(other) }

// Findings of one rank are listed in this order.
pub table Harm      | rank: Rank | text: Str {
  stop_waiting      | :high      | "A process has been asked to stop, and the signal is still waiting to get in."
  lock_held         | :high      | "The lock stays held until every one of these processes has closed it."
  address_in_use    | :high      | "The address stays in use until every one of these processes has closed it."
  cannot_be_stopped | :high      | "A plain kill has no effect on the processes that inherited this."
  socket_held       | :medium    | "Its port or connection stays open until every one of them has closed it."
  pipe_never_ends   | :medium    | "Its reader sees no end of input until every one of them has closed it."
  space_held        | :medium    | "Its space isn't freed until every one of them has closed it."
  signal_lost       | :medium    | "Such a signal never reaches the processes that inherited this."
  children_lost     | :medium    | "These processes can't collect the exit codes of their own children."
  folder_gone       | :medium    | "These processes can't create a file by a relative path."
  mount_busy        | :low       | "Its file system can't be unmounted while these processes are there."
  signal_ignored    | :low       | "A program that expects the default handling of these may misbehave."
  access_granted    | :low       | "They keep it open, and can use it whatever their own permissions are."
}

pub data Assessment {
  rank: Rank,
  harm: Harm,
  confidence: Confidence,  // The best evidence against any heir.
  is_fork_only: Bool,  // No heir has loaded another program, so they may well know what they have.
  heir_count: Size,
}

pub fn assess(family: Family, finding: Finding) -> Assessment {
  claim if result.confidence is :thin { result.rank is not :high }
  claim if finding.is_all_thin() { result.confidence is :thin }

  heirs = finding.heirs()
  harm = harm_of(family, finding)
  confidence = evidence.strongest(heirs.filter_map(heir => heir.evidence?.confidence))
    else panic("a finding has an heir, and an heir has evidence")
  is_fork_only = not has_heir_through_exec(family, finding)
  Assessment {
    rank: discount(harm.rank, is_doubtful: confidence is :thin or is_fork_only),
    harm,
    confidence,
    is_fork_only,
    heir_count: Set.of(heirs.map(heir => heir.member)).size,
  }
}

fn has_heir_through_exec(family: Family, finding: Finding) -> Bool {
  heirs = finding.heirs()

  // A deep chain is slow to work out, and only matters for an orphan.
  executables = if heirs.any(heir => family.members[heir.member].is_orphan) {
    culprit = blame.assign(family, finding).culprit
    family.executables(chain.members(family, finding, culprit).keys())
  } else {
    Set<FileId>()
  }

  heirs.any(heir => family.members[heir.member].seems_to_have_execed(executables))
}

table discount(rank: Rank, is_doubtful: Bool) -> Rank {
  :high   | false => :high
  :high   | true  => :medium
  :medium | false => :medium
  _       | _     => :low
}

fn harm_of(family: Family, finding: Finding) -> Harm {
  match finding.item {
    :descriptor(held) => harm_of_descriptor(held)
    :connections(_, _, _) => :socket_held
    :folder(folder) => if folder.is_deleted { :folder_gone } else { :mount_busy }
    :signals(treatment, set) => {
      var pending: SignalSet = 0
      for heir in finding.heirs() {
        // If the wait is all the evidence that there is, it doesn't raise the rank as well.
        if heir.evidence is some(found) and found.clues.has(:kept_waiting) { continue }
        if family.members[heir.member].signals is some(state) { pending |= state.pending }
      }

      harm_of_signals(treatment, set, pending)
    }
  }
}

fn harm_of_signals(treatment: Treatment, set: SignalSet, pending: SignalSet) -> Harm {
  if (set & pending & signals.stop_requests) != 0 { return :stop_waiting }
  if signals.has(set, signals.term) { return :cannot_be_stopped }
  if treatment is :blocked or (set & signals.stop_requests) != 0 { return :signal_lost }
  if signals.has(set, signals.chld) { :children_lost } else { :signal_ignored }
}

fn harm_of_descriptor(held: Descriptor) -> Harm {
  if held.strongest_lock() is not none { return :lock_held }
  match held.target.kind {
    :socket => if held.is_listener() { :address_in_use } else { :socket_held }
    :pipe | :named_pipe if held.is_writable() => :pipe_never_ends
    :file if held.is_deleted => :space_held
    else => :access_granted
  }
}

pub data Ranked { finding: Finding, assessment: Assessment }

// Returns the findings with the most pressing first.
pub fn rank(family: Family, found: [Finding]) -> List<Ranked> {
  claim is_permutation(result.map(entry => entry.finding), found)
  claim every who: Int, number: Int {
    result.sum(entry => entry.finding.times_listing(who, number))
      == times_listed(found, who, number)
  }

  found.map(finding => Ranked { finding, assessment: assess(family, finding) }).sorted_by(entry => {
    judged = entry.assessment
    (Int(judged.rank), Int(judged.harm), -Int(judged.confidence), -judged.heir_count)
  })
}

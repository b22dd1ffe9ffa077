// Turns a survey into ranked findings.
import ./descriptor_trails
import ./folder_trails
import ./joining
import ./marks { Mark }
import ./ranking { Rank, Ranked }
import ./signal_trails
import ./survey { Survey }
import ./survey/gaps { has_warning }

pub data Audit {
  survey: Survey,
  findings: List<Ranked>,
  intended_count: Size,  // How many findings the marks hid.
  unused_marks: List<Mark>,
  min_rank: Rank = :low,
  left_out_count: Size = 0,  // How many findings were left out for ranking below that.
}

pub fn run(take surveyed: Survey, intended: [Mark], joins_connections: Bool = true) -> Audit {
  claim result.survey.gaps == (old surveyed).gaps and result.survey.family == (old surveyed).family

  // No descriptor is in two findings, or twice in one.
  claim every who: Int, number: Int {
    result.findings.sum(entry => entry.finding.times_listing(who, number))
      <= (old surveyed).family.times_open(who, number)
  }

  family = surveyed.family
  traced = descriptor_trails.trace(family, after_failure: surveyed.has_failed_daemon())
    + signal_trails.trace(family)
    + folder_trails.trace(family)

  // Findings are merged after this, so that a mark can pick out one signal or one connection.
  sorted = marks.apply(intended, family, traced)
  var open = signal_trails.merge(sorted.open), hidden = signal_trails.merge(sorted.intended)
  if joins_connections {
    open = joining.join_connections(family, open)

    // Hidden findings are counted as they would have been shown. Joining goes by who's named for
    // the heirs, and the marks have left these with none, so they get theirs back first.
    hidden = joining.join_connections(family, hidden.map(finding => finding.unmarked()))
  }

  findings = ranking.rank(family, open)
  Audit { survey: surveyed, findings, intended_count: hidden.size, unused_marks: sorted.unused }
}

spec fn is_wanted(entry: Ranked, min_rank: Rank) -> Bool {
  entry.finding.is_about_lock() or match min_rank {
    :high => entry.assessment.rank is :high
    :medium => entry.assessment.rank is :high | :medium
    :low => true
  }
}

// A finding about a lock stays whatever its rank, since only a mark may hide one.
pub fn Audit.leave_out_below(edit self, min_rank: Rank) {
  // Just the wanted findings stay, unchanged and in order, and just the others are counted.
  claim @findings == (old @findings).filter(entry => is_wanted(entry, min_rank))
  claim @findings.size + @left_out_count == (old @findings).size + old @left_out_count

  // No choice of rank loses a lock or a warning, or changes what's said of marks.
  claim every entry in old @findings {
    if (entry.finding.item is :descriptor(held) and held.strongest_lock() is not none)
        or any carrier in entry.finding.carriers { carrier.has_lock or carrier.has_busy_lock } {
      @findings.has(entry)
    }
  }

  claim @survey == old @survey
  claim @intended_count == old @intended_count and @unused_marks == old @unused_marks

  count = @findings.size
  @findings.retain(entry => {
    not entry.assessment.rank.is_below(min_rank) or entry.finding.is_about_lock()
  })

  @min_rank = min_rank
  @left_out_count += count - @findings.size
}

pub fn Audit.exit_code(self) -> u8 {
  claim result == if @findings.size > 0 { 1 } else if has_warning(@survey.gaps) { 3 } else { 0 }

  if not @findings.is_empty() { 1 } else if @survey.is_complete() { 0 } else { 3 }
}

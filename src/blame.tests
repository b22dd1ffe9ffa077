import ./descriptor_trails
import ./family { Member }
import ./marks
import ./samples { blocking, family_of, file, ignoring, member, object, orphan, orphaned }
import ./signal_trails
import ./signals
import ./process { Descriptor, Lock }

const socket = object(4, 1, :socket)

fn blame(members: [Member]) -> Blame {
  family = family_of(members)
  [finding] = descriptor_trails.trace(family) else panic("there's one finding")
  assign(family, finding)
}

test "the highest carrier is named, with the reason that the trail ends there" {
  below = [member(0, [socket]), member(1, [socket])]
  expect blame([member(none, [socket])] + below)
    == Blame { culprit: :carriers([0], :top_of_family), confidence: :strong }
  expect blame([member(none)] + below).culprit == :carriers([1], :parent_lacks_it)
  expect blame([Member { ..member(none), files: none }] + below).culprit
    == :carriers([1], :parent_unreadable)
  expect blame([member(none), orphaned(below[0]), below[1]]).culprit
    == :carriers([1], :parent_exited)
}

test "cousins point at the ancestor that they share" {
  cousins = [member(none), member(0), member(1), member(1, [socket]), member(2, [socket])]
  expect blame(cousins) == Blame { culprit: :former_carrier(1), confidence: :strong }
}

test "orphans with no ancestor left point at nobody" {
  expect blame([orphan([socket]), orphan([socket])]).culprit == :unknown
}

test "good evidence lower down doesn't firm up a thin step at the top" {
  moved = file(4, 1, offset: 9)
  expect blame([member(none, [file(3, 1, offset: 9)]), member(0, [moved]), member(1, [moved])])
    == Blame { culprit: :carriers([0], :top_of_family), confidence: :thin }
}

// Returns the culprit for the family's one signal, once the process named "meant" is excused.
fn culprit_after_mark(members: [Member], mark: Str, meant: MemberId) -> Culprit {
  var renamed = copy members
  renamed[meant].status.name = "meant"
  family = family_of(renamed)
  [finding] = marks.apply(
    [marks.parse("{mark} in meant")],
    family,
    signal_trails.trace(family),
  ).open else panic("there's one finding")
  assign(family, finding).culprit
}

test "a process isn't named once all the heirs below it are marked as intended" {
  hup = signals.only(signals.hup)
  siblings = [member(none), ignoring(0, hup), ignoring(0, hup), ignoring(1, hup), ignoring(2, hup)]
  expect culprit_after_mark(siblings, "ignored HUP", meant: 3) == :carriers([2], :parent_lacks_it)

  // The only heir that's left can't have passed the signal down to itself.
  term = signals.only(signals.term)
  line = [member(none), blocking(0, term), blocking(1, term)]
  expect culprit_after_mark(line, "blocked TERM", meant: 1) == :carriers([1], :parent_lacks_it)
  expect culprit_after_mark(line, "blocked TERM", meant: 2) == :former_carrier(0)
}

test "good evidence about a standard stream or an excused process doesn't firm up a thin heir" {
  output = file(1, 1, offset: 9)
  moved = Descriptor { ..output, number: 7 }
  expect blame([member(none, [output]), member(0, [output, moved])]).confidence == :thin

  log = file(3, 1, offset: 9)
  family = family_of([member(none, [log]), member(0, [log]), member(0, [moved])])
  [finding] = descriptor_trails.trace(family) else panic("there's one finding")
  expect assign(family, finding).confidence == :likely
  excused = marks.apply([marks.parse("fd 3")], family, [finding]).open[0]
  expect assign(family, excused).confidence == :thin
}

test "a trail is only as good as its weakest step" {
  output = file(1, 1, offset: 9)
  moved = Descriptor { ..output, number: 7 }
  between = member(0, if each(true, false) { [output] } else { [output, moved] })
  below = [member(1, [moved]), member(2, [moved])]
  expect blame([member(none, [output]), between] + below).confidence == :thin
}

test "the ancestor that took a lock and then closed it is named, not the one in between" {
  locked = file(3, 1, lock: Lock { is_exclusive: true, taker: 100 })
  between = member(0, if each(true, false) { [locked] } else { [] })
  expect blame([member(none), between, member(1, [locked])])
    == Blame { culprit: :former_carrier(0), confidence: :thin }
}

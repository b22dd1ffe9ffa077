import ./descriptor_trails
import ./family { Member }
import ./samples { family_of, file, member, object }

const socket = object(4, 1, :socket)

fn blame(members: [Member]) -> Blame {
  family = family_of(members)
  [finding] = descriptor_trails.trace(family) else panic("there's one finding")
  assign(family, finding)
}

test "the highest carrier is named, with the reason that the trail ends there" {
  below = [member(0, [socket]), member(1, [socket])]
  expect blame([member(none, [socket])] + below)
    == Blame { culprit: :carriers([0], :top_of_family), confidence: :strong }
  expect blame([member(none)] + below).culprit == :carriers([1], :parent_lacks_it)
  expect blame([Member { ..member(none), files: none }] + below).culprit
    == :carriers([1], :parent_unreadable)
  expect blame([member(none), Member { ..below[0], is_orphan: true }, below[1]]).culprit
    == :carriers([1], :parent_exited)
}

test "cousins point at the ancestor that they share" {
  cousins = [member(none), member(0), member(1), member(1, [socket]), member(2, [socket])]
  expect blame(cousins) == Blame { culprit: :former_carrier(1), confidence: :strong }
}

test "orphans with no ancestor left point at nobody" {
  orphan = Member { ..member(none, [socket]), is_orphan: true }
  expect blame([orphan, orphan]).culprit == :unknown
}

test "good evidence lower down doesn't firm up a thin step at the top" {
  moved = file(4, 1, offset: 9)
  expect blame([member(none, [file(3, 1, offset: 9)]), member(0, [moved]), member(1, [moved])])
    == Blame { culprit: :carriers([0], :top_of_family), confidence: :thin }
}

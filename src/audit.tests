import ./family { Member, MemberId, Family }
import ./findings { Item }
import ./kernel
import ./samples { family_of, file, member }
import ./survey { Gap }

fn exit_code(is_leaky: Bool, gaps: [Gap]) -> u8 {
  family =
    family_of([member(none, [file(3, 1)]), member(0, if is_leaky { [file(3, 1)] } else { [] })])
  run(Survey { family, gaps: copy gaps }, []).exit_code()
}

test "a family that couldn't all be read doesn't get the all-clear" {
  expect exit_code(is_leaky: false, gaps: []) == 0
  expect exit_code(is_leaky: false, gaps: [:exited(member(none).status)]) == 0
  expect exit_code(is_leaky: false, gaps: [:unreadable(7, "denied")]) == 3
  expect exit_code(is_leaky: true, gaps: [:unreadable(7, "denied")]) == 1
}

test "nor does a daemon that failed" {
  expect exit_code(is_leaky: false, gaps: [:failed(7, "exited with 1")]) == 3
  expect exit_code(is_leaky: true, gaps: [:failed(7, "exited with 1")]) == 1
}

// Returns the family with a second copy of `top` and all its descendants, as if its parent had
// started the same job twice.
fn with_branch_repeated(original: Family, top: MemberId) -> Family {
  var grown = original, twins = Map<MemberId, MemberId>()
  for id, each_member in original.members {
    parent = each_member.parent else continue
    if id == top or twins.has(parent) {
      twins[id] = grown.add(Member { ..each_member, parent: twins.get(parent) else parent })
    }
  }

  grown
}

fn settings_found(family: Family) -> List<Item> {
  run(Survey { family, gaps: [] }, []).findings
    .map(entry => entry.finding.item)
    .filter(item => item is not :descriptor(_))
}

test "running a job twice adds no finding about signals or folders" (steps: List<kernel.Step>) {
  // The steps happen below a job that has a child, so that there's a branch worth repeating.
  job = [kernel.Step { who: 2, action: :fork }, kernel.Step { who: 3, action: :fork }]
  family = kernel.run(job + steps).family()
  once = settings_found(family)
  for top in 0..min(family.members.size, 6) {
    twice = settings_found(with_branch_repeated(family, top))
    expect twice.size == once.size and Set.of(twice) == Set.of(once)
  }
}

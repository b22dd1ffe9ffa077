import ./family { Member, MemberId, Family }
import ./findings { Finding, Item }
import ./kernel { steps_of }
import ./process { Descriptor, Lock }
import ./samples { family_of, file, forked, member, orphan, sharing }
import ./survey/gaps { Gap }

fn exit_code(is_leaky: Bool, gaps: [Gap]) -> u8 {
  family =
    family_of([member(none, [file(3, 1)]), member(0, if is_leaky { [file(3, 1)] } else { [] })])
  run(Survey { family, gaps: copy gaps }, []).exit_code()
}

test "a family that couldn't all be read doesn't get the all-clear" {
  expect exit_code(is_leaky: false, gaps: []) == 0
  expect exit_code(is_leaky: false, gaps: [:exited(member(none).status)]) == 0
  expect exit_code(is_leaky: false, gaps: [:unreadable(7, "denied")]) == 3
  expect exit_code(is_leaky: true, gaps: [:unreadable(7, "denied")]) == 1
}

test "a daemon that failed doesn't get the all-clear" {
  expect exit_code(is_leaky: false, gaps: [:failed(7, "exited with 1")]) == 3
  expect exit_code(is_leaky: true, gaps: [:failed(7, "exited with 1")]) == 1
}

fn only_high(members: [Member], gaps: [Gap] = [], intended: Str = "") -> Audit {
  var audited =
    run(Survey { family: family_of(members), gaps: copy gaps }, marks.parse_lines(intended))
  audited.leave_out_below(:high)
  audited
}

test "a finding that's left out doesn't fail the audit, but a warning still does" {
  members = sharing([file(3, 1)])
  expect only_high(members).exit_code() == 0
  expect only_high(members, [:unreadable(7, "denied")]).exit_code() == 3
  expect only_high(members, [:failed(7, "exited with 1")]).exit_code() == 3
}

fn expect_shown_until_marked(members: [Member], gaps: [Gap] = []) {
  audited = only_high(members, gaps)
  expect audited.findings is [entry] and entry.assessment.rank is not :high
  expect audited.left_out_count == 0 and audited.exit_code() == 1
  for mark in ["lock 3", "file *"] { expect only_high(members, gaps, mark).findings.is_empty() }
}

test "a lock that ranks below high fails the audit until it's marked" {
  locked = file(3, 1, lock: Lock { is_exclusive: true, taker: 99 })
  fork = forked(member(0, [locked]))
  expect_shown_until_marked([member(none, [locked]), fork])

  expect_shown_until_marked([orphan([locked])], [:failed(99, "exited with 1")])

  busy = Descriptor { ..locked, first: file(3, 1).first }
  expect_shown_until_marked(sharing([busy]))
}

// Returns the family with a second copy of `top` and all its descendants, as if its parent had
// started the same job twice.
fn with_branch_repeated(original: Family, top: MemberId) -> Family {
  var grown = original, twins = Map<MemberId, MemberId>()
  for id, each_member in original.members {
    parent = each_member.parent else continue
    if id == top or twins.has(parent) {
      twins[id] = grown.add(Member { ..each_member, parent: twins.get(parent) else parent })
    }
  }

  grown
}

fn settings_found(family: Family) -> List<Item> {
  run(Survey { family, gaps: [] }, []).findings
    .map(entry => entry.finding.item)
    .filter(item => item is not :descriptor(_))
}

test "running a job twice adds no finding about signals or folders" (steps: List<kernel.Step>) {
  // The steps happen below a job that has a child, so that there's a branch worth repeating.
  job = steps_of(2, [:fork]) + steps_of(3, [:fork])
  family = kernel.run(job + steps).family()
  once = settings_found(family)
  for top in 0..min(family.members.size, 6) {
    twice = settings_found(with_branch_repeated(family, top))
    expect twice.size == once.size and Set.of(twice) == Set.of(once)
  }
}

// Returns the findings about descriptors that have nothing to be recognized by. A copy of any other
// would be a new leak, or new evidence.
fn ordinary_leaks(family: Family) -> List<Finding> {
  run(Survey { family, gaps: [] }, []).findings.map(entry => entry.finding).filter(finding => {
    finding.item is :descriptor(held)
      and held.target.kind is not :socket
      and held.latest.offset == 0
      and held.latest.locks.is_empty()
  })
}

test "running a job twice adds no finding about a descriptor, and makes no new heir" (
  steps: List<kernel.Step>,
  job_steps: List<kernel.Action>,
) {
  // The job has a file that the daemon doesn't, and passes it on.
  job = [kernel.Action.open(:data_file)] + job_steps.first_items(4) + [:fork]
  family = kernel.run(steps_of(2, job) + steps).family()
  once = ordinary_leaks(family)
  for top in 0..min(family.members.size, 6) {
    twice = ordinary_leaks(with_branch_repeated(family, top))
    expect twice.size == once.size
    expect Set.of(
      twice.flat_map(finding => finding.heirs()).filter(heir => heir.member < family.members.size)
    ) == Set.of(once.flat_map(finding => finding.heirs()))
  }
}

import ./samples { family_of, file, member }
import ./survey { Gap }

fn exit_code(is_leaky: Bool, gaps: [Gap]) -> u8 {
  family =
    family_of([member(none, [file(3, 1)]), member(0, if is_leaky { [file(3, 1)] } else { [] })])
  run(Survey { family, gaps: copy gaps }, []).exit_code()
}

test "a family that couldn't all be read doesn't get the all-clear" {
  expect exit_code(is_leaky: false, gaps: []) == 0
  expect exit_code(is_leaky: false, gaps: [:exited(member(none).status)]) == 0
  expect exit_code(is_leaky: false, gaps: [:unreadable(7, "denied")]) == 3
  expect exit_code(is_leaky: true, gaps: [:unreadable(7, "denied")]) == 1
}

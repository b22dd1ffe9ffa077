import ./fake_processes { machine }

with Processes = machine()

// For tests whose clock doesn't matter.
pub fn cutoff_at(time: Ticks) -> Cutoff { Cutoff { time } }

test "the cutoff is after all that has started, and has come" {
  began = Processes.now()
  time = wait_for_cutoff().time
  expect began < time <= Processes.now()
}

// For tests whose clock doesn't matter.
pub fn cutoff_at(time: Ticks) -> Cutoff { Cutoff { time } }

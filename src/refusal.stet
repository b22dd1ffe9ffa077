import ./survey { Survey }

// The audit can't be done. The message is printed as an error.
pub data Refusal { message: Text }

// A family that has all exited mustn't get the all-clear. One that couldn't be read isn't refused,
// since it gets a report of its warnings.
pub fn refuse_if_empty(surveyed: Survey, message: Str) {
  if surveyed.family.members.is_empty() and surveyed.is_complete() { fail Refusal { message } }
}

// For the tests that interrupt a job at each of its steps in turn.

// Repeats the test for each step from 0 to `last`. `interrupt` runs the job with an interruption at
// that step, and returns whether the job got that far. If it gets as far as `last`, later steps may
// have been left out, so the test fails until that's raised.
pub fn try_each(last: Int, interrupt: fn(Int) -> Bool) {
  step = each(0..=last)
  was_reached = interrupt(step)
  if step == last { expect not was_reached }
}

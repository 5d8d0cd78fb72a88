// The world moves in steps that are all the same length.
pub const steps_per_second = 60
pub const step_seconds: F32 = 1.0 / F32(steps_per_second)

// On a 60 Hz screen a step falls due just as each frame comes. Starting this far into a step keeps
// a frame that's a little early from getting none, and the next from getting two.
const head_start = 0.25

// A hidden tab gets no frames, and a slow machine gets few. Neither should have to catch up with
// more than a tenth of a second.
const most_steps_per_frame = 6.0

// Turns the uneven time between frames into whole steps, and carries over what's left.
pub type Metronome { steps_due: F64 = head_start }

pub fn Metronome.new() -> Metronome { Metronome {} }

pub fn Metronome.steps_after(edit self, milliseconds: F64) -> Int {
  elapsed = milliseconds / 1000.0 * F64(steps_per_second)
  @steps_due = min(@steps_due + elapsed, most_steps_per_frame + head_start)
  var steps = 0
  while @steps_due >= 1.0 { (steps, @steps_due) = (steps + 1, @steps_due - 1.0) }
  steps
}

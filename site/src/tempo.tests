fn steps_in(frames: [F64]) -> List<Int> {
  var metronome = Metronome(), steps = List<Int>()
  for milliseconds in frames { steps.push(metronome.steps_after(milliseconds)) }
  steps
}

test "each frame of a 60 Hz screen gets one step, though some come early" {
  expect steps_in([15.0, 18.3, 16.0, 17.4]) == [1, 1, 1, 1]
}

test "a 120 Hz screen gets a step in every other frame" {
  expect steps_in([1000.0 / 120.0; 6]) == [0, 1, 0, 1, 0, 1]
}

test "a long gap gets six steps, and the frames after it are as steady as before" {
  expect steps_in([60_000.0, 15.0, 18.3]) == [6, 1, 1]
}

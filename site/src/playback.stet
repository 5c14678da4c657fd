// Plays a roll back in real time, with its sounds.
import ./physics { Roll, steps_per_second }
import ./sound

// Calls `show` on each frame, with the step that the ball has reached.
pub fn play_back(rolled: Roll, show: fn(Int)) {
  last_step = rolled.path.size - 1
  var step = 0, seconds = 0.0, last_frame = await Window.next_frame()
  while step < last_step {
    now = await Window.next_frame()

    // A hidden tab gets no frames, so a long gap counts as a short one.
    seconds += min(now - last_frame, 250.0) / 1000.0
    last_frame = now
    reached = (seconds * F64(steps_per_second)).to_int_clamped(0, last_step)
    sound.follow(rolled, step, reached)
    step = reached
    show(step)
  }
}

// Lets a long computation share its time with the drawing.
import browser

const milliseconds_per_frame = 24.0

pub type Pace { started: F64 }

pub fn Pace.new() -> Pace { Pace { started: window.performance.now() } }

// Waits for the next frame, if the work has had its share of this one.
pub fn Pace.breathe(edit self) {
  if window.performance.now() - @started < milliseconds_per_frame { return }
  _ = await Window.next_frame()
  @started = window.performance.now()
}

// Lets a long computation share its time with the drawing.
import browser

const milliseconds_per_frame = 24.0

// The tests' clock stands still while the page computes, so a test that has to interrupt a
// computation provides a stopwatch of its own.
pub port Stopwatch {
  milliseconds() -> F64
}

pub data BrowserStopwatch {}

pub BrowserStopwatch is Stopwatch {
  fn milliseconds(self) -> F64 { window.performance.now() }
}

pub type Pace { started: F64 }

pub fn Pace.new() -> Pace { Pace { started: Stopwatch.milliseconds() } }

// Waits for the next frame, if the work has had its share of this one.
pub fn Pace.breathe(edit self) {
  if Stopwatch.milliseconds() - @started < milliseconds_per_frame { return }
  _ = await Window.next_frame()
  @started = Stopwatch.milliseconds()
}

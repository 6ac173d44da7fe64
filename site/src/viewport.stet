// The layout that fits the window as it is now.
import ./picture/layout { Layout }
import ./session

var window_size = Window.size()

pub live layout = Layout(@window_size.0, @window_size.1, session.puzzle.plume.layer_count())

task follow_window {
  loop {
    await Window.wait_for(["resize"])
    @window_size = Window.size()
  }
}

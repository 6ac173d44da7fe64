// The layout that fits the window as it is now.
import browser
import ./picture/layout { Layout }
import ./session

var width = Window.size().0
var height = Window.size().1

pub live layout = Layout(@width, @height, session.puzzle.plume.layer_count())

// The window's own width would include a scroll bar, so this measures the page.
pub fn follow_width(page: HTMLElement) {
  ResizeObserver(_ => @width = page.client_width).observe(page)
}

task follow_height {
  loop {
    await Window.wait_for(["resize"])
    @height = Window.size().1
  }
}

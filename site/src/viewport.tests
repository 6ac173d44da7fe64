import test_tabs { css, wait }
import ./helpers { open_game }

test "nothing overlaps or is cut off, from a small phone to a desktop" with test_tabs {
  set_time_limit(120s)
  tab = open_game("/?volcano=14")
  for (width, height) in [(320, 568), (390, 760), (667, 375), (844, 390), (1280, 720)] {
    tab.resize(width, height)
    wait(200ms)
    expect not tab.overflows_horizontally(css("html"))
    for button in tab.bounding_boxes(css("button")) {
      expect button.x >= 0.0 and button.x + button.width <= F64(width)
    }

    (header, words) = (tab.bounding_box(css(".figures")), tab.bounding_box(css(".caption")))
    for arrow in tab.bounding_boxes(css(".arrow")) {
      if height < 520 {
        expect arrow.x + arrow.width <= min(header.x, words.x) and arrow.y >= 0.0
        expect max(arrow.y + arrow.height, words.y + words.height) <= F64(height)
      } else {
        expect arrow.y >= header.y + header.height and arrow.y + arrow.height <= words.y
      }
    }
  }
}

test "a window that's too narrow for the plume scrolls to the last arrow" with test_tabs {
  tab = open_game("/?volcano=14")
  tab.resize(260, 640)
  wait(200ms)
  tab.scroll_by(css(".caption"), 100.0, 0.0)
  arrow = tab.bounding_box("Blow layer 2 right")
  expect arrow.x + arrow.width <= 260.0
}

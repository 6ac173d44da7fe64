import test_tabs
import ./helpers { open_game }

with test_tabs

test "muting is remembered" {
  tab = open_game()
  tab.click("Blow layer 4 left")
  tab.click("Mute")
  tab.reload()
  tab.click("Unmute")
  expect tab.is_visible("Mute")
}

test "the page survives being clicked at random" {
  set_time_limit(120s)
  open_game("/?volcano=3").run_random_steps(40)
}

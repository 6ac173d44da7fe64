import test_tabs { BrowserTab, css, role }
import ./helpers { blow, open_game, says_unsaved }

with test_tabs

const warning = "Your changes couldn't be saved on this device."

fn times_warned(tab: BrowserTab) -> Int { tab.screen().split_text(warning).list().size - 1 }

test "Mute works without a warning, and an unsaved win brings one that can't be dismissed" {
  set_time_limit(120s)
  tab = open_game()
  (width, height) = each((390, 800), (844, 390))
  tab.resize(width, height)
  tab.set_storage_full(true)
  tab.click("Mute")
  expect tab.is_visible("Unmute") and not says_unsaved(tab)
  blow(tab, "1R")
  expect times_warned(tab) == 1 and tab.texts(css("footer .notice")) == [warning]
  expect tab.count(role(:button, "Dismiss")) == 0
  tab.click("Unmute")
  expect tab.is_visible("Mute") and times_warned(tab) == 1
}

test "a wild plume that's back at its start has nothing to warn of" {
  set_time_limit(120s)
  tab = open_game("/?wild=2")
  tab.set_storage_full(true)
  blow(tab, "1L", patience: 0s)
  expect says_unsaved(tab)
  tab.click("Undo")
  expect not says_unsaved(tab)
}

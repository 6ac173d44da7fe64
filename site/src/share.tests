import json
import test_tabs { BrowserTab, open_tab, wait }
import ./helpers { blow, caption, figures, open_game, press_keys }
import ./rules/chart { read_gusts }

with test_tabs

// The link that's shown, without its site.
fn shared_address(tab: BrowserTab) -> Text {
  link = tab.value("Link")
  expect link.starts_with("http")
  (_, query) = link.cut('?')
  "/?{query else ""}"
}

test "an unfinished wild game can be shared with another browser" {
  set_time_limit(120s)
  tab = open_game("/?wild=2")
  blow(tab, "1R", patience: 0s)
  tab.click("Replay")
  tab.click("Share")
  expect shared_address(tab) == "/?wild=2&replay=1R" and tab.address() == "/?wild=2"
  friend = open_tab(shared_address(tab), browser: "friend")
  friend.set_frame_rate(5)
  wait(200ms)
  friend.press("down")
  expect figures(friend)[..2] == ["1 par 3", "±6"] and friend.is_disabled("Next step")
  friend.click("Done")
  expect figures(friend)[0] == "0 par 3"
}

test "the link has the whole game from any step, and Escape closes only its dialog" {
  set_time_limit(120s)
  tab = open_game("/?volcano=8")
  blow(tab, "2L 4L 2L", patience: 0s)
  press_keys(tab, "v up up")
  tab.click("Share")
  expect shared_address(tab) == "/?volcano=8&replay=2L4L2L"
  tab.click("Copy link")
  expect tab.copied() == tab.value("Link") and tab.is_visible("Copied.")
  tab.press("escape")
  expect caption(tab).starts_with("Gust 1 blew") and not tab.is_visible("Copy link")
}

test "a friend's replay can be passed on" {
  tab = open_game("/?volcano=7&replay=3R2R")
  tab.click("Share")
  expect shared_address(tab) == "/?volcano=7&replay=3R2R"
}

test "a game of 200 gusts can be shared, and a longer one says that it can't" {
  set_time_limit(120s)
  tab = open_game("/?volcano=2")
  tab.store(:local, "game/Etna", `{"gusts":` + json.encode(read_gusts("1R 1L ".repeat(100))) + "}")
  tab.reload()
  tab.click("Replay")
  tab.click("Share")
  expect shared_address(tab) == "/?volcano=2&replay={"1R1L".repeat(100)}"
  press_keys(tab, "escape escape")
  blow(tab, "1R", patience: 0s)
  tab.click("Replay")
  tab.click("Share")
  expect tab.is_visible("This game is too long to share. A link holds up to 200 gusts.")
  expect not tab.is_visible("Copy link")
}

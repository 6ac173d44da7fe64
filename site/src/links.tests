import test_tabs { BrowserTab, css, wait }
import ./helpers {
  SlowStopwatch, blow, caption, choose, figures, medals_listed, open_game, press_keys, saved_data,
  title,
}
import ./pacing { Stopwatch }

with test_tabs

const redoubt_win = "/?volcano=7&replay=3R2R"
const opening = "The start. Par and the finale are in reach."

fn says_refused(tab: BrowserTab) -> Bool { tab.is_visible("That replay can't be played.") }

// The caption of each step from this one to the last.
fn step_to_end(tab: BrowserTab) -> List<Text> {
  var captions: List<Text> = [caption(tab)]
  while tab.is_enabled("Next step") {
    tab.press("right")
    captions.push(caption(tab))
  }

  captions
}

test "a friend's win can be watched to its end, and leaves the viewer's game and medals alone" {
  set_time_limit(120s)
  tab = open_game("/?volcano=7")
  blow(tab, "1L", patience: 0s)
  saved = saved_data(tab)
  tab.visit(redoubt_win)
  captions = step_to_end(tab)
  expect captions.size == 12 and captions[0] == opening
  expect captions[6] == "Gust 2, bolt 4 of 8: +2 and −1 supply 3, and the path costs 0."
  wait(4s)
  expect tab.count(css(".result")) == 0 and not tab.is_visible("Play from here")
  press_keys(tab, "z r h v")
  tab.click("Done")
  expect tab.address() == "/?volcano=7" and figures(tab)[..2] == ["1 par 2", "±7"]
  expect medals_listed(tab) == 0 and saved_data(tab) == saved and not says_refused(tab)
}

test "a link's replay opens on its start after a reload or Back, and closes for another plume" {
  set_time_limit(120s)
  tab = open_game(redoubt_win)
  tab.press("down")
  tab.reload()
  expect caption(tab) == opening and tab.address() == redoubt_win
  press_keys(tab, "down escape")
  blow(tab, "1L", patience: 0s)
  tab.back()
  expect caption(tab) == opening and figures(tab)[0] == "0 par 2"
  tab.forward()
  expect figures(tab)[0] == "1 par 2"
  for (volcano, gusts) in [(7, "1 par 2"), (8, "0 par 3")] {
    tab.back()
    choose(tab, volcano)
    expect tab.address() == "/?volcano={volcano}" and figures(tab)[0] == gusts
    expect tab.is_visible("Replay")
  }
}

test "watching a link doesn't even drop a damaged game, and Done finds another tab's later one" {
  set_time_limit(120s)
  other = open_game("/?volcano=7")
  other.store(:local, "game/Redoubt", "oops")
  tab = open_game(redoubt_win)
  press_keys(tab, "down down")
  expect tab.stored(:local, "game/Redoubt") == "oops"
  blow(other, "1L", patience: 0s)
  tab.click("Done")
  expect figures(tab)[..2] == ["1 par 2", "±7"]
}

test "a wild plume's replay waits for the forge, and Done doesn't"
    with Stopwatch = SlowStopwatch { per_step: 1.2 } {
  set_time_limit(120s)
  tab = open_game("/?wild=0&replay=1R")
  press_keys(tab, "v escape down left")
  expect caption(tab) == "The mountain stirs…"
  wait(6s)
  expect caption(tab) == opening
  tab.click("Done")
  expect caption(tab).starts_with("Nobody has charted") and saved_data(tab) == []
}

test "a link that can't be played is refused whole, for the viewer's own game" {
  set_time_limit(120s)
  tab = open_game("/?volcano=2")
  blow(tab, "1R", patience: 0s)
  too_long = "1R1L".repeat(100) + "1R"
  for gusts in ["", "2l", "2L2", "0L", "4R", "2L2L1R", too_long, "1R+1R", "%FF%"] {
    tab.visit("/?volcano=2&replay={gusts}")
    expect says_refused(tab) and figures(tab)[0] == "1 par 2" and tab.address() == "/?volcano=2"
  }

  blow(tab, "1R", patience: 0s)
  expect not says_refused(tab)
}

test "a link that names no plume isn't played on another" {
  tab = open_game(each("/?replay=1R", "/?volcano=17&replay=1R"))
  expect says_refused(tab) and title(tab) == "1. Stromboli" and figures(tab)[0] == "0 par 1"
  choose(tab, 16)
  expect not says_refused(tab)
}

test "a link of 200 gusts has 201 steps" {
  set_time_limit(240s)
  tab = open_game("/?volcano=2&replay={"1R1L".repeat(100)}")
  captions = step_to_end(tab)
  expect captions.size == 201
  expect captions[200] == "Gust 200 blew layer 1 left. Par is out of reach."
}

test "no keys in a friend's replay save anything, short of Done" {
  set_time_limit(120s)
  tab = open_game("/?volcano=2")
  blow(tab, "2L", patience: 0s)
  saved = saved_data(tab)
  tab.visit("/?volcano=2&replay=2L2L")
  for move in ["right", "right", "right", "up", "left"] { press_keys(tab, "{move} z r h m v") }
  expect caption(tab) == opening and saved_data(tab) == saved
}

test "a refusal is told through Hint, Mute and choosing the same volcano, and goes at Replay" {
  set_time_limit(120s)
  tab = open_game("/?volcano=2")
  blow(tab, "1R", patience: 0s)
  tab.visit("/?volcano=2&replay=9L")
  for label in ["Hint", "Mute"] {
    tab.click(label)
    expect says_refused(tab)
  }

  choose(tab, 2)
  expect says_refused(tab)
  tab.click("Replay")
  expect not says_refused(tab)
  tab.click("Done")
  expect not says_refused(tab) and figures(tab)[0] == "1 par 2"
}

test "a refusal doesn't come back with the game or the volcano that it was told at" {
  set_time_limit(120s)
  tab = open_game("/?volcano=2&replay=9L")
  press_keys(tab, "z r")
  expect says_refused(tab)
  if each(true, false) {
    blow(tab, "1R", patience: 0s)
    tab.click("Undo")
  } else {
    choose(tab, 3)
    tab.back()
  }

  expect title(tab) == "2. Etna" and figures(tab)[0] == "0 par 2" and not says_refused(tab)
}

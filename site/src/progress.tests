import test_tabs { css, wait }
import ./helpers { blow, figures, open_game, title }

with test_tabs

test "a win at par earns every medal, and leads to the next volcano" {
  tab = open_game()
  blow(tab, "1R")
  expect tab.texts(css(".result h2")) == ["Cleared in 1 gust, ending with 1 bolt"]
  expect tab.count(css(".result .earned")) == 3
  tab.click("Next volcano")
  expect title(tab) == "2. Etna"
  expect figures(tab)[0] == "0 par 2"
  expect tab.is_disabled("Undo")
  tab.back()
  expect title(tab) == "1. Stromboli"
}

test "a slow win misses a medal, and a later one doesn't lose the best score" {
  tab = open_game()
  blow(tab, "4L 1R")
  expect tab.texts(css(".result .earned")) == ["Plume cleared", "Finale of 1 bolt"]
  for gusts in ["1R", "4L 4L 1R"] {
    tab.click("Restart")
    blow(tab, gusts)
  }

  tab.reload()
  tab.click("Volcanoes")
  expect tab.count(css(".volcano .earned")) == 3
  expect tab.count(css(".volcano:first-child .earned")) == 3
}

test "a win is saved even if the player leaves during the lightning" {
  tab = open_game()
  tab.click("Blow layer 1 right")
  tab.visit("/")
  expect title(tab) == "2. Etna"
}

test "choosing another volcano during a chain starts it cleanly" {
  tab = open_game("/?volcano=3")
  blow(tab, "1R 1R", patience: 400ms)
  tab.click("Volcanoes")
  tab.click(css(".volcano:last-child"))
  wait(2s)
  expect title(tab) == "16. Hunga Tonga"
  expect figures(tab)[..2] == ["0 par 3", "±16"]
  expect tab.count(css(".result")) == 0
}

test "a bad address or a damaged save leads to the first volcano" {
  tab = open_game()
  tab.store(:local, "progress", "[oops")
  for address in ["/?volcano=0", "/?volcano=17", "/?volcano=etna"] {
    tab.visit(address)
    expect title(tab) == "1. Stromboli"
  }
}

// Earning and saving medals while storage has room. The rest is in full_storage.tests.
import test_tabs { css, wait }
import ./helpers { blow, figures, medals_listed, open_game, title }

with test_tabs

test "a win at par earns every medal, and leads to the next volcano" {
  tab = open_game()
  blow(tab, "1R")
  expect tab.texts(css(".result h2")) == ["Cleared in 1 gust, ending with 1 bolt"]
  expect tab.count(css(".result .earned")) == 3
  tab.click("Next volcano")
  expect title(tab) == "2. Etna"
  expect figures(tab)[0] == "0 par 2"
  expect tab.is_disabled("Undo")
  tab.back()
  expect title(tab) == "1. Stromboli"
}

test "a slow win misses a medal, and a later one doesn't lose the best score" {
  set_time_limit(120s)
  tab = open_game()
  blow(tab, "4L 1R")
  expect tab.texts(css(".result .earned")) == ["Plume cleared", "Finale of 1 bolt"]
  for gusts in ["1R", "4L 4L 1R"] {
    tab.click("Restart")
    blow(tab, gusts)
  }

  tab.reload()
  tab.click("Volcanoes")
  expect tab.count(css(".volcano .earned")) == 3
  expect tab.count(css(".volcano:first-child .earned")) == 3
}

test "a win is saved even if the player leaves during the lightning" {
  tab = open_game()
  tab.click("Blow layer 1 right")
  tab.visit("/")
  expect title(tab) == "2. Etna"
}

test "each volcano's medals are judged by its own par, and each record is kept separately" {
  tab = open_game()
  stromboli = `"Stromboli":{"fewest_gusts":5,"longest_finale":4}`
  redoubt = `"Redoubt":{"fewest_gusts":2,"longest_finale":7}`
  tab.store(:local, "progress", `{"by_volcano":{` + stromboli + "," + redoubt + `}}`)
  tab.click("Blow layer 1 right")
  saved_text = tab.stored(:local, "progress") else ""
  expect saved_text.contains(`"Stromboli":{"fewest_gusts":1,"longest_finale":4}`)
  tab.click("Volcanoes")
  expect tab.texts(css(".volcano:nth-child(7) .earned")) == ["Plume cleared", "Par of 2 gusts"]
}

test "a longer finale is saved, even from a slower win" {
  tab = open_game("/?volcano=3")
  tab.store(
    :local,
    "progress",
    `{"by_volcano":{"Sakurajima":{"fewest_gusts":1,"longest_finale":2}}}`,
  )
  blow(tab, "1R 1R", patience: 0s)
  saved_text = tab.stored(:local, "progress") else ""
  expect saved_text.contains(`"Sakurajima":{"fewest_gusts":1,"longest_finale":3}`)
}

test "the last volcano leads on to a wild plume" {
  set_time_limit(120s)
  tab = open_game("/?volcano=16")
  blow(tab, "2R 4L 4L", patience: 6s)
  tab.click("New wild plume")
  expect title(tab).starts_with("Wild plume ")
}

test "wins in two tabs are both kept" {
  set_time_limit(120s)
  (first, second) = (open_game("/?volcano=1"), open_game("/?volcano=2"))
  blow(second, "2L", patience: 0s)
  blow(first, "1R", patience: 0s)
  blow(second, "2L", patience: 0s)
  first.visit("/")
  expect title(first) == "3. Sakurajima"
}

test "a damaged record costs only its own medals, until that volcano is won again" {
  set_time_limit(120s)
  tab = open_game()
  etna = `"Etna":{"fewest_gusts":2,"longest_finale":1}`
  sakurajima = `"Sakurajima":{"fewest_gusts":"two","longest_finale":3}`
  hekla = `"Hekla":{"fewest_gusts":2,"longest_finale":1}`
  tab.store(:local, "progress", `{"by_volcano":{` + "{etna},{sakurajima},{hekla}" + `}}`)
  if each(true, false) { tab.reload() }
  expect medals_listed(tab) == 6
  blow(tab, "1R", patience: 0s)
  tab.reload()
  expect medals_listed(tab) == 9
  tab.visit("/")
  expect title(tab) == "3. Sakurajima"
  blow(tab, "1R 1R", patience: 0s)
  expect medals_listed(tab) == 12
}

test "a win sets aside a save that couldn't be read in full" {
  (text, key) = each(
    ("[oops", "progress.unread"),
    (`{"by_volcano":{"Etna":{"fewest_gusts":"two"}}}`, "progress.replaced"),
  )
  tab = open_game()
  tab.store(:local, "progress", text)
  blow(tab, "1R", patience: 0s)
  expect tab.stored_keys(:local).filter(it => it.starts_with("progress.")) == [key]
  expect tab.stored(:local, key) == text and medals_listed(tab) == 3
}

test "a wild plume's win shows its medals, and saves only its date" {
  set_time_limit(120s)
  tab = open_game("/?wild=2")
  for _ in 0..3 {
    tab.click("Hint")
    tab.click(css(".hinted"))
  }

  wait(5s)
  expect tab.texts(css(".result h2")) == ["Cleared in 3 gusts, ending with 10 bolts"]
  expect tab.count(css(".result .earned")) == 3 and tab.is_visible("New wild plume")
  expect medals_listed(tab) == 0
  expect tab.stored(:local, "game/wild/2") is none and tab.stored(:local, "progress") is none
  expect tab.stored(:local, "changed/wild/2") is not none
}

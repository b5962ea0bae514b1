import test_tabs { open_tab, wait }
import ./steps { heights, open_page, shown_headline, start_race }

with test_tabs

test "a race survives a reload, even while the page is thinking" {
  tab = start_race(rival: "The Mail")
  tab.press("e")
  tab.reload()
  expect shown_headline(tab) == "The Mail’s move" and heights(tab)[0] == "Level ½ of 6"
  wait(1s)
  expect shown_headline(tab) == "Your move"
}

test "a move that was undone stays undone" {
  tab = start_race(rival: "A friend")
  for key in ["e", "q", "u"] { tab.press(key) }
  tab.reload()
  expect shown_headline(tab) == "Blue’s move"
}

test "a saved race that's damaged, or breaks the rules, is dropped" {
  tab = start_race(rival: "A friend")
  for key in ["e", "a", "d"] { tab.press(key) }
  text = tab.stored(:local, "race") else panic("nothing was saved")
  tab.store(:local, "race", each("[", text.replace("level", "climb")))
  tab.reload()
  expect tab.is_visible("Start the race") and not tab.is_visible("Back to your race")
}

test "a race goes on when it can't be saved" {
  tab = start_race(rival: "A friend")
  tab.set_storage_full(true)
  tab.press("e")
  expect shown_headline(tab) == "Blue’s move"
}

test "two tabs can race at once without moving each other's trains" {
  first = start_race(rival: "A friend")
  first.press("e")
  second = open_tab("/")
  second.press("q")
  first.press("a")
  expect heights(first)[1] == "Level 0 of 6" and heights(second)[1] == "Level ½ of 6"
}

test "a race survives a reload after another tab has started one" {
  first = start_race(rival: "A friend")
  first.press("e")
  second = open_page()
  for button in ["New race", "Raven Falls", "Start the race"] { second.click(button) }
  if each(false, true) { second.press("d") }
  first.reload()
  expect heights(first) == ["Level ½ of 6", "Level 0 of 6"]
}

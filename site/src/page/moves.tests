// Laying a piece, and what the page says of a move that's closed.
import test_tabs { css, wait }
import ./steps { heights, open_keys, play_round, shown_headline, shown_message, start_race }

with test_tabs

test "a climb gains half a level, and the page replies" {
  tab = start_race()
  expect heights(tab) == ["Level 0 of 6", "Level 0 of 6"]
  tab.click("Climb right")
  expect heights(tab) == ["Level ½ of 6", "Level 0 of 6"]
  expect shown_headline(tab) == "The Local’s move"
  wait(1s)
  expect shown_headline(tab) == "Your move"
  expect shown_message(tab) == "You’ve just climbed, so this piece has to be level."
}

test "a move that's closed says why, and doesn't use up the turn" {
  tab = start_race()
  tab.press("w")
  wait(1s)
  expect tab.texts(css(`.pad [aria-disabled="true"] kbd`)) == ["q", "w", "e", "s"]
  tab.press("e")
  expect shown_message(tab) == "Not allowed: a climb has to follow a level piece."
  tab.press("s")
  expect shown_message(tab) == "Dead end: the rock there is at level 3, and you’d be at ½."
  expect shown_headline(tab) == "Your move"
}

// Blue ends up running along the wall, where turning left is usually a dead end.
test "no move is closed as a dead end when the rival will have arrived first" {
  set_time_limit(120s)
  tab = start_race(rival: "A friend")
  for round in 0..20 { play_round(tab, round) }
  for key in "qdssess".chars { tab.press("{key}") }
  expect shown_headline(tab) == "Blue’s move" and open_keys(tab) == "qweasd"
  for key in "as".chars { tab.press("{key}") }
  expect shown_message(tab) == "Red reached the summit in 25 moves."
}

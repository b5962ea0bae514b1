// Laying a piece, and what the page says of a move that's closed.
import test_tabs { css, wait }
import ./steps {
  desktop, friends_after, heights, open_keys, play_round, shown_headline, shown_message,
  shown_prospects, start_race,
}

with test_tabs

test "a climb gains half a level, and the page replies" {
  tab = start_race()
  expect heights(tab) == ["Level 0 of 6", "Level 0 of 6"]
  tab.click("Climb right")
  expect heights(tab) == ["Level ½ of 6", "Level 0 of 6"]
  expect shown_headline(tab) == "The Local’s move"
  wait(1s)
  expect shown_headline(tab) == "Your move"
  expect shown_message(tab) == "You’ve just climbed, so this piece has to be level."
}

test "a move that's closed says why, and doesn't use up the turn" {
  tab = start_race()
  tab.press("w")
  wait(1s)
  expect tab.texts(css(`.pad [aria-disabled="true"] kbd`)) == ["q", "w", "e", "s"]
  tab.press("e")
  expect shown_message(tab) == "Not allowed: a climb has to follow a level piece."
  tab.press("s")
  expect shown_message(tab) == "Dead end: the rock there is at level 3, and you’d be at ½."
  expect shown_headline(tab) == "Your move"
}

// Blue ends up running along the wall, where turning left is usually a dead end.
test "no move is closed as a dead end when the rival will have arrived first" {
  set_time_limit(120s)
  tab = start_race(rival: "A friend")
  for round in 0..20 { play_round(tab, round) }
  for key in "qdssess".chars { tab.press("{key}") }
  expect shown_headline(tab) == "Blue’s move" and open_keys(tab) == "qweasd"
  for key in "as".chars { tab.press("{key}") }
  expect shown_message(tab) == "Red reached the summit in 25 moves."
}

test "a move off the board, or onto too tall a trestle, says so" {
  (keys, key, reason) = each(
    ("aa", "s", "Dead end: that leads off the board."),
    ("eqsaqqadqwsawqdswqasqqsd", "w", "Not allowed: a trestle can’t be more than 3 levels tall."),
  )
  tab = friends_after(keys, device: desktop)
  tab.press(key)
  expect shown_headline(tab) == "Red’s move" and shown_message(tab) == reason
}

test "one move from the station, a climb is refused and the level piece leads in" {
  set_time_limit(120s)
  tab = friends_after("edddwsdsedsdessswdadwsaswdsdesdswdsdwsasqdsdesss", device: desktop)
  expect shown_prospects(tab)[0] == "1 move to go"
  tab.press("w")
  expect shown_message(tab) == "Not allowed: you’re already as high as the station."
  tab.hover("Level straight")
  expect shown_message(tab) == "Level straight, into the station!"
}

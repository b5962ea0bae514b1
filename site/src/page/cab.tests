import test_tabs { css, wait }
import ../scene/space { point }
import ./steps {
  color_on, play_round, shown_headline, heights, shown_message, see_whole_gorge, start_race,
}

with test_tabs

test "undo goes back to your move, whether or not the page has replied" {
  tab = start_race(rival: "The Mail")
  expect tab.is_disabled("Undo")
  tab.press("e")
  wait(each(100ms, 2s))
  tab.click("Undo")
  wait(2s)
  expect shown_headline(tab) == "Your move" and heights(tab) == ["Level 0 of 6", "Level 0 of 6"]
  expect tab.is_disabled("Undo")
}

test "the undo key does nothing while a race is being chosen" {
  tab = start_race(rival: "A friend")
  tab.press("e")
  tab.click("New race")
  tab.press("u")
  tab.click("Back to your race")
  expect shown_headline(tab) == "Blue’s move"
  tab.press("u")
  expect shown_headline(tab) == "Red’s move"
}

test "a hint names the button that it marks, and lasts for one move" {
  tab = start_race(rival: "A friend")
  tab.click("Hint")
  hinted = tab.attribute(css(".hinted"), "aria-label") else ""
  tab.click("Hint")
  expect shown_message(tab).starts_with("Hint: {hinted},")
  tab.click(hinted)
  expect tab.count(css(".hinted")) == 0
}

test "the forecast puts a number on the cars, until it's turned off" {
  tab = start_race()
  roof = see_whole_gorge(tab).project(point(0.0, 1.0, 0.3))
  tab.click("Forecast")
  wait(1s)
  expect color_on(tab, roof) == "other"
  tab.press("f")
  wait(1s)
  expect color_on(tab, roof) == "red"
}

test "three climbs of twelve fill a quarter of the gauge" {
  tab = start_race(rival: "A friend")
  for round in 0..5 { play_round(tab, round) }
  expect tab.attribute(css(".red .gauge div"), "style") == "width: 25%;"
}

// Undo in one race. What it does to points is in points.tests.
import test_tabs { wait }
import ./steps { heights, shown_headline, start_race }

with test_tabs

test "undo goes back to your move, whether or not the page has replied" {
  tab = start_race(rival: "The Mail")
  expect tab.is_disabled("Undo")
  tab.press("e")
  wait(each(100ms, 2s))
  tab.click("Undo")
  wait(2s)
  expect shown_headline(tab) == "Your move" and heights(tab) == ["Level 0 of 6", "Level 0 of 6"]
  expect tab.is_disabled("Undo")
}

test "the undo key does nothing while a race is being chosen" {
  tab = start_race(rival: "A friend")
  tab.press("e")
  tab.click("New race")
  tab.press("u")
  tab.click("Back to your race")
  expect shown_headline(tab) == "Blue’s move"
  tab.press("u")
  expect shown_headline(tab) == "Red’s move"
}

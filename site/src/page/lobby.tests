import test_tabs { css, wait }
import ./steps { shown_headline, heights, open_page, start_race }

with test_tabs

test "the race is the one that was chosen" {
  tab = open_page()
  expect tab.texts(css("label small"))[..3]
    == ["6 levels, 8 cars", "8 levels, 9 cars", "9 levels, 10 cars"]
  tab.click("Raven Falls")
  tab.click("The Express")
  tab.click("Start the race")
  expect tab.texts(css(".standing strong")) == ["You", "The Express"]
  expect heights(tab) == ["Level 0 of 8", "Level 0 of 8"]
}

test "against a friend, the page makes no move, and nor does a double click" {
  tab = start_race(rival: "A friend")
  tab.double_click("Climb right")
  wait(5s)
  expect shown_headline(tab) == "Blue’s move"
  tab.click("Level left")
  expect shown_headline(tab) == "Red’s move" and heights(tab) == ["Level ½ of 6", "Level 0 of 6"]
}

test "a race is left as it was while another is being chosen" {
  tab = start_race(rival: each("A friend", "The Mail"))
  tab.press("e")
  tab.click("New race")
  tab.click("The Corkscrew")
  tab.press("q")
  wait(2s)
  tab.click("Back to your race")
  expect heights(tab) == ["Level ½ of 6", "Level 0 of 6"]
}

test "the demonstration never becomes the player's race" {
  tab = open_page()
  wait(30s)
  expect tab.is_visible("Start the race") and not tab.is_visible("Back to your race")
}

// On a phone, Start the race appears just where New race was.
test "a double click on New race doesn't throw the race away" {
  tab = start_race(rival: "A friend")
  tab.resize(360, 700)
  tab.press("e")
  expect not tab.overflows_horizontally(css(".panel"))
  tab.double_click("New race")
  expect tab.is_visible("Back to your race")
  expect not tab.overflows_horizontally(css(".panel"))
}

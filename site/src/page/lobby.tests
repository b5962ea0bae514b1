// Choosing a race, and giving up one that's under way.
import test_tabs { css, wait }
import ../play/races { two_legs_played }
import ../play/saving { SavedContest }
import ../rules/helpers { keyed }
import ./steps {
  choosing_another, desktop, friends_after, giving_up, heights, laptop, shown_headline, shown_leg,
  start_race,
}

with test_tabs

test "the race is the one that was chosen" {
  tab = laptop.open()
  expect tab.texts(css("label small"))[..3]
    == ["6 levels, 8 cars", "8 levels, 9 cars", "9 levels, 10 cars"]
  tab.click("Raven Falls")
  tab.click("The Express")
  tab.click("Start the race")
  expect tab.texts(css(".standing strong")) == ["You", "The Express"]
  expect heights(tab) == ["Level 0 of 8", "Level 0 of 8"]
}

test "a race is left as it was while another is being chosen" {
  tab = start_race(rival: each("A friend", "The Mail"))
  tab.press("e")
  tab.click("New race")
  tab.click("The Corkscrew")
  tab.press("q")
  wait(2s)
  tab.click("Back to your race")
  expect heights(tab) == ["Level ½ of 6", "Level 0 of 6"]
}

test "the demonstration never becomes the player's race" {
  tab = laptop.open()
  wait(30s)
  expect tab.is_visible("Start the race") and not tab.is_visible("Back to your race")
}

test "a race that's under way is replaced only when it's given up" {
  tab = choosing_another()
  tab.double_click("Start the race")
  expect tab.is_visible(giving_up) and tab.is_focused("Keep it")
  tab.press("escape")
  expect not tab.is_visible(giving_up) and tab.is_checked("Raven Falls")
  tab.click("Back to your race")
  expect heights(tab) == ["Level ½ of 6", "Level 0 of 6"]

  for button in ["New race", "Raven Falls", "Start the race", "Give it up"] { tab.click(button) }
  expect heights(tab) == ["Level 0 of 8", "Level 0 of 8"]
}

test "Keep it leaves the choices and the old race as they were, and the next start asks again" {
  tab = choosing_another(rival: "The Mail")
  for button in ["The Express", "Start the race"] { tab.click(button) }
  wait(2s)
  tab.click("Keep it")
  expect tab.is_checked("Raven Falls") and tab.is_checked("The Express")
  for button in ["Start the race", "Keep it", "Back to your race"] { tab.click(button) }
  expect shown_headline(tab) == "The Mail’s move" and heights(tab)[0] == "Level ½ of 6"
}

test "a reload while the question is being asked keeps the old race" {
  tab = choosing_another()
  tab.click("Start the race")
  tab.reload()
  expect not tab.is_visible(giving_up) and heights(tab) == ["Level ½ of 6", "Level 0 of 6"]
}

test "nothing is asked about a race that has no moves" {
  tab = friends_after(each("", "eu"))
  for button in ["New race", "Raven Falls", "Start the race"] { tab.click(button) }
  expect heights(tab) == ["Level 0 of 8", "Level 0 of 8"]
}

test "the question works by keyboard" {
  tab = choosing_another()
  tab.resize(360, 640)
  tab.press_in("Start the race", "enter")
  tab.press("enter")
  expect not tab.is_visible(giving_up) and tab.is_focused("Start the race")
  for key in ["enter", "tab", "enter", "e"] { tab.press(key) }
  expect heights(tab) == ["Level ½ of 8", "Level 0 of 8"]
}

test "a contest can be chosen by keyboard" {
  tab = laptop.open()
  tab.press_in("The Local", "tab")
  expect tab.is_focused("One race")
  (presses, leg) = each((1, "Leg 1 of 2"), (2, "Leg 1 of 6"))
  for _ in 0..presses { tab.press("right") }
  for key in ["tab", "enter"] { tab.press(key) }
  expect shown_leg(tab) == leg and shown_headline(tab) == "Your move"
}

test "after a saved cup, the lobby has its leg's gorge chosen, but not its rival or its contest" {
  tab = desktop.open(SavedContest { ..two_legs_played, driver: :express, moves: keyed("d") })
  tab.click("New race")
  expect tab.is_visible("Back to your race")
  expect ["Raven Falls", "The Local", "One race"].all(choice => tab.is_checked(choice))
}

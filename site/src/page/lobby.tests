import test_tabs { BrowserTab, TestColor, css, wait }
import ../play/races { to_a_stranding }
import ./steps {
  friends_after, heights, laptop, play_round, shown_headline, shown_leg, shown_prospects,
  start_race,
}

with test_tabs

const question = "Give up the race that's under way?"

test "the race is the one that was chosen" {
  tab = laptop.open()
  expect tab.texts(css("label small"))[..3]
    == ["6 levels, 8 cars", "8 levels, 9 cars", "9 levels, 10 cars"]
  tab.click("Raven Falls")
  tab.click("The Express")
  tab.click("Start the race")
  expect tab.texts(css(".standing strong")) == ["You", "The Express"]
  expect heights(tab) == ["Level 0 of 8", "Level 0 of 8"]
}

test "against a friend, the page makes no move, and nor does a double click" {
  tab = start_race(rival: "A friend")
  tab.double_click("Climb right")
  wait(5s)
  expect shown_headline(tab) == "Blue’s move"
  tab.click("Level left")
  expect shown_headline(tab) == "Red’s move" and heights(tab) == ["Level ½ of 6", "Level 0 of 6"]
}

test "a race is left as it was while another is being chosen" {
  tab = start_race(rival: each("A friend", "The Mail"))
  tab.press("e")
  tab.click("New race")
  tab.click("The Corkscrew")
  tab.press("q")
  wait(2s)
  tab.click("Back to your race")
  expect heights(tab) == ["Level ½ of 6", "Level 0 of 6"]
}

test "the demonstration never becomes the player's race" {
  tab = laptop.open()
  wait(30s)
  expect tab.is_visible("Start the race") and not tab.is_visible("Back to your race")
}

// On a phone, Start the race appears just where New race was.
test "a double click on New race doesn't throw the race away" {
  tab = start_race(rival: "A friend")
  tab.resize(360, 700)
  tab.press("e")
  expect not tab.overflows_horizontally(css(".panel"))
  tab.double_click("New race")
  expect tab.is_visible("Back to your race") and not tab.is_visible(question)
  expect not tab.overflows_horizontally(css(".panel"))
}

test "a finished race is kept through New race and a reload, until a move is undone" {
  tab = friends_after(to_a_stranding)
  for button in ["New race", "Raven Falls", "See the last race"] { tab.click(button) }
  expect shown_headline(tab) == "Blue wins" and heights(tab) == ["Level 0 of 6", "Level 0 of 6"]
  expect shown_prospects(tab) == ["Stranded", "Last train running"]

  tab.reload()
  expect tab.is_visible("Start the race") and not tab.is_visible("Back to your race")
  for button in ["See the last race", "Undo"] { tab.click(button) }
  expect shown_headline(tab) == "Blue’s move"
  tab.click("New race")
  expect tab.is_visible("Back to your race") and not tab.is_visible("See the last race")
}

// The panel's words, and a sample of the board.
fn appearance(tab: BrowserTab) -> (List<Text>, List<TestColor>) {
  wait(5s)
  pixels = List.filled_by(64, i => (F64(i % 8 * 70 + 100), F64(i / 8 * 70 + 100)))
  (tab.texts(css(".panel")), pixels.map(((x, y)) => tab.color_at(css("canvas"), x, y)))
}

test "the finish comes back as it was, even if it was left during its replay" {
  set_time_limit(120s)
  tab = start_race(rival: "A friend")
  tab.set_reduced_motion(true)
  for round in 0..25 { play_round(tab, round) }
  finish = appearance(tab)

  for button in ["Watch the race", "New race", "The Corkscrew"] { tab.click(button) }
  tab.click("See the last race")
  expect appearance(tab) == finish
  tab.reload()
  tab.click("See the last race")
  expect appearance(tab) == finish

  tab.click("Watch the race")
  expect appearance(tab).1 != finish.1
}

test "Start the race and Rematch replace a finished race at once" {
  tab = friends_after(to_a_stranding)
  tab.click("New race")
  (buttons, headline) = each(
    (["A friend", "Start the race"], "Red’s move"),
    (["See the last race", "Rematch, Blue first"], "Blue’s move"),
  )
  for button in buttons { tab.click(button) }
  expect shown_headline(tab) == headline
    and shown_prospects(tab) == ["25 moves to go", "25 moves to go"]
  tab.reload()
  expect tab.is_visible("Start the race") and not tab.is_visible("See the last race")
}

test "See the last race works by keyboard" {
  tab = friends_after(to_a_stranding)
  tab.resize(360, 640)
  tab.press_in("New race", "enter")
  tab.press_in("Sound", "tab")
  expect tab.is_focused("See the last race")
  tab.press(each("enter", "space"))
  expect shown_headline(tab) == "Blue wins" and tab.is_focused("Watch the race")
}

// Red has climbed once on Larch Gully, and Raven Falls has been chosen since.
fn choosing_another(rival: Str = "A friend") -> BrowserTab {
  tab = start_race(rival: rival)
  tab.press("e")
  for button in ["New race", "Raven Falls"] { tab.click(button) }
  tab
}

test "a race that's under way is replaced only when it's given up" {
  tab = choosing_another()
  tab.double_click("Start the race")
  expect tab.is_visible(question) and tab.is_focused("Keep it")
  tab.press("escape")
  expect not tab.is_visible(question) and tab.is_checked("Raven Falls")
  tab.click("Back to your race")
  expect heights(tab) == ["Level ½ of 6", "Level 0 of 6"]

  for button in ["New race", "Raven Falls", "Start the race", "Give it up"] { tab.click(button) }
  expect heights(tab) == ["Level 0 of 8", "Level 0 of 8"]
}

test "Keep it leaves the choices and the old race as they were, and the next start asks again" {
  tab = choosing_another(rival: "The Mail")
  for button in ["The Express", "Start the race"] { tab.click(button) }
  wait(2s)
  tab.click("Keep it")
  expect tab.is_checked("Raven Falls") and tab.is_checked("The Express")
  for button in ["Start the race", "Keep it", "Back to your race"] { tab.click(button) }
  expect shown_headline(tab) == "The Mail’s move" and heights(tab)[0] == "Level ½ of 6"
}

test "a reload while the question is being asked keeps the old race" {
  tab = choosing_another()
  tab.click("Start the race")
  tab.reload()
  expect not tab.is_visible(question) and heights(tab) == ["Level ½ of 6", "Level 0 of 6"]
}

test "nothing is asked about a race that has no moves" {
  tab = friends_after(each("", "eu"))
  for button in ["New race", "Raven Falls", "Start the race"] { tab.click(button) }
  expect heights(tab) == ["Level 0 of 8", "Level 0 of 8"]
}

test "the question works by keyboard" {
  tab = choosing_another()
  tab.resize(360, 640)
  tab.press_in("Start the race", "enter")
  tab.press("enter")
  expect not tab.is_visible(question) and tab.is_focused("Start the race")
  for key in ["enter", "tab", "enter", "e"] { tab.press(key) }
  expect heights(tab) == ["Level ½ of 8", "Level 0 of 8"]
}

// In a window this low, the question opens over Start the race.
test "a double click doesn't answer the question, even where it lands on a button" {
  tab = choosing_another()
  tab.resize(400, 120)
  tab.click("Start the race")
  answer = tab.bounding_box(each("Keep it", "Give it up"))
  tab.press("escape")
  wait(1s)
  button = tab.bounding_box("Start the race")
  x = answer.x + answer.width / 2.0 - button.x
  tab.point_at("Start the race", x, answer.y + answer.height / 2.0 - button.y)
  tab.double_click("Start the race")
  wait(1s)
  expect tab.is_visible(question) and tab.is_focused("Keep it")
}

test "a contest can be chosen by keyboard" {
  tab = laptop.open()
  tab.press_in("The Local", "tab")
  expect tab.is_focused("One race")
  (presses, leg) = each((1, "Leg 1 of 2"), (2, "Leg 1 of 6"))
  for _ in 0..presses { tab.press("right") }
  for key in ["tab", "enter"] { tab.press(key) }
  expect shown_leg(tab) == leg and shown_headline(tab) == "Your move"
}

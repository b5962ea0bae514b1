import test_tabs { BrowserTab, css, wait }
import ../opponent/driver { Driver }
import ../play/contest { Format }
import ../play/races { to_a_stranding }
import ../play/saving { SavedRace }
import ../rules/helpers { keyed }
import ../scene/space { point }
import ./steps {
  color_on, friends_after, heights, laptop, match_after, play_round, press_keys, saved,
  see_whole_gorge, shown_headline, shown_leg, shown_message, shown_points, shown_prospects,
  start_race,
}

with test_tabs

test "undo goes back to your move, whether or not the page has replied" {
  tab = start_race(rival: "The Mail")
  expect tab.is_disabled("Undo")
  tab.press("e")
  wait(each(100ms, 2s))
  tab.click("Undo")
  wait(2s)
  expect shown_headline(tab) == "Your move" and heights(tab) == ["Level 0 of 6", "Level 0 of 6"]
  expect tab.is_disabled("Undo")
}

test "the undo key does nothing while a race is being chosen" {
  tab = start_race(rival: "A friend")
  tab.press("e")
  tab.click("New race")
  tab.press("u")
  tab.click("Back to your race")
  expect shown_headline(tab) == "Blue’s move"
  tab.press("u")
  expect shown_headline(tab) == "Red’s move"
}

test "a hint names the button that it marks, and lasts for one move" {
  tab = start_race(rival: "A friend")
  tab.click("Hint")
  hinted = tab.attribute(css(".hinted"), "aria-label") else ""
  tab.click("Hint")
  expect shown_message(tab).starts_with("Hint: {hinted},")
  tab.click(hinted)
  expect tab.count(css(".hinted")) == 0
}

test "the forecast puts a number on the cars, until it's turned off" {
  tab = start_race()
  roof = see_whole_gorge(tab).project(point(0.0, 1.0, 0.3))
  tab.click("Forecast")
  wait(1s)
  expect color_on(tab, roof) == "other"
  tab.press("f")
  wait(1s)
  expect color_on(tab, roof) == "red"
}

test "three climbs of twelve fill a quarter of the gauge" {
  tab = start_race(rival: "A friend")
  for round in 0..5 { play_round(tab, round) }
  expect tab.attribute(css(".red .gauge div"), "style") == "width: 25%;"
}

const may_climb = "Lay a piece of track. This one may climb."
const dead_end = "A climb here would be a dead end, so this piece has to be level."
const no_room = "There’s no room to climb here, so this piece has to be level."
const just_climbed = "You’ve just climbed, so this piece has to be level."

// On The Corkscrew, these keys leave Red's engine about to run onto the pillar at level 3.
const to_the_pillar = "qeadwwadqessqedaeqssweds"

fn open_keys(tab: BrowserTab) -> Text {
  tab.texts(css(`.pad button:not([aria-disabled="true"]) kbd`)).join("")
}

fn risky_keys(tab: BrowserTab) -> Text { tab.texts(css(".pad .caution kbd")).join("") }

test "no climb is promised where each one is a dead end" {
  tab = friends_after(to_the_pillar, course: :corkscrew)
  expect shown_headline(tab) == "Red’s move" and open_keys(tab) == "asd"
  expect shown_message(tab) == dead_end
}

test "a climb is still called a dead end after a reload or Undo, and pressing it says why" {
  tab = friends_after("waddeaa")
  expect shown_headline(tab) == "Blue’s move" and open_keys(tab) == "a"
  expect shown_message(tab) == dead_end
  tab.reload()
  expect shown_message(tab) == dead_end
  tab.press("a")
  tab.click("Undo")
  expect shown_message(tab) == dead_end
  tab.press("e")
  expect shown_headline(tab) == "Blue’s move" and open_keys(tab) == "a"
  expect shown_message(tab) == "Dead end: the rock there is at level 3, and you’d be at ½."
}

test "a climb is called a dead end in a race against the page too" {
  tab = laptop.open(SavedRace { course: :corkscrew, driver: :local, moves: keyed(to_the_pillar) })
  expect shown_headline(tab) == "Your move" and open_keys(tab) == "asd"
  expect shown_message(tab) == dead_end
}

test "one open climb is enough to be told that you may climb" {
  tab = friends_after("qqda")
  expect shown_headline(tab) == "Red’s move" and open_keys(tab).starts_with("e")
  expect shown_message(tab) == may_climb
}

test "a climb with a caution counts as open" {
  tab = friends_after("wedaw")
  expect shown_headline(tab) == "Blue’s move"
  expect open_keys(tab) == "qa" and risky_keys(tab).starts_with("q")
  expect shown_message(tab) == may_climb
}

test "you may climb when every move would strand you" {
  tab = friends_after("wqddeaa")
  expect shown_headline(tab) == "Blue’s move"
  expect open_keys(tab) == "qweasd" and risky_keys(tab) == "qweasd"
  expect shown_message(tab) == may_climb
}

test "there's no room to climb where a train is in the way" {
  tab = friends_after("wadswds")
  expect shown_headline(tab) == "Blue’s move" and shown_message(tab) == no_room
}

test "a side that has just climbed is told so" {
  tab = friends_after("wq")
  expect shown_headline(tab) == "Red’s move" and shown_message(tab) == just_climbed
}

// Blue ends up running along the wall, where turning left is usually a dead end.
test "no move is closed as a dead end when the rival will have arrived first" {
  tab = start_race(rival: "A friend")
  for round in 0..20 { play_round(tab, round) }
  for key in "qdssess".chars { tab.press("{key}") }
  expect shown_headline(tab) == "Blue’s move" and open_keys(tab) == "qweasd"
  for key in "as".chars { tab.press("{key}") }
  expect shown_message(tab) == "Red reached the summit in 25 moves."
}

// Blue is lost whatever it does, so the Express rates a dead end as highly as the one open move.
test "a hint is never a move that's closed" {
  tab = friends_after("daeqsdaedsqeaddaaqeda")
  tab.press("h")
  expect open_keys(tab) == "e" and tab.texts(css(".hinted kbd")) == ["e"]
}

// Blue is at level 1½. The Mail climbs here, and the Express, which also weighs Red's lead,
// doesn't.
test "the driver that replies is the one that the race is against" {
  (driver, height) = each((Driver.mail, "Level 2 of 6"), (Driver.express, "Level 1½ of 6"))
  tab = laptop.open(SavedRace { driver, moves: keyed("dwaaeqdsessdeeaaq") })
  wait(1s)
  expect shown_headline(tab) == "Your move" and heights(tab)[1] == height
}

test "the loser is told how far short it was, and Undo brings back its moves to go" {
  tab = friends_after("adqessqwadqedseesaqqadewdaqessewadqessqeadqwddqqd")
  expect shown_message(tab) == "Red reached the summit in 25 moves."
  expect shown_prospects(tab) == ["At the station", "3 moves short"]
  tab.click("Undo")
  expect shown_prospects(tab) == ["1 move to go", "3 moves to go"]
}

// In the second, Blue is pointing at the station, and in the third, off the board.
test "the winner's train makes no difference to how far short the loser was" {
  (keys, winning_moves, loser) = each(
    ("adqessqeaaweadeedaeqadqwsswedaweadqessqeadqqsawes", 25, "3 moves short"),
    ("adqessqeaaweaseedseeaaqwsswesawwasqqsaqeadweaseqdasss", 27, "1 move short"),
    ("edddwsdsedsdessswdadwsaswdsdesdswdsdwsasqesdeesss", 25, "No route in sight"),
  )
  tab = friends_after(keys)
  expect shown_message(tab) == "Red reached the summit in {winning_moves} moves."
  expect shown_prospects(tab) == ["At the station", loser]
}

test "a side that wins by stranding has no moves to go" {
  tab = friends_after(to_a_stranding)
  expect shown_headline(tab) == "Blue wins"
  expect shown_prospects(tab) == ["Stranded", "Last train running"]
}

test "a bridge adds 2 points to its side's card, and Undo takes them back" {
  tab = match_after("easdwd")
  expect shown_leg(tab) == "Leg 1 of 2" and shown_points(tab) == ["0 points", "0 points"]
  tab.press("d")
  expect shown_points(tab) == ["2 points", "0 points"]
  tab.click("Undo")
  expect shown_points(tab) == ["0 points", "0 points"]
}

test "one race is chosen at first, and has no legs or points" {
  expect laptop.open().is_checked("One race")
  tab = friends_after(each("easdwdd", to_a_stranding))
  expect not tab.screen().contains("points") and not tab.screen().contains("Leg ")
}

test "the cards count only bridges over the rival, and no more than 10 for a finish" {
  (keys, red, blue_card) = each(
    ("qeadqed", "0 points", "moves to go"),
    ("wadsessa", "0 points", "moves to go"),
    ("weddwesaeessqas", "2 points", "moves to go"),
    ("qdaewsawqdseaseedaeqasqqsdqsdswadaesssqaaawssdwsd", "10 points", "13 moves short"),
    ("edddwsdsedsdessswdadwsaswdsdesdswdsdwsasqesdeesss", "10 points", "No route in sight"),
  )
  tab = match_after(keys)
  expect shown_points(tab) == [red, "0 points"] and shown_prospects(tab)[1].ends_with(blue_card)
}

fn bonus_keys(tab: BrowserTab) -> Text { tab.texts(css(".pad .bonus + kbd")).join("") }

test "each open move that would be a bridge shows +2, but only in a match" {
  tab = match_after("easdw")
  expect bonus_keys(tab) == ""
  tab.press("d")
  expect bonus_keys(tab) == "asd" and tab.texts(css(".pad .bonus")) == ["+2", "+2", "+2"]
  expect tab.attribute("Level left", "aria-description") == "A bridge, for 2 points"

  for button in ["New race", "One race", "Start the race", "Give it up"] { tab.click(button) }
  press_keys(tab, "easdwd")
  expect open_keys(tab) == "asd" and bonus_keys(tab) == ""
}

test "a move over your own tail, or under your rival, shows no +2" {
  expect bonus_keys(match_after(each("qeadqe", "wadsess"))) == ""
}

// Blue's best climb here is to the right in one race, but straight on in a match.
test "in a match, the hint and the Express play for points" {
  (format, key) = each((Format.one_race, "e"), (Format.two_legs, "w"))
  tab = friends_after("qdaewsaweda", format: format)
  tab.press("h")
  expect tab.texts(css(".hinted kbd")) == [key]

  against_the_express = laptop.open(SavedRace { ..saved(tab), driver: :express })
  wait(1s)
  expect saved(against_the_express).moves[11..] == keyed(key)
}

// The sentence that says whether the next piece may climb.
import test_tabs { BrowserTab, css }
import ../play/saving { SavedContest }
import ../rules/helpers { keyed }
import ./steps { friends_after, laptop, open_keys, shown_headline, shown_message }

with test_tabs

const may_climb = "Lay a piece of track. This one may climb."
const dead_end = "A climb here would be a dead end, so this piece has to be level."
const no_room = "There’s no room to climb here, so this piece has to be level."
const just_climbed = "You’ve just climbed, so this piece has to be level."

// On The Corkscrew, these keys leave Red's engine about to run onto the pillar at level 3.
const to_the_pillar = "qeadwwadqessqedaeqssweds"

fn risky_keys(tab: BrowserTab) -> Text { tab.texts(css(".pad .caution kbd")).join("") }

test "no climb is promised where each one is a dead end" {
  tab = friends_after(to_the_pillar, course: :corkscrew)
  expect shown_headline(tab) == "Red’s move" and open_keys(tab) == "asd"
  expect shown_message(tab) == dead_end
}

test "a climb is still called a dead end after a reload or Undo, and pressing it says why" {
  tab = friends_after("waddeaa")
  expect shown_headline(tab) == "Blue’s move" and open_keys(tab) == "a"
  expect shown_message(tab) == dead_end
  tab.reload()
  expect shown_message(tab) == dead_end
  tab.press("a")
  tab.click("Undo")
  expect shown_message(tab) == dead_end
  tab.press("e")
  expect shown_headline(tab) == "Blue’s move" and open_keys(tab) == "a"
  expect shown_message(tab) == "Dead end: the rock there is at level 3, and you’d be at ½."
}

test "a climb is called a dead end in a race against the page too" {
  tab = laptop.open(SavedContest {
    course: :corkscrew,
    driver: :local,
    moves: keyed(to_the_pillar),
  })

  expect shown_headline(tab) == "Your move" and open_keys(tab) == "asd"
  expect shown_message(tab) == dead_end
}

test "one open climb is enough to be told that you may climb" {
  tab = friends_after("qqda")
  expect shown_headline(tab) == "Red’s move" and open_keys(tab).starts_with("e")
  expect shown_message(tab) == may_climb
}

test "a climb with a caution counts as open" {
  tab = friends_after("wedaw")
  expect shown_headline(tab) == "Blue’s move"
  expect open_keys(tab) == "qa" and risky_keys(tab).starts_with("q")
  expect shown_message(tab) == may_climb
}

test "you may climb when every move would strand you" {
  tab = friends_after("wqddeaa")
  expect shown_headline(tab) == "Blue’s move"
  expect open_keys(tab) == "qweasd" and risky_keys(tab) == "qweasd"
  expect shown_message(tab) == may_climb
}

test "there's no room to climb where a train is in the way" {
  tab = friends_after("wadswds")
  expect shown_headline(tab) == "Blue’s move" and shown_message(tab) == no_room
}

test "a side that has just climbed is told so" {
  tab = friends_after("wq")
  expect shown_headline(tab) == "Red’s move" and shown_message(tab) == just_climbed
}

import random
import test_tabs { BrowserTab, css, wait }
import ../play/races { cup_leg, nearly_stranded, to_a_stranding }
import ../play/saving { SavedRace }
import ../rules/helpers { keyed }
import ./steps {
  friends_after, heights, laptop, match_after, shown_headline, shown_leg, shown_points,
  shown_prospects, start_race,
}

with test_tabs

test "a race survives a reload, even while the page is thinking" {
  tab = start_race(rival: "The Mail")
  tab.press("e")
  tab.reload()
  expect shown_headline(tab) == "The Mail’s move" and heights(tab)[0] == "Level ½ of 6"
  wait(1s)
  expect shown_headline(tab) == "Your move"
}

test "a move that was undone stays undone" {
  tab = start_race(rival: "A friend")
  for key in ["e", "q", "u"] { tab.press(key) }
  tab.reload()
  expect shown_headline(tab) == "Blue’s move"
}

test "a saved race that's damaged, or breaks the rules, is dropped" {
  tab = start_race(rival: "A friend")
  for key in ["e", "a", "d"] { tab.press(key) }
  text = tab.stored(:local, "race") else panic("nothing was saved")
  damaged = each("[", text.replace("level", "climb"))
  tab.store(:local, "race", damaged)
  tab.store(:session, "race", each(some(damaged), none))
  tab.reload()
  expect tab.is_visible("Start the race") and not tab.is_visible("Back to your race")
}

test "a race goes on when it can't be saved" {
  tab = start_race(rival: "A friend")
  tab.set_storage_full(true)
  tab.press("e")
  expect shown_headline(tab) == "Blue’s move"
}

test "two tabs can race at once without moving each other's trains" {
  first = start_race(rival: "A friend")
  first.press("e")
  second = laptop.open()
  second.press("q")
  first.press("a")
  expect heights(first)[1] == "Level 0 of 6" and heights(second)[1] == "Level ½ of 6"
}

test "a race survives a reload after another tab has started one" {
  first = start_race(rival: "A friend")
  first.press("e")
  second = laptop.open()
  for button in ["New race", "Raven Falls", "Start the race", "Give it up"] { second.click(button) }
  if each(false, true) { second.press("d") }
  first.reload()
  expect heights(first) == ["Level ½ of 6", "Level 0 of 6"]
}

test "a finished race outlasts a race that's started in another tab" {
  first = friends_after(to_a_stranding)
  second = laptop.open()
  expect second.is_visible("See the last race")
  second.click("Start the race")
  expect shown_headline(second) == "Your move"
  first.reload()
  first.click("See the last race")
  expect shown_headline(first) == "Blue wins"
}

test "a finished race that a new tab has taken up is its own, whatever the first tab does" {
  first = friends_after(to_a_stranding)
  second = laptop.open()
  first.click(each("Undo", "Rematch, Blue first"))
  second.reload()
  second.click("See the last race")
  expect shown_headline(second) == "Blue wins"
}

test "a finished race against the page comes back with its driver, and can be undone" {
  tab = laptop.open(SavedRace { driver: :mail, moves: keyed(to_a_stranding) })
  tab.click("See the last race")
  wait(2s)
  expect shown_headline(tab) == "The Mail wins"
  tab.click("Undo")
  expect shown_headline(tab) == "Your move"
}

type Deed = move | undo | start | reopen

// This is empty in the lobby.
fn shown_race(tab: BrowserTab) -> List<Text> { tab.texts(css(".standing, .report h2")) }

fn is_under_way(tab: BrowserTab) -> Bool { tab.is_visible("Undo") and tab.is_enabled("Undo") }

// Loading a page is slow, so this draws a few long runs in place of hundreds of short ones.
test "each tab keeps its own race, and a new tab gets the one that was last played" {
  set_time_limit(120s)
  var rng = random.new(each(0..4))
  first = start_race(rival: "A friend")
  first.press("e")
  var tabs = [first, laptop.open()], last_played = shown_race(first)
  for _ in 0..10 {
    deed = Deed.all[rng.below(Deed.all.size)]
    edit tab = tabs[rng.below(tabs.size)]
    before = shown_race(tab)
    match deed {
      :move => tab.press("d")
      :undo => tab.press("u")
      :start => {
        if tab.is_visible("New race") { tab.click("New race") }
        has_a_race = tab.is_visible("Back to your race")
        for button in ["Raven Falls", "A friend", "Start the race"] { tab.click(button) }
        if has_a_race { tab.click("Give it up") }
        tab.press("q")
      }
      :reopen => {
        tab.close()
        tab = laptop.open()
        expect shown_race(tab) == last_played
      }
    }

    if deed == :start or shown_race(tab) != before {
      last_played = if is_under_way(tab) { shown_race(tab) } else { [] }
    }

    for racing in tabs.filter(is_under_way) {
      race_before = shown_race(racing)
      racing.reload()
      expect shown_race(racing) == race_before
    }
  }
}

// Clicks one of the buttons that the tab is offering, and gives up its race if it's asked to.
fn click_any(tab: BrowserTab, buttons: [Str], edit rng: random.Rng) {
  shown = buttons.filter(button => tab.is_visible(button) and tab.is_enabled(button))
  tab.click(shown[rng.below(shown.size)])
  if tab.is_visible("Give it up") { tab.click("Give it up") }
}

const harmless = ["Watch the race", "Forecast", "New race", "Raven Falls", "See the last race"]
const replacing = ["Undo", "Rematch, Blue first", "New race", "See the last race", "Start the race"]

test "a finished race comes back as it ended, whatever else is done in its tab or another" {
  set_time_limit(120s)
  var rng = random.new(each(0..4))
  tabs = [friends_after(to_a_stranding), laptop.open()]
  finish = shown_race(tabs[0])
  keeper = rng.below(2)
  (tab, other) = (tabs[keeper], tabs[1 - keeper])
  for _ in 0..4 {
    for _ in 0..3 {
      click_any(other, replacing, edit rng)
      other.press("d")
      click_any(tab, harmless, edit rng)
      tab.press(if tab.is_visible("Undo") { "d" } else { "u" })
    }

    if rng.below(2) == 0 { tab.reload() }
    if shown_race(tab).is_empty() { tab.click("See the last race") }
    expect shown_race(tab) == finish
  }
}

test "a match is under way between its legs, and before the next leg's first move" {
  question = "Give up the race that's under way?"
  tab = match_after(to_a_stranding)
  finish = shown_race(tab)
  expect shown_prospects(tab)[0] == "Stranded" and shown_points(tab) == ["0 points", "10 points"]
  tab.reload()
  expect shown_race(tab) == finish and tab.texts(css(".finish .primary")) == ["Next leg"]

  for button in ["New race", "Start the race"] { tab.click(button) }
  expect tab.is_visible(question)
  for button in ["Keep it", "Back to your race", "Next leg"] { tab.click(button) }
  expect tab.is_disabled("Undo")

  tab.reload()
  for shown in [tab, laptop.open()] {
    expect shown_leg(shown) == "Leg 2 of 2" and shown_headline(shown) == "Blue’s move"
    expect shown_points(shown) == ["0 points", "10 points"]
    for button in ["New race", "Start the race"] { shown.click(button) }
    expect shown.is_visible(question)
  }
}

test "a match that a new tab takes up before a leg's first move is its own" {
  first = match_after(to_a_stranding)
  first.click("Next leg")
  second = laptop.open()
  for button in ["New race", "Start the race", "Give it up"] { first.click(button) }
  second.reload()
  expect shown_leg(second) == "Leg 2 of 2" and shown_points(second) == ["0 points", "10 points"]
}

test "the page makes the first move of a leg that it starts, and that can't be undone" {
  tab = laptop.open(SavedRace { driver: :express, format: :two_legs, moves: keyed(to_a_stranding) })
  wait(2s)
  tab.click("Next leg")
  expect shown_headline(tab) == "The Express’s move"
  wait(1s)
  expect shown_headline(tab) == "Your move" and tab.is_disabled("Undo")
}

// This is the text that was saved for the keys easdwdd, before there were matches.
const saved_before_matches = """
  \{"course":"larch","first":"red","moves":[\{"turn":"right","grade":"climb"},
  \{"turn":"left","grade":"level"},\{"turn":"straight","grade":"level"},
  \{"turn":"right","grade":"level"},\{"turn":"straight","grade":"climb"},
  \{"turn":"right","grade":"level"},\{"turn":"right","grade":"level"}]}
  """

test "a race that was saved before there were matches opens as one race" {
  tab = laptop.open_text(saved_before_matches)
  expect shown_headline(tab) == "Blue’s move" and heights(tab) == ["Level 1 of 6", "Level 0 of 6"]
  expect shown_leg(tab) == "" and shown_points(tab).is_empty()
}

test "a saved match that couldn't have been played is dropped" {
  tab = laptop.open(SavedRace { format: :cup, earlier_legs: [keyed(nearly_stranded)] })
  expect tab.is_visible("Start the race") and not tab.is_visible("Back to your race")
}

// Writes moves as they're saved, without the page's own encoder.
fn level_moves(keys: Str) -> Text {
  moves = keyed(keys).map(move => `{"turn":"` + move.turn.name + `","grade":"level"}`)
  "[{moves.join(",")}]"
}

test "a cup that was saved before there was After you opens where it was" {
  text = `{"course":"larch","first":"red","moves":`
    + level_moves("d")
    + `,"format":"cup","earlier_legs":[`
    + level_moves(cup_leg(:larch, :red))
    + ","
    + level_moves(cup_leg(:larch, :blue))
    + `]}`
  tab = laptop.open_text(text)
  expect shown_leg(tab) == "Leg 3 of 6" and shown_headline(tab) == "Blue’s move"
  expect shown_points(tab) == ["20 points", "0 points"]
}

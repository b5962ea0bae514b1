// Each tab has its own race, and a new tab takes up the one that was last played.
import random
import test_tabs { BrowserTab }
import ../play/races { to_a_stranding }
import ./steps {
  desktop, friends_after, heights, laptop, match_after, shown_headline, shown_leg, shown_points,
  shown_race, start_race,
}

with test_tabs

test "two tabs can race at once without moving each other's trains" {
  first = start_race(rival: "A friend")
  first.press("e")
  second = laptop.open()
  second.press("q")
  first.press("a")
  expect heights(first)[1] == "Level 0 of 6" and heights(second)[1] == "Level ½ of 6"
}

test "a race survives a reload after another tab has started one" {
  set_time_limit(120s)
  first = start_race(rival: "A friend")
  first.press("e")
  second = laptop.open()
  for button in ["New race", "Raven Falls", "Start the race", "Give it up"] { second.click(button) }
  if each(false, true) { second.press("d") }
  first.reload()
  expect heights(first) == ["Level ½ of 6", "Level 0 of 6"]
}

test "a finished race outlasts a race that's started in another tab" {
  set_time_limit(120s)
  first = friends_after(to_a_stranding)
  second = laptop.open()
  expect second.is_visible("See the last race")
  second.click("Start the race")
  expect shown_headline(second) == "Your move"
  first.reload()
  first.click("See the last race")
  expect shown_headline(first) == "Blue wins"
}

test "a finished race that a new tab has taken up is its own, whatever the first tab does" {
  set_time_limit(120s)
  first = friends_after(to_a_stranding)
  second = laptop.open()
  first.click(each("Undo", "Rematch, Blue first"))
  second.reload()
  second.click("See the last race")
  expect shown_headline(second) == "Blue wins"
}

test "a match that a new tab takes up before a leg's first move is its own" {
  set_time_limit(120s)
  first = match_after(to_a_stranding)
  first.click("Next leg")
  second = laptop.open()
  for button in ["New race", "Start the race", "Give it up"] { first.click(button) }
  second.reload()
  expect shown_leg(second) == "Leg 2 of 2" and shown_points(second) == ["0 points", "10 points"]
}

test "a closed tab's race is lost once the move is handed over in another" {
  set_time_limit(120s)
  first = friends_after("", device: desktop)
  friends_after("e", device: desktop).close()
  third = desktop.open()
  expect shown_headline(third) == "Blue’s move"
  third.close()

  first.press("y")
  fourth = desktop.open()
  expect fourth.is_visible("Start the race") and not fourth.is_visible("Back to your race")
}

type Deed = move | undo | start | reopen

fn is_under_way(tab: BrowserTab) -> Bool { tab.is_visible("Undo") and tab.is_enabled("Undo") }

// Loading a page is slow, so this draws a few long runs in place of hundreds of short ones.
test "each tab keeps its own race, and a new tab gets the one that was last played" {
  set_time_limit(480s)
  var rng = random.new(each(0..4))
  first = start_race(rival: "A friend")
  first.press("e")
  var tabs = [first, laptop.open()], last_played = shown_race(first)
  for _ in 0..10 {
    deed = Deed.all[rng.below(Deed.all.size)]
    edit tab = tabs[rng.below(tabs.size)]
    before = shown_race(tab)
    match deed {
      :move => tab.press("d")
      :undo => tab.press("u")
      :start => {
        if tab.is_visible("New race") { tab.click("New race") }
        has_a_race = tab.is_visible("Back to your race")
        for button in ["Raven Falls", "A friend", "Start the race"] { tab.click(button) }
        if has_a_race { tab.click("Give it up") }
        tab.press("q")
      }
      :reopen => {
        tab.close()
        tab = laptop.open()
        expect shown_race(tab) == last_played
      }
    }

    if deed == :start or shown_race(tab) != before {
      last_played = if is_under_way(tab) { shown_race(tab) } else { [] }
    }

    for racing in tabs.filter(is_under_way) {
      race_before = shown_race(racing)
      racing.reload()
      expect shown_race(racing) == race_before
    }
  }
}

// Clicks one of the buttons that the tab is offering, and gives up its race if it's asked to.
fn click_any(tab: BrowserTab, buttons: [Str], edit rng: random.Rng) {
  shown = buttons.filter(button => tab.is_visible(button) and tab.is_enabled(button))
  tab.click(shown[rng.below(shown.size)])
  if tab.is_visible("Give it up") { tab.click("Give it up") }
}

const harmless = ["Watch the race", "Forecast", "New race", "Raven Falls", "See the last race"]
const replacing = ["Undo", "Rematch, Blue first", "New race", "See the last race", "Start the race"]

test "a finished race comes back as it ended, whatever else is done in its tab or another" {
  set_time_limit(120s)
  var rng = random.new(each(0..4))
  tabs = [friends_after(to_a_stranding), laptop.open()]
  finish = shown_race(tabs[0])
  keeper = rng.below(2)
  (tab, other) = (tabs[keeper], tabs[1 - keeper])
  for _ in 0..4 {
    for _ in 0..3 {
      click_any(other, replacing, edit rng)
      other.press("d")
      click_any(tab, harmless, edit rng)
      tab.press(if tab.is_visible("Undo") { "d" } else { "u" })
    }

    if rng.below(2) == 0 { tab.reload() }
    if shown_race(tab).is_empty() { tab.click("See the last race") }
    expect shown_race(tab) == finish
  }
}

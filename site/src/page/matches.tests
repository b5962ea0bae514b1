// A match's legs and its scoreboard. What earns points is in points.tests.
import test_tabs { BrowserTab, css, wait }
import ../play/races { blue_to_a_stranding, cup_legs, to_a_stranding }
import ../play/saving { SavedContest }
import ../rules/helpers { keyed }
import ./steps {
  friends_after, giving_up, heights, is_in_sight, laptop, match_after, narrow_window, press_keys,
  shown_headline, shown_leg, shown_points, shown_prospects, shown_race, shown_verdict, start_race,
}

with test_tabs

test "a match is under way between its legs, and before the next leg's first move" {
  set_time_limit(120s)
  tab = match_after(to_a_stranding)
  finish = shown_race(tab)
  expect shown_prospects(tab)[0] == "Stranded" and shown_points(tab) == ["0 points", "10 points"]
  tab.reload()
  expect shown_race(tab) == finish and tab.texts(css(".finish .primary")) == ["Next leg"]

  for button in ["New race", "Start the race"] { tab.click(button) }
  expect tab.is_visible(giving_up)
  for button in ["Keep it", "Back to your race", "Next leg"] { tab.click(button) }
  expect tab.is_disabled("Undo")

  tab.reload()
  for shown in [tab, laptop.open()] {
    expect shown_leg(shown) == "Leg 2 of 2" and shown_headline(shown) == "Blue’s move"
    expect shown_points(shown) == ["0 points", "10 points"]
    for button in ["New race", "Start the race"] { shown.click(button) }
    expect shown.is_visible(giving_up)
  }
}

test "the page makes the first move of a leg that it starts, and that can't be undone" {
  tab = laptop.open(SavedContest {
    driver: :express,
    format: :two_legs,
    moves: keyed(to_a_stranding),
  })

  wait(2s)
  tab.click("Next leg")
  expect shown_headline(tab) == "The Express’s move"
  wait(1s)
  expect shown_headline(tab) == "Your move" and tab.is_disabled("Undo")
}

// A leg's row has its gorge, Red's bridges and finish, and then Blue's.
fn rows(tab: BrowserTab) -> List<Text> {
  cells = tab.texts(css(".scoreboard td"))
  List.filled_by(cells.size.ceil_div(5), i => cells[5 * i..min(5 * i + 5, cells.size)].join(" "))
}

test "the scoreboard has each side's bridges and finishes, whatever is undone or replayed" {
  set_time_limit(120s)
  tab = match_after("adqessqeaaweadeedaeqadqwsswedaweadqessqeadqqsawes")
  expect shown_headline(tab) == "Red wins the leg" and shown_prospects(tab)[1] == "3 moves short"
  expect tab.texts(css(".scoreboard th"))
    == ["Gorge", "Red bridges", "Red finish", "Blue bridges", "Blue finish"]
  expect rows(tab) == ["Larch Gully 0 3 4 0", "Total 3 4"] and shown_verdict(tab) == ""

  tab.click("Undo")
  expect shown_points(tab) == ["0 points", "4 points"] and rows(tab).is_empty()
  tab.press("s")
  expect shown_points(tab) == ["3 points", "4 points"]
  tab.click("Watch the race")
  wait(2s)
  expect shown_points(tab) == ["3 points", "4 points"]
  expect rows(tab) == ["Larch Gully 0 3 4 0", "Total 3 4"]

  tab.click("Next leg")
  expect shown_headline(tab) == "Blue’s move" and rows(tab).is_empty()
  press_keys(tab, "daeqssewdaeqasqqsdeedaqwadeqssqwdaeqsseqdaewaaeea")
  expect shown_headline(tab) == "Blue wins the leg"
    and shown_verdict(tab) == "Match to Blue, 7 to 3"
  expect rows(tab) == ["Larch Gully 0 3 4 0", "Larch Gully 0 0 0 3", "Total 3 7"]
}

test "a drawn match is kept with its scoreboard, and its rematch swaps who starts each leg" {
  set_time_limit(120s)
  tab = match_after(to_a_stranding)
  tab.click("Next leg")
  press_keys(tab, blue_to_a_stranding)
  expect shown_headline(tab) == "Red wins the leg" and shown_verdict(tab) == "Match drawn, 10 all"

  tab.reload()
  tab.click("See the last race")
  expect rows(tab) == ["Larch Gully 0 0 0 10", "Larch Gully 0 10 0 0", "Total 10 10"]
  expect not tab.is_visible("Next leg")

  tab.click("Rematch, Blue first")
  expect shown_leg(tab) == "Leg 1 of 2" and shown_headline(tab) == "Blue’s move"
  expect shown_points(tab) == ["0 points", "0 points"]
  press_keys(tab, blue_to_a_stranding)
  tab.click("Next leg")
  expect shown_headline(tab) == "Red’s move"
}

test "one race has no scoreboard" {
  tab = friends_after(to_a_stranding)
  expect rows(tab).is_empty() and shown_verdict(tab) == "" and not tab.is_visible("Next leg")
}

test "the cup plays all six legs by keyboard, and its scoreboard fits a phone" {
  set_time_limit(120s)
  tab = start_race(rival: "A friend", course: :raven, format: :cup, device: narrow_window)
  for i, keys in cup_legs {
    expect shown_leg(tab) == "Leg {i + 1} of 6"
      and heights(tab)[0] == "Level 0 of {[6, 8, 9][i / 2]}"
    press_keys(tab, keys)
    expect tab.is_focused("Watch the race")
    if i < 5 {
      for key in ["tab", "enter"] { tab.press(key) }
    }
  }

  expect shown_verdict(tab) == "Match to Red, 50 to 10"
  expect rows(tab) == [
    "Larch Gully 0 10 0 0",
    "Larch Gully 0 10 0 0",
    "Raven Falls 0 10 0 0",
    "Raven Falls 0 0 0 10",
    "The Corkscrew 0 10 0 0",
    "The Corkscrew 0 10 0 0",
    "Total 50 10",
  ]
  parts = [css(".standings"), css(".scoreboard table"), css(".finish"), css(".tools")]
  expect parts.all(part => is_in_sight(tab, narrow_window, part))
}

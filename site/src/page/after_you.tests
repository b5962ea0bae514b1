// After you, from its button and its key through to the next leg and the rematch.
import random
import test_tabs { BrowserTab, css, wait }
import ../play/races { blue_to_a_stranding, cup_leg, to_a_stranding }
import ../rules/game { Side }
import ./steps {
  friends_after, laptop, match_after, press_keys, saved, shown_headline, shown_leg, shown_message,
  shown_points, shown_prospects, start_race, wait_for_the_run_to_end,
}

with test_tabs

fn finish_button(tab: BrowserTab) -> Text { tab.texts(css(".finish .primary")).join("") }

test "the first move can be handed to and fro, which doesn't put a race under way" {
  tab = friends_after("")
  wait_for_the_run_to_end()
  tab.click("After you")
  expect shown_headline(tab) == "Blue’s move" and tab.is_disabled("Undo")
  expect shown_prospects(tab) == ["25 moves to go", "25 moves to go"]
  tab.press("y")
  expect shown_headline(tab) == "Red’s move"
  tab.press("y")
  tab.click("New race")
  expect not tab.is_visible("Back to your race")
  tab.click("Start the race")
  expect shown_headline(tab) == "Red’s move"
}

test "After you goes with the first piece, and comes back when that's undone" {
  tab = friends_after("ys")
  expect shown_headline(tab) == "Red’s move" and not tab.is_visible("After you")
  before = (tab.screen(), saved(tab))
  tab.press("y")
  expect (tab.screen(), saved(tab)) == before
  tab.reload()
  expect shown_headline(tab) == "Red’s move"
  tab.click("Undo")
  expect shown_headline(tab) == "Blue’s move" and tab.is_disabled("Undo")
  expect tab.is_visible("After you")
}

test "the rematch goes to the side that didn't start, even after a replay or a reload" {
  tab = friends_after("y" + blue_to_a_stranding)
  for step in 0..3 {
    if step == 1 {
      tab.click("Watch the race")
      wait(2s)
    } else if step == 2 {
      tab.reload()
      tab.click("See the last race")
    }

    expect shown_prospects(tab)[1] == "Stranded" and shown_headline(tab) == "Red wins"
    expect finish_button(tab) == "Rematch, Red first"
  }

  tab.click("Rematch, Red first")
  expect shown_headline(tab) == "Red’s move" and tab.is_visible("After you")
}

test "the page lays the first piece that it's handed, and Undo leaves that there" {
  tab = start_race(rival: "The Express")
  wait_for_the_run_to_end()
  tab.click("After you")
  tab.press("y")
  expect shown_headline(tab) == "The Express’s move" and not tab.is_visible("After you")
  wait(2s)
  opening = saved(tab)
  expect opening.first == :blue and opening.moves.size == 1
  expect shown_headline(tab) == "Your move" and not tab.is_visible("After you")
  expect tab.is_disabled("Undo")

  tab.press("d")
  wait(2s)
  expect saved(tab).moves.size == 3
  tab.click("Undo")
  expect saved(tab) == opening and shown_headline(tab) == "Your move"
}

test "when a match's first leg is handed over, Red starts the second and the rematch" {
  set_time_limit(120s)
  tab = match_after("ydaeqssewdaeqasqqsdeedaqwadeqssqwdaeqsseqdaewaaeea")
  expect shown_headline(tab) == "Blue wins the leg"
  expect shown_message(tab) == "Blue reached the summit in 25 moves."
  expect shown_points(tab) == ["0 points", "3 points"]
  tab.click("Next leg")
  expect shown_headline(tab) == "Red’s move"
  press_keys(tab, to_a_stranding)
  expect tab.is_visible("Match to Blue, 13 to 0") and finish_button(tab) == "Rematch, Red first"
}

test "a cup's later leg can be handed over, and the legs after it follow from that" {
  set_time_limit(120s)
  tab = friends_after(cup_leg(:larch, :red), format: :cup)
  tab.click("Next leg")
  press_keys(tab, cup_leg(:larch, :blue))
  tab.click("Next leg")
  expect shown_leg(tab) == "Leg 3 of 6" and shown_headline(tab) == "Red’s move"
  tab.press("y")
  tab.reload()
  for shown in [tab, laptop.open()] {
    expect shown_leg(shown) == "Leg 3 of 6" and shown_headline(shown) == "Blue’s move"
    expect shown_points(shown) == ["20 points", "0 points"]
  }

  press_keys(tab, cup_leg(:raven, :blue))
  expect shown_headline(tab) == "Blue wins the leg"
  tab.click("Next leg")
  expect shown_headline(tab) == "Red’s move"
  press_keys(tab, cup_leg(:raven, :red))
  tab.click("Next leg")
  expect shown_leg(tab) == "Leg 5 of 6" and shown_headline(tab) == "Blue’s move"
  expect shown_points(tab) == ["30 points", "10 points"]

  // The rematch goes by the first leg, which Red started.
  press_keys(tab, cup_leg(:corkscrew, :blue))
  tab.click("Next leg")
  press_keys(tab, cup_leg(:corkscrew, :red))
  expect finish_button(tab) == "Rematch, Blue first"
}

test "a gorge's second leg can't be handed over, or one side would start both" {
  tab = match_after(to_a_stranding)
  tab.click("Next leg")
  tab.press("y")
  expect shown_headline(tab) == "Blue’s move" and not tab.is_visible("After you")
}

test "Y does nothing in the lobby, in Rules or at a finish" {
  (keys, button) = each(("", "New race"), ("", "Rules"), (to_a_stranding, "Forecast"))
  tab = friends_after(keys)
  tab.click(button)
  before = (tab.screen(), saved(tab))
  tab.press("y")
  expect (tab.screen(), saved(tab)) == before
}

type Deed = hand_over | move | undo | reload

// The model knows only who started, and how many pieces stand.
test "the turn follows from who really started, whatever is handed over, undone or reloaded" {
  set_time_limit(120s)
  var rng = random.new(each(0..3))
  tab = friends_after(cup_leg(:larch, :red), format: :cup)
  tab.click("Next leg")
  press_keys(tab, cup_leg(:larch, :blue))
  tab.click("Next leg")
  var starter = Side.red, pieces = 0
  for _ in 0..16 {
    match Deed.all[rng.below(Deed.all.size)] {
      :hand_over => {
        tab.press("y")
        if pieces == 0 { starter = starter.other() }
      }
      :move if pieces < 2 => {
        // Each side turns in from its own wall.
        tab.press(if shown_headline(tab) == "Red’s move" { "d" } else { "a" })
        pieces += 1
      }
      :move | :undo => {
        tab.press("u")
        pieces = max(pieces - 1, 0)
      }
      :reload => tab.reload()
    }

    turn = if pieces % 2 == 0 { starter } else { starter.other() }
    expect shown_headline(tab) == "{turn.label}’s move"
    expect tab.is_visible("After you") == (pieces == 0) and tab.is_disabled("Undo") == (pieces == 0)
    expect shown_points(tab) == ["20 points", "0 points"]
  }
}

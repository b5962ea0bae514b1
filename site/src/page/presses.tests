// Runs of clicks and taps, on a page that changes under the finger.
import test_tabs { BrowserTab, css, wait }
import ../play/saving { SavedRace }
import ../rules/helpers { keyed }
import ../scene/camera { Pixel }
import ./steps {
  Device, desktop, phone, press_keys, saved, shown_headline, shown_leg, shown_points, shown_verdict,
  spot_on, to_a_stranding,
}

with test_tabs

fn keep_pressing(device: Device, tab: BrowserTab, spot: Pixel, times: Int) {
  for _ in 0..times {
    device.press(tab, spot)
    wait(300ms)
  }
}

// In both of these, the Express wins with its reply to Red's next move.
const leg_nearly_lost = SavedRace { driver: :express, format: :two_legs, moves: keyed("daaaddda") }

const match_nearly_lost = SavedRace {
  ..leg_nearly_lost,
  earlier_legs: [keyed(to_a_stranding)],
  moves: keyed("aasdsdd"),
}

test "tapping on at a move doesn't press Rematch, but a tap after a pause does" {
  tab = phone.open(match_nearly_lost)
  keep_pressing(phone, tab, spot_on(tab, "Level straight"), 10)
  expect shown_headline(tab) == "The Express wins the leg"
  expect shown_verdict(tab) == "Match to Blue, 20 to 0" and tab.is_enabled("Undo")

  wait(1.5s)
  tab.tap("Rematch, Blue first")
  expect shown_leg(tab) == "Leg 1 of 2" and shown_points(tab) == ["0 points", "0 points"]
  expect tab.count(css("dialog")) == 0
}

test "tapping on at a move doesn't press Next leg" {
  tab = phone.open(leg_nearly_lost)
  keep_pressing(phone, tab, spot_on(tab, "Level right"), 10)
  expect shown_leg(tab) == "Leg 1 of 2" and shown_headline(tab) == "The Express wins the leg"
  expect shown_points(tab) == ["0 points", "10 points"] and tab.is_visible("Next leg")
}

test "clicking on at a move doesn't press Rematch" {
  tab = desktop.open(SavedRace { ..leg_nearly_lost, format: :one_race })
  keep_pressing(desktop, tab, spot_on(tab, "Level left", down: 0.2), 10)
  expect shown_headline(tab) == "The Express wins"
}

test "slow taps on New race don't press Start the race" {
  tab = phone.open(SavedRace { format: :two_legs, moves: keyed(to_a_stranding) })
  tab.tap("Next leg")
  press_keys(tab, "aasdsddsa")
  spot = spot_on(tab, "New race")
  for pause in [1s, 500ms, 900ms] {
    wait(pause)
    phone.press(tab, spot)
  }

  expect tab.is_visible("Start the race")
  tab.tap("See the last race")
  expect shown_headline(tab) == "Blue wins the leg"
  expect shown_verdict(tab) == "Match to Blue, 20 to 0"
}

test "a run on one move lays a piece whenever it's your turn" {
  tab = phone.open(SavedRace {})
  for button in ["The Mail", "Start the race"] { tab.tap(button) }
  wait(1s)
  keep_pressing(phone, tab, spot_on(tab, "Level left"), 4)
  wait(1s)
  moves = saved(tab).moves
  expect moves.size == 4 and [moves[0], moves[2]] == keyed("aa")
}

test "a run on Undo takes back a piece with each tap" {
  tab = phone.open(SavedRace { moves: keyed("daaa") })
  keep_pressing(phone, tab, spot_on(tab, "Undo"), 4)
  expect saved(tab).moves.is_empty()
}

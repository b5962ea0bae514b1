// Which presses count, on a page that changes under the finger: runs, double clicks and held keys.
import random
import test_tabs { BoundingBox, BrowserTab, css, wait }
import ../play/races { leg_nearly_lost, match_nearly_lost, nearly_stranded, to_a_stranding }
import ../play/saving { SavedContest }
import ../rules/helpers { keyed }
import ../scene/camera { Pixel }
import ./steps {
  Device, choosing_another, desktop, friends_after, giving_up, heights, move_mouse, phone,
  point_at_climb_right, press_keys, saved, shown_headline, shown_leg, shown_points, shown_verdict,
  spot_on, start_race, wait_for_the_run_to_end,
}

with test_tabs

fn keep_pressing(device: Device, tab: BrowserTab, spot: Pixel, times: Int) {
  for _ in 0..times {
    device.press(tab, spot)
    wait(300ms)
  }
}

test "tapping on at a move doesn't press Rematch, but a tap after a pause does" {
  tab = phone.open(match_nearly_lost)
  keep_pressing(phone, tab, spot_on(tab, "Level straight"), 10)
  expect shown_headline(tab) == "The Express wins the leg"
  expect shown_verdict(tab) == "Match to Blue, 20 to 0" and tab.is_enabled("Undo")

  wait(1.5s)
  tab.tap("Rematch, Blue first")
  expect shown_leg(tab) == "Leg 1 of 2" and shown_points(tab) == ["0 points", "0 points"]
  expect tab.count(css("dialog")) == 0
}

test "tapping on at a move doesn't press Next leg" {
  tab = phone.open(leg_nearly_lost)
  keep_pressing(phone, tab, spot_on(tab, "Level right"), 10)
  expect shown_leg(tab) == "Leg 1 of 2" and shown_headline(tab) == "The Express wins the leg"
  expect shown_points(tab) == ["0 points", "10 points"] and tab.is_visible("Next leg")
}

test "clicking on at a move doesn't press Rematch" {
  tab = desktop.open(SavedContest { ..leg_nearly_lost, format: :one_race })
  keep_pressing(desktop, tab, spot_on(tab, "Level left", down: 0.2), 10)
  expect shown_headline(tab) == "The Express wins"
}

test "slow taps on New race don't press Start the race" {
  tab = phone.open(SavedContest { format: :two_legs, moves: keyed(to_a_stranding) })
  tab.tap("Next leg")
  press_keys(tab, "aasdsddsa")
  spot = spot_on(tab, "New race")
  for pause in [1s, 500ms, 900ms] {
    wait(pause)
    phone.press(tab, spot)
  }

  expect tab.is_visible("Start the race")
  tab.tap("See the last race")
  expect shown_headline(tab) == "Blue wins the leg"
  expect shown_verdict(tab) == "Match to Blue, 20 to 0"
}

test "a run on one move lays a piece whenever it's your turn" {
  tab = phone.open()
  for button in ["The Mail", "Start the race"] { tab.tap(button) }
  wait(1s)
  keep_pressing(phone, tab, spot_on(tab, "Level left"), 4)
  wait(1s)
  moves = saved(tab).moves
  expect moves.size == 4 and [moves[0], moves[2]] == keyed("aa")
}

test "a run on Undo takes back a piece with each tap" {
  tab = phone.open(SavedContest { moves: keyed("daaa") })
  keep_pressing(phone, tab, spot_on(tab, "Undo"), 4)
  expect saved(tab).moves.is_empty()
}

test "a run's control is still its own when it's drawn again, or its words change" {
  tab = phone.open(SavedContest { moves: keyed(nearly_stranded) })
  spot = spot_on(tab, "Level left")
  phone.press(tab, spot)
  tab.press("u")
  phone.press(tab, spot)
  expect shown_headline(tab) == "Blue wins"

  for label in ["Follow the engine", "See the whole gorge", "Follow the engine"] { tab.tap(label) }
  expect tab.is_visible("See the whole gorge")
}

test "a quick tap counts if it's over 20 pixels away, and a key always does" {
  tab = phone.open(SavedContest { moves: keyed(to_a_stranding) })
  tab.press_in("See the last race", "enter")
  spot = spot_on(tab, "New race")
  phone.press(tab, spot)
  wait(200ms)
  phone.press(tab, spot.shifted(-19.0, 0.0))
  expect tab.is_visible("See the last race")
  wait(200ms)
  if each(false, true) {
    phone.press(tab, spot.shifted(-40.0, 0.0))
  } else {
    tab.press_in("Start the race", "enter")
  }

  expect shown_headline(tab) == "Your move"
}

test "a run that begins on Dismiss doesn't press what the notice covered" {
  tab = phone.open(SavedContest { moves: keyed("da") })
  tab.set_storage_full(true)
  tab.press("a")
  spot = spot_on(tab, "Dismiss")
  tab.tap("Dismiss")
  wait(700ms)
  phone.press(tab, spot)
  expect shown_headline(tab) == "Blue’s move" and not tab.is_visible("Dismiss")
  wait(1s)
  phone.press(tab, spot)
  expect tab.is_visible("Back to your race")
}

test "clicking on at Rules doesn't close them by their backdrop, but a click after a pause does" {
  tab = desktop.open()
  spot = spot_on(tab, "Rules")
  for (pause, dialogs) in [(0ms, 1), (900ms, 1), (900ms, 1), (1s, 0)] {
    wait(pause)
    desktop.press(tab, spot)
    expect tab.count(css("dialog")) == dialogs
  }
}

// Each is a saved race, the buttons that lead on from it, and the control that a run then begins
// on.
const beginnings: List<(SavedContest, List<Text>, Text)> = [
  (match_nearly_lost, [], "Level straight"),
  (leg_nearly_lost, [], "Level right"),
  (leg_nearly_lost, [], "Rules"),
  (leg_nearly_lost, ["Rules"], "Close"),
  (leg_nearly_lost, ["New race"], "Start the race"),
  (leg_nearly_lost, ["New race", "Start the race"], "Keep it"),
  (SavedContest { format: :two_legs, moves: keyed(to_a_stranding) }, [], "Next leg"),
  (SavedContest { moves: keyed(to_a_stranding) }, [], "See the last race"),
  (SavedContest { moves: keyed(to_a_stranding) }, ["See the last race"], "New race"),
  (SavedContest { moves: keyed(to_a_stranding) }, ["See the last race"], "Undo"),
  (SavedContest {}, [], "The Mail"),
  (SavedContest {}, ["Start the race"], "Undo"),
]

// A browser gives a tap to a button that it only just misses.
fn is_by(tab: BrowserTab, target: Str, spot: Pixel) -> Bool {
  near = BoundingBox { x: spot.x - 4.0, y: spot.y - 4.0, width: 8.0, height: 8.0 }
  tab.is_visible(target) and tab.bounding_box(target).overlaps(near)
}

fn all_that_shows(tab: BrowserTab) -> (Text, Text?, List<Text>) {
  (tab.screen(), tab.stored(:session, "race"), tab.texts(css("button:focus")))
}

test "wherever a run wanders, its presses change nothing unless they're on its own control" {
  set_time_limit(120s)
  device = each(phone, desktop)
  seed = each(0..beginnings.size)
  (race, buttons, own) = beginnings[seed]
  var rng = random.new(seed + device.width)
  tab = device.open(race)
  for button in buttons { tab.press_in(button, "enter") }
  wait(1s)
  dialogs = tab.count(css("dialog"))
  var spot = spot_on(tab, own, 0.2 + 0.6 * rng.float(), 0.2 + 0.6 * rng.float())
  device.press(tab, spot)

  // It heads up or down the window, so that it always comes to something else.
  step = if spot.y > F64(device.height) / 2.0 { -1.0 } else { 1.0 }
  var strays = 0
  while strays < 5 {
    wait(Duration.from_ms(100 + rng.below(900)))
    spot = spot.shifted(4.0 * rng.float() - 2.0, step * (5.0 + 14.0 * rng.float()))
    is_own = tab.count(css("dialog")) == dialogs and is_by(tab, own, spot)

    // A mouse describes a move by pointing at it, with no press.
    if not device.is_phone { move_mouse(tab, spot) }
    before = all_that_shows(tab)
    device.press(tab, spot)
    if not is_own {
      expect all_that_shows(tab) == before
      strays += 1
    }
  }
}

// A climb's marker is just above the level one's.
test "a run that begins beside a marker, or on another, doesn't press it" {
  tab = start_race(rival: "A friend")
  marker = point_at_climb_right(tab)
  (from, to) = each((-28.0, -10.0), (24.0, 6.0))
  tab.point_at(css("canvas"), marker.x, marker.y + from)
  tab.pointer_down()
  tab.pointer_up()
  tab.press("u")
  for (pause, height) in [(900ms, "Level 0 of 6"), (1s, "Level ½ of 6")] {
    wait(pause)
    tab.point_at(css("canvas"), marker.x, marker.y + to)
    tab.pointer_down()
    tab.pointer_up()
    expect heights(tab)[0] == height
  }
}

test "a marker can be clicked straight after a drag that ended on it" {
  tab = start_race()
  marker = point_at_climb_right(tab)
  tab.point_at(css("canvas"), marker.x + 60.0, marker.y)
  tab.pointer_down()
  tab.point_at(css("canvas"), marker.x, marker.y)
  tab.pointer_up()
  tab.pointer_down()
  tab.pointer_up()
  expect heights(tab)[0] == "Level ½ of 6"
}

test "against a friend, the page makes no move, and nor does a double click" {
  tab = start_race(rival: "A friend")
  tab.double_click("Climb right")
  wait(5s)
  expect shown_headline(tab) == "Blue’s move"
  tab.click("Level left")
  expect shown_headline(tab) == "Red’s move" and heights(tab) == ["Level ½ of 6", "Level 0 of 6"]
}

// On a phone, Start the race appears just where New race was.
test "a double click on New race doesn't throw the race away" {
  tab = start_race(rival: "A friend")
  tab.resize(360, 700)
  tab.press("e")
  expect not tab.overflows_horizontally(css(".panel"))
  tab.double_click("New race")
  expect tab.is_visible("Back to your race") and not tab.is_visible(giving_up)
  expect not tab.overflows_horizontally(css(".panel"))
}

// In a window this low, the question opens over Start the race.
test "a double click doesn't answer the question, even where it lands on a button" {
  tab = choosing_another()
  tab.resize(400, 120)
  tab.click("Start the race")
  answer = tab.bounding_box(each("Keep it", "Give it up"))
  tab.press("escape")
  wait(1s)
  button = tab.bounding_box("Start the race")
  x = answer.x + answer.width / 2.0 - button.x
  tab.point_at("Start the race", x, answer.y + answer.height / 2.0 - button.y)
  tab.double_click("Start the race")
  wait(1s)
  expect tab.is_visible(giving_up) and tab.is_focused("Keep it")
}

test "a double click hands over once, and a hint doesn't go with the move" {
  tab = friends_after("h")
  expect tab.count(css(".hinted")) == 1
  wait_for_the_run_to_end()
  tab.double_click("After you")
  expect shown_headline(tab) == "Blue’s move" and tab.count(css(".hinted")) == 0
}

fn hold(tab: BrowserTab, key: Str) {
  tab.key_down(key)
  for _ in 0..3 { tab.key_repeat(key) }
  tab.key_up(key)
}

test "a held key hands over once, or lays one piece" {
  tab = friends_after("", device: desktop)
  hold(tab, "y")
  expect shown_headline(tab) == "Blue’s move"
  hold(tab, "q")
  expect shown_headline(tab) == "Red’s move" and heights(tab) == ["Level 0 of 6", "Level ½ of 6"]
  expect saved(tab).moves == keyed("q")
}

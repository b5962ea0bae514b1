// What has to be in sight, on the phones that the page is meant to fit.
import random
import test_tabs { BoundingBox, BrowserTab, css, role, wait }
import ../play/races {
  cup_against_the_express, cup_nearly_won, cup_won, leg_nearly_lost, match_nearly_lost,
  nearly_stranded, to_a_stranding,
}
import ../play/saving { SavedContest }
import ../rules/helpers { keyed }
import ./steps {
  Device, is_in_sight, laptop, lies_within, narrow_window, phone, saved, shown_headline, spot_on,
}

with test_tabs

const upright: List<Device> = [
  Device { width: 320, height: 568 },
  Device { width: 360, height: 560 },
  Device { width: 375, height: 553 },
  phone,
]

const sideways: List<Device> = [
  Device { width: 640, height: 360 },
  Device { width: 844, height: 330 },
  Device { width: 844, height: 390 },
]

const phones = upright + sideways

fn start_the_cup(tab: BrowserTab) {
  for choice in ["The Express", "The Summit Cup"] { tab.press_in(choice, "space") }
  tab.press_in("Start the race", "enter")
}

fn expect_buttons_on_the_board(tab: BrowserTab) {
  (board, buttons) = (tab.bounding_box(css("canvas")), tab.bounding_boxes(css(".corner > button")))
  expect buttons.size == 5 and not board.overlaps(tab.bounding_box(css(".panel")))
  for button in buttons {
    expect lies_within(button, board) and button.width >= 44.0 and button.height >= 44.0
    expect buttons.count(other => other.overlaps(button)) == 1
  }
}

fn expect_sound_in_reach(device: Device, tab: BrowserTab) {
  expect_buttons_on_the_board(tab)
  sound = role(:button, "Sound")  // Its tooltip says the same.
  before = tab.attribute(sound, "aria-pressed")
  wait(1s)
  device.press(tab, spot_on(tab, sound))
  expect tab.attribute(sound, "aria-pressed") != before
}

test "Sound is on the board and answers a tap, in the lobby, in the cup and at its finish" {
  set_time_limit(120s)
  device = phones[each(0..phones.size)]
  tab = device.open()
  expect_sound_in_reach(device, tab)
  start_the_cup(tab)
  expect_sound_in_reach(device, tab)
  tab.press("f")
  expect_sound_in_reach(device, tab)
  tab.close()

  finish = device.open(cup_nearly_won)
  finish.tap("Level right")
  expect finish.is_visible("Red wins the leg")
  expect_sound_in_reach(device, finish)
}

// The named phones, and as many again of drawn sizes, either way up.
fn windows(seed: Int) -> List<Device> {
  var rng = random.new(seed)
  var all = phones
  for i in 0..phones.size {
    (short, long) = (320 + rng.below(110), 550 + rng.below(380))
    all.push(
      if i % 2 == 0 {
        Device { width: short, height: long }
      } else {
        Device { width: max(long, 640), height: short }
      }
    )
  }

  all
}

// Each is a saved race, and the buttons that lead from it to one of the panel's screens.
const screens: List<(SavedContest, List<Text>)> = [
  (SavedContest {}, []),
  (SavedContest {}, ["Start the race"]),
  (SavedContest { moves: keyed(to_a_stranding) }, ["See the last race"]),
  (SavedContest { format: :two_legs, moves: keyed(to_a_stranding) }, []),
  (cup_nearly_won, ["Forecast"]),
  (cup_nearly_won, ["New race"]),
  (cup_nearly_won, ["Level right"]),
]

fn open_screen(number: Int) -> BrowserTab {
  (race, buttons) = screens[number]
  tab = phone.open(race)
  for button in buttons { tab.press_in(button, "enter") }
  tab
}

test "the board's buttons lie on it, whatever the panel shows and whatever the phone's size" {
  set_time_limit(120s)
  screen = each(0..screens.size)
  tab = open_screen(screen)
  for window in windows(screen) {
    tab.resize(window.width, window.height)
    expect_buttons_on_the_board(tab)
  }
}

test "on an upright phone, the board's buttons leave its middle to the engine's markers" {
  tab = phone.open(cup_nearly_won)
  tab.press("f")
  for device in upright {
    tab.resize(device.width, device.height)
    board = tab.bounding_box(css("canvas"))
    middle = BoundingBox { ..board, x: board.width / 3.0, width: board.width / 3.0 }
    expect not tab.bounding_boxes(css(".corner > button")).any(button => button.overlaps(middle))
  }
}

test "the cup's heading and result are in sight at its finish, and when that's seen again" {
  set_time_limit(120s)
  device = phones[each(0..phones.size)]
  tab = device.open(cup_nearly_won)
  tab.tap("Level right")
  result = [css("h2", text: "Red wins the leg"), css(".verdict", text: "Match to Red, 50 to 10")]
  expect result.all(part => is_in_sight(tab, device, part))
  tab.reload()
  tab.tap("See the last race")
  expect result.all(part => is_in_sight(tab, device, part))
}

test "at 360 by 640 the cup's whole finish shows at once, even under the longest heading" {
  device = each(phone, narrow_window)
  (cup, headline) =
    each((cup_won, "Red wins the leg"), (cup_against_the_express, "The Express wins the leg"))
  tab = device.open(cup)
  device.press(tab, spot_on(tab, "See the last race"))
  expect shown_headline(tab) == headline
  all = ["h1", ".standings", ".report", ".scoreboard table", ".finish", ".tools"]
  expect all.all(part => is_in_sight(tab, device, css(part)))
}

// Each is a saved race, and the key after which it ends, at once or with the page's reply.
const endings: List<(SavedContest, Text)> = [
  (SavedContest { moves: keyed(nearly_stranded) }, "a"),
  (leg_nearly_lost, "d"),
  (match_nearly_lost, "s"),
  (cup_nearly_won, "d"),
]

fn expect_winner_in_sight(tab: BrowserTab, window: Device) {
  expect shown_headline(tab).contains("win") and is_in_sight(tab, window, css(".report h2"))
  expect tab.count(css(".verdict")) == 0 or is_in_sight(tab, window, css(".verdict"))
  expect tab.is_focused("Watch the race") or tab.is_focused("Rules")
}

test "who won is in sight whenever a finish appears, however the panel was scrolled" {
  set_time_limit(120s)
  ending = each(0..endings.size)
  (race, key) = endings[ending]
  tab = phone.open(race)
  for i, window in windows(ending) {
    tab.resize(window.width, window.height)
    scroll = if (i + ending) % 2 == 0 { 1000.0 } else { -1000.0 }
    tab.scroll_by(css(".panel"), 0.0, scroll)
    tab.press(key)
    if i % 3 == 0 { tab.press_in("Rules", "enter") }
    wait(600ms)
    tab.press("escape")
    expect_winner_in_sight(tab, window)

    tab.press_in("New race", "enter")
    tab.press_in(css(".panel > button:first-of-type"), "enter")
    expect_winner_in_sight(tab, window)
    tab.press("u")
  }
}

test "on an upright phone, After you is in sight beside the title and above the cards" {
  device = each(upright + [narrow_window])
  tab = device.open()
  start_the_cup(tab)
  (button, title) = (tab.bounding_box("After you"), tab.bounding_box(css("h1")))
  expect is_in_sight(tab, device, "After you") and title.x + title.width < button.x
  expect button.y + button.height < tab.bounding_box(css(".standings")).y

  // A shorter phone has to be scrolled to reach the tools.
  if device.height == 640 { expect is_in_sight(tab, device, css(".tools")) }
}

test "After you goes without moving any other button" {
  device = each(upright + [narrow_window, laptop])
  tab = device.open()
  start_the_cup(tab)
  others = css(".pad button, .tools button:not(.after-you)")
  before = tab.bounding_boxes(others)
  device.press(tab, spot_on(tab, "After you"))
  wait(1s)
  expect saved(tab).moves.size == 1 and not tab.is_visible("After you")
  expect tab.bounding_boxes(others) == before
}

test "After you is in sight in a rematch, though the panel was scrolled to reach Rematch" {
  device = upright[0]
  tab = device.open(cup_won)
  for button in ["See the last race", "Forecast"] { tab.press_in(button, "enter") }
  tab.tap("Rematch, Blue first")
  expect is_in_sight(tab, device, "After you")
}

test "a race begins at the panel's top in a wide upright window too" {
  tablet = Device { width: 761, height: 762 }
  tab = tablet.open(cup_won)
  for button in ["See the last race", "Forecast"] { tab.press_in(button, "enter") }
  tab.scroll_by(css(".panel"), 0.0, 1000.0)
  scrolled = tab.bounding_box(css("h1")).y
  tab.tap("Rematch, Blue first")
  expect scrolled < 0.0 and is_in_sight(tab, tablet, css("h1"))
}

test "the panel stays where it was scrolled to when Undo brings After you back" {
  tab = upright[0].open(SavedContest { moves: keyed("e") })
  tab.press("f")
  tab.scroll_by(css(".panel"), 0.0, 1000.0)
  before = tab.bounding_box(css("h1")).y
  expect not is_in_sight(tab, upright[0], css("h1"))
  tab.press("u")
  expect tab.is_visible("After you") and tab.bounding_box(css("h1")).y == before
}

// Start the race is left out, since it stays at the foot of a lobby that scrolls beneath it.
const parts = "h1, .pitch, legend, label, .standing, .report, .scoreboard, .key, figure, .panel button:not(.panel > .primary)"

test "no part of the panel covers another, whatever it shows and whatever the phone's size" {
  set_time_limit(120s)
  screen = each(0..screens.size)
  tab = open_screen(screen)
  for window in windows(screen) {
    tab.resize(window.width, window.height)
    boxes = tab.bounding_boxes(css(parts))
    expect boxes.filter(box => boxes.count(other => other.overlaps(box)) > 1) == []
  }
}

// test/large_text.mjs asks the same of larger font sizes.
test "the panel never scrolls sideways, whatever it shows and whatever the phone's size" {
  set_time_limit(120s)
  screen = each(0..screens.size)
  tab = open_screen(screen)
  for window in windows(screen) {
    tab.resize(window.width, window.height)
    expect not tab.overflows_horizontally(css(".panel, .panel button"))
  }
}

const choices = [
  "Larch Gully", "Raven Falls", "The Corkscrew", "The Local", "The Mail", "The Express", "A friend",
  "One race", "A match", "The Summit Cup",
]

test "at 360 by 640 every choice in the lobby is in sight, clear of Start the race" {
  device = each(phone, narrow_window)
  has_a_race = each(false, true)
  tab = device.open(SavedContest { moves: keyed(if has_a_race { "e" } else { "" }) })
  if has_a_race { tab.press_in("New race", "enter") }
  start = tab.bounding_box("Start the race")
  expect is_in_sight(tab, device, "Start the race")
  expect not tab.overflows_horizontally(css(".panel"))
  for choice in choices {
    box = tab.bounding_box(choice)
    expect is_in_sight(tab, device, choice) and box.y + box.height <= start.y
  }
}

test "no choice's name runs over the edge of its card" {
  tab = laptop.open()
  tab.resize(each(360, 1056), 640)
  for choice in choices {
    (card, name) = (tab.bounding_box(choice), tab.bounding_box(css("strong", text: choice)))
    expect card.x < name.x and name.x + name.width < card.x + card.width
    expect not tab.overflows_horizontally(css("strong", text: choice))
  }
}

test "at 360 by 640 See the last race is in sight" {
  device = each(phone, narrow_window)
  tab = device.open(SavedContest { moves: keyed(to_a_stranding) })
  for button in ["See the last race", "New race"] { tab.press_in(button, "enter") }
  expect is_in_sight(tab, device, "See the last race")
}

test "at 360 by 640 the question about giving up a race is in sight" {
  device = each(phone, narrow_window)
  tab = device.open(SavedContest { moves: keyed("e") })
  for button in ["New race", "Start the race"] { tab.press_in(button, "enter") }
  expect [css("dialog"), "Keep it", "Give it up"].all(target => is_in_sight(tab, device, target))
}

// What Forecast shows, on the board and in the panel.
import test_tabs { BrowserTab, css, role, wait }
import ../play/races { to_a_stranding }
import ../scene/space { point, step_height }
import ./steps {
  color_on, desktop, friends_after, play_round, press_keys, see_whole_gorge, shown_headline,
  start_race,
}

with test_tabs

test "the forecast puts a number on the cars, until it's turned off" {
  tab = start_race()
  roof = see_whole_gorge(tab).project(point(0.0, 1.0, 0.3))
  tab.click("Forecast")
  wait(1s)
  expect color_on(tab, roof) == "other"
  tab.press("f")
  wait(1s)
  expect color_on(tab, roof) == "red"
}

test "the forecast dots the way to the station" {
  set_time_limit(120s)
  tab = start_race(rival: "A friend")
  for round in 0..22 { play_round(tab, round) }

  // Red's climb leaves it facing the station, with one square between.
  tab.press("e")
  dot = see_whole_gorge(tab).project(point(2.93, 8.0, 12.0 * step_height))
  wait(1s)
  expect color_on(tab, dot) == "other"
  tab.press("f")
  wait(1s)
  expect color_on(tab, dot) == "red"
}

test "track that a tail has left has no dark disc with a number" {
  tab = start_race(rival: "A friend")
  for key in ["f", "d"] { tab.press(key) }
  camera = see_whole_gorge(tab)
  rims = [4.0, 3.0].map(y => camera.project(point(0.0, y, 0.3)).shifted(-6.0, 0.0))
  expect rims.map(rim => tab.color_at(css("canvas"), rim.x, rim.y).r < 90) == [false, true]
}

// A role is needed, since Sound's tooltip has the same name.
fn is_on(tab: BrowserTab, button: Str) -> Bool {
  tab.attribute(role(:button, button), "aria-pressed") == "true"
}

fn shows_the_key(tab: BrowserTab) -> Bool {
  tab.texts(css(".key")).any(key => key.starts_with("The dots are quick routes"))
}

test "F does nothing in the lobby" {
  tab = friends_after("", device: desktop)
  tab.click("New race")
  tab.press("f")
  tab.press_in("Start the race", "enter")
  expect shown_headline(tab) == "Red’s move" and not is_on(tab, "Forecast")
}

test "the key is hidden at a finish, and Forecast and Sound last until a reload" {
  set_time_limit(120s)
  tab = friends_after("", device: desktop)
  for button in ["Sound", "Forecast"] { tab.click(button) }
  expect shows_the_key(tab)
  press_keys(tab, to_a_stranding)
  expect not shows_the_key(tab) and is_on(tab, "Forecast")
  tab.click("Rematch, Blue first")
  expect shows_the_key(tab) and is_on(tab, "Sound")

  tab.press("a")
  tab.reload()
  expect shown_headline(tab) == "Red’s move"
  expect not is_on(tab, "Sound") and not is_on(tab, "Forecast")
}

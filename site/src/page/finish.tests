// A finished race: its replay, and how long it's kept.
import test_tabs { BrowserTab, TestColor, css, wait }
import ../play/races { to_a_stranding }
import ../play/saving { SavedContest }
import ../rules/helpers { keyed }
import ../scene/camera { Pixel }
import ../scene/space { point, step_height }
import ./steps {
  color_on, friends_after, heights, laptop, play_round, see_whole_gorge, shown_headline,
  shown_prospects, start_race,
}

with test_tabs

test "a finished race is kept through New race and a reload, until a move is undone" {
  set_time_limit(120s)
  tab = friends_after(to_a_stranding)
  for button in ["New race", "Raven Falls", "See the last race"] { tab.click(button) }
  expect shown_headline(tab) == "Blue wins" and heights(tab) == ["Level 0 of 6", "Level 0 of 6"]
  expect shown_prospects(tab) == ["Stranded", "Last train running"]

  tab.reload()
  expect tab.is_visible("Start the race") and not tab.is_visible("Back to your race")
  for button in ["See the last race", "Undo"] { tab.click(button) }
  expect shown_headline(tab) == "Blue’s move"
  tab.click("New race")
  expect tab.is_visible("Back to your race") and not tab.is_visible("See the last race")
}

// The panel's words, and a sample of the board.
fn appearance(tab: BrowserTab) -> (List<Text>, List<TestColor>) {
  wait(5s)
  pixels = List.filled_by(64, i => (F64(i % 8 * 70 + 100), F64(i / 8 * 70 + 100)))
  (tab.texts(css(".panel")), pixels.map(((x, y)) => tab.color_at(css("canvas"), x, y)))
}

test "the finish comes back as it was, even if it was left during its replay" {
  set_time_limit(120s)
  tab = start_race(rival: "A friend")
  tab.set_reduced_motion(true)
  for round in 0..25 { play_round(tab, round) }
  finish = appearance(tab)

  for button in ["Watch the race", "New race", "The Corkscrew"] { tab.click(button) }
  tab.click("See the last race")
  expect appearance(tab) == finish
  tab.reload()
  tab.click("See the last race")
  expect appearance(tab) == finish

  tab.click("Watch the race")
  expect appearance(tab).1 != finish.1
}

test "Start the race and Rematch replace a finished race at once" {
  tab = friends_after(to_a_stranding)
  tab.click("New race")
  (buttons, headline) = each(
    (["A friend", "Start the race"], "Red’s move"),
    (["See the last race", "Rematch, Blue first"], "Blue’s move"),
  )
  for button in buttons { tab.click(button) }
  expect shown_headline(tab) == headline
    and shown_prospects(tab) == ["25 moves to go", "25 moves to go"]
  tab.reload()
  expect tab.is_visible("Start the race") and not tab.is_visible("See the last race")
}

test "See the last race works by keyboard" {
  tab = friends_after(to_a_stranding)
  tab.resize(360, 640)
  tab.press_in("New race", "enter")
  tab.press_in("Sound", "tab")
  expect tab.is_focused("See the last race")
  tab.press(each("enter", "space"))
  expect shown_headline(tab) == "Blue wins" and tab.is_focused("Watch the race")
}

test "a finished race against the page comes back with its driver, and can be undone" {
  tab = laptop.open(SavedContest { driver: :mail, moves: keyed(to_a_stranding) })
  tab.click("See the last race")
  wait(2s)
  expect shown_headline(tab) == "The Mail wins"
  tab.click("Undo")
  expect shown_headline(tab) == "Your move"
}

test "a finished race shows both trails, and its replay runs from the start to the end" {
  set_time_limit(120s)
  tab = start_race(rival: "A friend")
  camera = see_whole_gorge(tab)
  for round in 0..25 { play_round(tab, round) }
  wait(3s)
  trails = [point(0.0, 2.0, 0.0), point(6.0, 4.0, 0.0)]
  expect trails.map(place => color_on(tab, camera.project(place))) == ["red", "blue"]

  first_coach = camera.project(point(3.0, 8.0, 12.0 * step_height + 0.3))
  tab.click("Watch the race")
  wait(1s)
  expect color_on(tab, first_coach) == "other"
  wait(15s)
  expect color_on(tab, first_coach) == "red"
}

test "Follow the engine keeps the winner's train in view during a replay" {
  set_time_limit(120s)
  tab = start_race(rival: "A friend")
  for round in 0..25 { play_round(tab, round) }
  tab.resize(360, 640)
  tab.click("Follow the engine")
  tab.click("Watch the race")
  wait(2s)
  canvas = List.filled_by(225, i => Pixel { x: F64(i % 15 * 20), y: F64(i / 15 * 20) })
  expect canvas.any(pixel => color_on(tab, pixel) == "red")
}

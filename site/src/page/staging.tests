import test_tabs { wait }
import ../scene/space { point, step_height }
import ./steps { color_on, play_round, see_whole_gorge, start_race }

with test_tabs

test "the forecast dots the way to the station" {
  tab = start_race(rival: "A friend")
  for round in 0..22 { play_round(tab, round) }

  // Red's climb leaves it facing the station, with one square between.
  tab.press("e")
  dot = see_whole_gorge(tab).project(point(2.93, 8.0, 12.0 * step_height))
  wait(1s)
  expect color_on(tab, dot) == "other"
  tab.press("f")
  wait(1s)
  expect color_on(tab, dot) == "red"
}

test "a finished race shows both trails, and its replay runs from the start to the end" {
  set_time_limit(120s)
  tab = start_race(rival: "A friend")
  camera = see_whole_gorge(tab)
  for round in 0..25 { play_round(tab, round) }
  wait(3s)
  trails = [point(0.0, 2.0, 0.0), point(6.0, 4.0, 0.0)]
  expect trails.map(place => color_on(tab, camera.project(place))) == ["red", "blue"]

  first_coach = camera.project(point(3.0, 8.0, 12.0 * step_height + 0.3))
  tab.click("Watch the race")
  wait(1s)
  expect color_on(tab, first_coach) == "other"
  wait(15s)
  expect color_on(tab, first_coach) == "red"
}

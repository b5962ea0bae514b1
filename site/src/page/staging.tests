import test_tabs { wait }
import ../rules/helpers { line }
import ../scene/camera { Pixel }
import ../scene/space { point, step_height }
import ./steps { color_on, play_round, see_whole_gorge, start_race }

with test_tabs

test "a finished race shows both trails, and its replay runs from the start to the end" {
  set_time_limit(120s)
  tab = start_race(rival: "A friend")
  camera = see_whole_gorge(tab)
  for round in 0..25 { play_round(tab, round) }
  wait(3s)
  trails = [point(0.0, 2.0, 0.0), point(6.0, 4.0, 0.0)]
  expect trails.map(place => color_on(tab, camera.project(place))) == ["red", "blue"]

  first_coach = camera.project(point(3.0, 8.0, 12.0 * step_height + 0.3))
  tab.click("Watch the race")
  wait(1s)
  expect color_on(tab, first_coach) == "other"
  wait(15s)
  expect color_on(tab, first_coach) == "red"
}

test "Follow the engine keeps the winner's train in view during a replay" {
  set_time_limit(120s)
  tab = start_race(rival: "A friend")
  for round in 0..25 { play_round(tab, round) }
  tab.resize(360, 640)
  tab.click("Follow the engine")
  tab.click("Watch the race")
  wait(2s)
  canvas = List.filled_by(225, i => Pixel { x: F64(i % 15 * 20), y: F64(i / 15 * 20) })
  expect canvas.any(pixel => color_on(tab, pixel) == "red")
}

test "only open moves get a marker, and only risky ones a warning" {
  piece = line(0, 0, :north, "s")[0]
  signals: List<Signal> = [:clear, :caution, :dead_end(:terrain(:wall)), :refused(:too_steep)]
  made = signals.map(signal => offer(piece, signal, false))
  expect made.map(it => it.is_open) == [true, true, false, false]
  expect made.map(it => it.is_risky) == [false, true, false, false]
}

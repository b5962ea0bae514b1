import test_tabs { css, wait }
import ../play/contest { Format }
import ../rules/atlas { Course }
import ../rules/helpers { line, move, played }
import ../scene/camera { Pixel }
import ../scene/markers { marker_place }
import ../scene/space { point, step_height }
import ./steps { color_on, friends_after, play_round, see_whole_gorge, start_race }

with test_tabs

test "the forecast dots the way to the station" {
  set_time_limit(120s)
  tab = start_race(rival: "A friend")
  for round in 0..22 { play_round(tab, round) }

  // Red's climb leaves it facing the station, with one square between.
  tab.press("e")
  dot = see_whole_gorge(tab).project(point(2.93, 8.0, 12.0 * step_height))
  wait(1s)
  expect color_on(tab, dot) == "other"
  tab.press("f")
  wait(1s)
  expect color_on(tab, dot) == "red"
}

test "a finished race shows both trails, and its replay runs from the start to the end" {
  set_time_limit(120s)
  tab = start_race(rival: "A friend")
  camera = see_whole_gorge(tab)
  for round in 0..25 { play_round(tab, round) }
  wait(3s)
  trails = [point(0.0, 2.0, 0.0), point(6.0, 4.0, 0.0)]
  expect trails.map(place => color_on(tab, camera.project(place))) == ["red", "blue"]

  first_coach = camera.project(point(3.0, 8.0, 12.0 * step_height + 0.3))
  tab.click("Watch the race")
  wait(1s)
  expect color_on(tab, first_coach) == "other"
  wait(15s)
  expect color_on(tab, first_coach) == "red"
}

test "Follow the engine keeps the winner's train in view during a replay" {
  set_time_limit(120s)
  tab = start_race(rival: "A friend")
  for round in 0..25 { play_round(tab, round) }
  tab.resize(360, 640)
  tab.click("Follow the engine")
  tab.click("Watch the race")
  wait(2s)
  canvas = List.filled_by(225, i => Pixel { x: F64(i % 15 * 20), y: F64(i / 15 * 20) })
  expect canvas.any(pixel => color_on(tab, pixel) == "red")
}

test "only open moves get a marker, and only risky ones a warning" {
  piece = line(0, 0, :north, "s")[0]
  signals: List<Signal> = [:clear, :caution, :dead_end(:terrain(:wall)), :refused(:too_steep)]
  made = signals.map(signal => offer(piece, signal, false))
  expect made.map(it => it.is_open) == [true, true, false, false]
  expect made.map(it => it.is_risky) == [false, true, false, false]
}

test "track that a tail has left has no dark disc with a number" {
  tab = start_race(rival: "A friend")
  for key in ["f", "d"] { tab.press(key) }
  camera = see_whole_gorge(tab)
  rims = [4.0, 3.0].map(y => camera.project(point(0.0, y, 0.3)).shifted(-6.0, 0.0))
  expect rims.map(rim => tab.color_at(css("canvas"), rim.x, rim.y).r < 90) == [false, true]
}

test "the markers for a bridge are tagged on the board, in a match" {
  (format, is_tagged) = each((Format.two_legs, true), (Format.one_race, false))
  tab = friends_after("easdwd", format: format)
  camera = see_whole_gorge(tab)
  wait(2s)
  engine = played(Course.larch.start(:red), "easdwd").mover.engine()
  spot = marker_place(camera, engine.then(move("s"))).shifted(20.0, -5.5)
  color = tab.color_at(css("canvas"), spot.x, spot.y)
  expect (color.r < 70 and color.g > 100 and color.b < 100) == is_tagged
}

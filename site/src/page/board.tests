// The board: what's painted, the camera and the markers.
import test_tabs { BrowserTab, TestColor, css, wait }
import ../rules/atlas { Course }
import ../rules/gorge { Gorge }
import ../rules/helpers { line }
import ../scene/markers { marker_place }
import ../scene/space { point }
import ../scene/viewpoint { Viewpoint }
import ./steps {
  color_on, desktop, friends_after, heights, point_at_climb_right, see_whole_gorge, shown_headline,
  shown_message, start_race,
}

with test_tabs

fn arrow_style(tab: BrowserTab) -> Text? {
  tab.attribute(css(".pad :first-child > .arrow"), "style")
}

test "turning the board turns the buttons' arrows with it" {
  tab = start_race()
  before = arrow_style(tab)
  tab.click("Turn the board left")
  expect arrow_style(tab) != before
  tab.click("Turn the board right")
  expect arrow_style(tab) == before
}

test "J and L turn the board as its buttons do" {
  tab = friends_after("", device: desktop)
  before = arrow_style(tab)
  tab.press("j")
  turned = arrow_style(tab)
  tab.press("l")
  expect turned != before and arrow_style(tab) == before
  tab.click("Turn the board left")
  expect arrow_style(tab) == turned
}

test "K zooms out and in, in a race and in the lobby" {
  tab = friends_after("", device: desktop)
  expect tab.is_visible("See the whole gorge")
  tab.press("k")
  expect tab.is_visible("Follow the engine")
  tab.click("New race")
  tab.press("k")
  expect tab.is_visible("See the whole gorge")
}

test "a drag turns the board, and stops when the button is let go" {
  tab = start_race()
  before = arrow_style(tab)
  tab.point_at(css("canvas"), 500.0, 100.0)
  tab.pointer_down()
  tab.point_at(css("canvas"), 400.0, 100.0)
  tab.pointer_up()
  dragged = arrow_style(tab)
  tab.point_at(css("canvas"), 300.0, 100.0)
  expect dragged != before and arrow_style(tab) == dragged
}

test "the board can be tilted without a mouse" {
  tab = start_race()
  before = arrow_style(tab)
  tab.press("i")
  expect arrow_style(tab) != before
  tab.press("m")
  expect arrow_style(tab) == before
}

// A sample of the canvas, once the camera has come to rest.
fn picture(tab: BrowserTab) -> List<TestColor> {
  wait(1s)
  List.filled_by(16, i => {
    tab.color_at(css("canvas"), F64(i % 4 * 150 + 100), F64(i / 4 * 150 + 100))
  })
}

test "the keys tilt and zoom as far as the mouse does, each way" {
  set_time_limit(120s)
  (key, drag, wheel) =
    each(("i", 300.0, 0.0), ("m", -300.0, 0.0), ("n", 0.0, -500.0), ("b", 0.0, 500.0))
  tab = start_race()
  tab.set_reduced_motion(true)
  at_first = picture(tab)
  for _ in 0..5 { tab.press(key) }
  by_keys = picture(tab)

  tab.point_at(css("canvas"), 600.0, 350.0)
  tab.pointer_down()
  tab.point_at(css("canvas"), 600.0, 350.0 + drag)
  tab.pointer_up()
  for _ in 0..5 { tab.scroll_by(css("canvas"), 0.0, wheel) }
  expect picture(tab) == by_keys and by_keys != at_first
}

test "the whole gorge leaves sky along the top, and the close view doesn't" {
  tab = start_race()
  wait(2s)
  expect tab.color_at(css("canvas"), 350.0, 3.0).a == 255
  tab.click("See the whole gorge")
  wait(2s)
  expect tab.color_at(css("canvas"), 350.0, 3.0).a == 0
}

test "a marker describes its move when it's pointed at, and makes it when it's clicked" {
  tab = start_race()
  _ = point_at_climb_right(tab)
  expect shown_message(tab) == "Climb right, to level ½."
  tab.pointer_down()
  tab.pointer_up()
  expect heights(tab)[0] == "Level ½ of 6"
}

test "a drag that starts and ends on a marker lays nothing" {
  tab = start_race()
  marker = point_at_climb_right(tab)
  tab.pointer_down()
  tab.point_at(css("canvas"), marker.x + 60.0, marker.y)
  tab.point_at(css("canvas"), marker.x, marker.y)
  tab.pointer_up()
  expect shown_headline(tab) == "Your move" and heights(tab)[0] == "Level 0 of 6"
}

test "each train is painted in its own color, and a move takes its tail off the last square" {
  tab = start_race()
  camera = see_whole_gorge(tab)
  tails = [point(0.0, 4.0, 0.3), point(6.0, 4.0, 0.3)]
  expect tails.map(roof => color_on(tab, camera.project(roof))) == ["red", "blue"]
  tab.press("d")
  wait(3s)
  expect tails.map(roof => color_on(tab, camera.project(roof))) == ["other", "other"]
  expect color_on(tab, camera.project(point(0.0, 3.0, 0.3))) == "red"
}

// In a small window, the marker for climbing right lies partly under the one for going straight on.
test "a click on a white marker never lays the climb that's hidden under it" {
  tab = start_race()
  tab.resize(656, 300)
  tab.click("See the whole gorge")
  wait(2s)
  camera = (Viewpoint {}).camera(Gorge(Course.larch.map), point(0.0, 0.0, 0.0), 300.0, 300.0)
  spot = marker_place(camera, line(1, 3, :north, "s")[0]).shifted(7.0, 0.0)
  expect tab.color_at(css("canvas"), spot.x, spot.y).b > 200
  tab.point_at(css("canvas"), spot.x, spot.y)
  tab.pointer_down()
  tab.pointer_up()
  expect shown_headline(tab) == "The Local’s move" and heights(tab)[0] == "Level 0 of 6"
}

test "the gorge is painted in the middle of the canvas" {
  tab = start_race()
  wait(1s)
  expect tab.color_at(css("canvas"), 350.0, 350.0).a == 255
  expect tab.color_at(css("canvas"), 2.0, 2.0).a == 0
}

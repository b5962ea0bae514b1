// Steps and questions that the page's tests share.
import json
import test_tabs { BoundingBox, BrowserTab, css, open_blank_tab, wait }
import ../play/contest { Format }
import ../play/saving { SavedContest }
import ../rules/atlas { Course }
import ../rules/gorge { Gorge }
import ../rules/helpers { line }
import ../scene/camera { Camera, Pixel }
import ../scene/markers { marker_place }
import ../scene/space { point }
import ../scene/viewpoint { Viewpoint }

// A phone has a touch screen, on which the buttons are taller. Without motion the scenery is still,
// and is painted only once.
pub data Device { width: Int, height: Int, is_phone: Bool = true, has_motion: Bool = false }

// Most tests use this one, whose board is 700 pixels square.
pub const laptop = Device { width: 1056, height: 700, is_phone: false, has_motion: true }
pub const desktop = Device { width: 1280, height: 800, is_phone: false }
pub const phone = Device { width: 360, height: 640 }
pub const narrow_window = Device { ..phone, is_phone: false }

// Opens a new tab, which takes up this save, or else whatever another tab last played.
pub fn Device.open(self, save: SavedContest? = none) -> BrowserTab {
  @open_text(save.map(it => json.encode(it)))
}

// Use this only for text that today's page wouldn't write.
pub fn Device.open_text(self, text: Str?) -> BrowserTab {
  tab = open_blank_tab()
  tab.set_frame_rate(3)  // Frames are slow to paint without a GPU.
  if not @has_motion { tab.set_reduced_motion(true) }
  tab.resize(@width, @height)
  if @is_phone { tab.add_touch_screen() }
  if text is not none { tab.store(:local, "race", text) }
  tab.visit("/")
  tab
}

// A step needs a target, and while a dialog is open that's the only one that it can reach.
fn target_at(tab: BrowserTab, spot: Pixel) -> (Text, Pixel) {
  if tab.count(css("dialog")) == 0 { return (css("html"), spot) }
  box = tab.bounding_box(css("dialog"))
  (css("dialog"), spot.shifted(-box.x, -box.y))
}

pub fn move_mouse(tab: BrowserTab, spot: Pixel) {
  (target, within) = target_at(tab, spot)
  tab.point_at(target, within.x, within.y)
}

// Taps or clicks whatever is at that spot of the window.
pub fn Device.press(self, tab: BrowserTab, spot: Pixel) {
  if @is_phone {
    (target, within) = target_at(tab, spot)
    tab.finger_down(target, within.x, within.y)
    tab.finger_up()
  } else {
    move_mouse(tab, spot)
    tab.pointer_down()
    tab.pointer_up()
  }
}

// After you appears where Start the race was clicked, so until a second has passed, a click on it
// would be a stray one of the same run.
pub fn wait_for_the_run_to_end() { wait(1s) }

pub fn spot_on(tab: BrowserTab, target: Str, across: F64 = 0.5, down: F64 = 0.5) -> Pixel {
  box = tab.bounding_box(target)
  Pixel { x: box.x + across * box.width, y: box.y + down * box.height }
}

pub fn saved(tab: BrowserTab) -> SavedContest {
  json.decode<SavedContest>(tab.stored(:session, "race") else panic("nothing was saved"))
}

pub fn start_race(
  rival: Str = "The Local",
  course: Course = :larch,
  format: Format = :one_race,
  device: Device = laptop,
) -> BrowserTab {
  tab = device.open()
  if course != :larch { tab.click(course.title) }
  if format != :one_race { tab.click(format.title) }
  tab.click(rival)
  tab.click("Start the race")
  tab
}

pub fn friends_after(
  keys: Str,
  course: Course = :larch,
  format: Format = :one_race,
  device: Device = laptop,
) -> BrowserTab {
  tab = start_race(rival: "A friend", course: course, format: format, device: device)
  press_keys(tab, keys)
  tab
}

pub fn match_after(keys: Str) -> BrowserTab { friends_after(keys, format: :two_legs) }

// Red has climbed once on Larch Gully, and Raven Falls has been chosen since.
pub fn choosing_another(rival: Str = "A friend") -> BrowserTab {
  tab = start_race(rival: rival)
  tab.press("e")
  for button in ["New race", "Raven Falls"] { tab.click(button) }
  tab
}

pub fn press_keys(tab: BrowserTab, keys: Str) {
  for key in keys.chars { tab.press("{key}") }
}

pub const giving_up = "Give up the race that's under way?"

pub fn heights(tab: BrowserTab) -> List<Text> { tab.texts(css(".standing .height")) }
pub fn shown_prospects(tab: BrowserTab) -> List<Text> { tab.texts(css(".standing .prospects")) }
pub fn shown_points(tab: BrowserTab) -> List<Text> { tab.texts(css(".standing .points")) }
pub fn shown_leg(tab: BrowserTab) -> Text { tab.texts(css(".leg")).join("") }
pub fn shown_headline(tab: BrowserTab) -> Text { tab.texts(css(".report h2")).join("") }
pub fn shown_verdict(tab: BrowserTab) -> Text { tab.texts(css(".verdict")).join("") }
pub fn shown_message(tab: BrowserTab) -> Text { tab.texts(css(".report p")).join("") }

// This is empty in the lobby.
pub fn shown_race(tab: BrowserTab) -> List<Text> { tab.texts(css(".standing, .report h2")) }

// The keys of the moves that are open.
pub fn open_keys(tab: BrowserTab) -> Text {
  tab.texts(css(`.pad button:not([aria-disabled="true"]) kbd`)).join("")
}

// Zooms out, and returns the camera that the page should then have for Larch Gully.
pub fn see_whole_gorge(tab: BrowserTab) -> Camera {
  tab.click("See the whole gorge")
  wait(2s)
  (Viewpoint {}).camera(Gorge(Course.larch.map), point(0.0, 0.0, 0.0), 700.0, 700.0)
}

pub fn point_at_climb_right(tab: BrowserTab) -> Pixel {
  marker = marker_place(see_whole_gorge(tab), line(1, 3, :north, "e")[0])
  tab.point_at(css("canvas"), marker.x, marker.y)
  marker
}

pub fn color_on(tab: BrowserTab, pixel: Pixel) -> Text {
  color = tab.color_at(css("canvas"), pixel.x, pixel.y)
  if color.r > 2 * color.g { "red" } else if color.b > 3 * color.r { "blue" } else { "other" }
}

// Red's route was worked out by hand. It crosses its own track, and climbs on every other move.
pub const red_route = "edwdeseswawawsedwswaqsess"

// Red makes one move of that route, while Blue goes round and round a ring of eight squares.
pub fn play_round(tab: BrowserTab, round: Int) {
  tab.press("{Char(red_route[round])}")
  tab.press(if round % 4 < 2 { "d" } else { "s" })
}

pub fn lies_within(inner: BoundingBox, outer: BoundingBox) -> Bool {
  outer.x <= inner.x
    and inner.x + inner.width <= outer.x + outer.width
    and outer.y <= inner.y
    and inner.y + inner.height <= outer.y + outer.height
}

// The target is wholly in the window and isn't cut off, by its own edge or by the panel's.
pub fn is_in_sight(tab: BrowserTab, device: Device, target: Str) -> Bool {
  window = BoundingBox { x: 0.0, y: 0.0, width: F64(device.width), height: F64(device.height) }
  holder = if tab.count(css("dialog")) > 0 { css("dialog") } else { css(".panel") }
  box = tab.bounding_box(target)
  lies_within(box, window)
    and lies_within(box, tab.bounding_box(holder))
    and not tab.overflows_horizontally(target)
}

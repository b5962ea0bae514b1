import ../rules/atlas { Course }
import ./space { middle_of }

test "zoomed out, every square is on the canvas however it's turned" (
  course: Course,
  dx: i16,
  dy: i8,
) {
  gorge = Gorge(course.map)
  var viewpoint = Viewpoint {}
  viewpoint.follow(F64(dx), F64(dy), 0.5)
  (width, height) = each((900.0, 500.0), (360.0, 500.0))
  camera = viewpoint.camera(gorge, point(0.0, 0.0, 0.0), width, height)
  for square in gorge.squares() {
    pixel = camera.project(middle_of(square, gorge.height(square)))
    expect 0.0 < pixel.x < width and 0.0 < pixel.y < height
  }
}

test "the subject is on the canvas, with room round it once zoomed in" (
  course: Course,
  dx: i16,
  zoom: u8,
) {
  gorge = Gorge(course.map)
  var viewpoint = Viewpoint { zoom: F64(zoom) / 128.0 }
  viewpoint.follow(F64(dx), 0.0, 1.0)
  for square in gorge.squares() {
    subject = middle_of(square, gorge.height(square))
    pixel = viewpoint.camera(gorge, subject, 360.0, 400.0).project(subject)
    room = 60.0 * min(viewpoint.zoom, 1.0)
    expect room < pixel.x < 360.0 - room and room < pixel.y < 400.0 - room
  }
}

// How far a followed square is from the nearest edge of a phone's canvas, after a drag.
fn room_round(gorge: Gorge, square: track.Square, dx: Int, zoom: F64) -> F64 {
  var viewpoint = Viewpoint { zoom }
  viewpoint.follow(F64(dx), 0.0, 1.0)
  subject = middle_of(square, gorge.height(square))
  pixel = viewpoint.camera(gorge, subject, 360.0, 400.0).project(subject)
  min(min(pixel.x, 360.0 - pixel.x), min(pixel.y, 400.0 - pixel.y))
}

test "there's room round the subject when Larch Gully is seen from the side" {
  (gorge, zoom) = (Gorge(Course.larch.map), 109.0 / 128.0)
  expect gorge.squares().all(square => room_round(gorge, square, -139, zoom) > 60.0 * zoom)
}

test "there's room round every square that's followed, all through a full turn of the board" {
  gorge = Gorge(each(Course.larch, Course.raven, Course.corkscrew).map)
  for dx in -450..450 {
    for square in gorge.squares() { expect room_round(gorge, square, dx, 1.0) > 60.0 }
  }
}

expect (Viewpoint { yaw: 0.0 }).bearing(:east) == 90
expect (Viewpoint { yaw: 0.0 }).bearing(:north) == 0

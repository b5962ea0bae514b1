// Looks down on the model from an angle, without perspective.
import ./space { Point, point }

// A place on the canvas, in CSS pixels.
pub data Pixel { x: F64, y: F64 }

pub fn Pixel.shifted(self, dx: F64, dy: F64) -> Pixel { Pixel { x: @x + dx, y: @y + dy } }
pub fn Pixel.distance(self, other: Pixel) -> F64 { (@x - other.x).hypot(@y - other.y) }

pub type Camera {
  focus: Point,
  middle: Pixel,
  // This is in pixels to a square.
  pub readonly scale: F64,
  right: Point,
  up: Point,
  pub readonly toward_eye: Point,
}

// `focus` is drawn at `middle`. A `yaw` of 0 looks up the gorge, and `tilt` is the angle down.
pub fn Camera.new(focus: Point, middle: Pixel, yaw: F64, tilt: F64, scale: F64) -> Camera {
  right = point(yaw.cos(), yaw.sin(), 0.0)
  up = point(-yaw.sin() * tilt.sin(), yaw.cos() * tilt.sin(), tilt.cos())
  Camera { focus, middle, scale, right, up, toward_eye: right.cross(up) }
}

pub fn Camera.project(self, place: Point) -> Pixel {
  offset = place.minus(@focus)
  @middle.shifted(offset.dot(@right) * @scale, -offset.dot(@up) * @scale)
}

test "looking up the gorge, east is to the right, and north and height both go up the screen" {
  camera = Camera(point(0.0, 0.0, 0.0), Pixel { x: 100.0, y: 100.0 }, 0.0, 30.0.to_radians(), 10.0)
  expect camera.project(point(1.0, 2.0, 0.0)).distance(Pixel { x: 110.0, y: 90.0 }) < 0.01
  expect camera.project(point(0.0, 0.0, 1.0)).distance(Pixel { x: 100.0, y: 91.34 }) < 0.01
  expect camera.toward_eye.y < 0.0 and camera.toward_eye.z > 0.0
}

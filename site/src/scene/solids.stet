// The simple solids that cars and buildings are made of.
import math { tau }
import ./color { Color }
import ./sketch { Sketch }
import ./space { Point, point }

// Where something stands, and which way it faces. A shorter `forward` makes it shorter, and `girth`
// scales its width and height.
pub data Pose { origin: Point, forward: Point, left: Point, girth: F64 }

pub fn Pose.new(origin: Point, forward: Point, girth: F64 = 1.0) -> Pose {
  Pose { origin, forward, left: point(-forward.y, forward.x, 0.0).unit(), girth }
}

pub fn Pose.at(self, ahead: F64, left: F64, up: F64) -> Point {
  @origin.plus(@forward.times(ahead)).plus(@left.times(left * @girth)).raised(up * @girth)
}

// This is 1 if the eye sees the left side, and -1 if it sees the right.
pub fn Pose.near_side(self, sketch: Sketch) -> F64 {
  if @left.dot(sketch.camera.toward_eye) > 0.0 { 1.0 } else { -1.0 }
}

// A cross section is a list of corners, each of which is so far to the left and so far up.
pub fn oblong(half_width: F64, bottom: F64, top: F64) -> List<(F64, F64)> {
  [(-half_width, bottom), (half_width, bottom), (half_width, top), (-half_width, top)]
}

pub fn roof(half_width: F64, bottom: F64, top: F64) -> List<(F64, F64)> {
  [(-half_width, bottom), (half_width, bottom), (half_width * 0.4, top), (-half_width * 0.4, top)]
}

pub fn barrel(radius: F64, height: F64) -> List<(F64, F64)> {
  List.filled_by(10, i => {
    angle = F64(i) * tau / 10.0
    (radius * angle.cos(), height + radius * angle.sin())
  })
}

// A solid that has the same cross section all the way from `back` to `front`.
pub fn draw_prism(
  edit sketch: Sketch,
  pose: Pose,
  back: F64,
  front: F64,
  section: [(F64, F64)],
  color: Color,
) {
  rear = section.map(((left, up)) => pose.at(back, left, up))
  nose = section.map(((left, up)) => pose.at(front, left, up))
  for i in 0..section.size {
    next = (i + 1) % section.size
    sketch.face([rear[i], rear[next], nose[next], nose[i]], color)
  }

  sketch.face(nose, color)
  sketch.face(rear.reversed(), color)
}

// A square window in whichever side wall shows.
pub fn draw_window(
  edit sketch: Sketch,
  pose: Pose,
  ahead: F64,
  half_width: F64,
  sill: F64,
  color: Color,
) {
  wall = half_width * pose.near_side(sketch)
  corners = oblong(0.045, sill, sill + 0.085).map(((along, up)) => pose.at(ahead + along, wall, up))
  sketch.patch(corners, color)
}

// The engine, its smoke and the coaches.
import ../rules/game { Side }
import ./color { Color, brass, cream, hex, ink }
import ./sketch { Sketch }
import ./solids { Pose, barrel, draw_prism, draw_window, oblong, roof }

const half_width = 0.15
const glass = hex(0x35506b)

pub fn livery(side: Side) -> Color {
  if side == :red { hex(0xdc4433) } else { hex(0x2f74d0) }
}

pub fn draw_coach(edit sketch: Sketch, pose: Pose, color: Color) {
  draw_chassis(edit sketch, pose, [-0.28, -0.17, 0.17, 0.28], ink)
  draw_prism(edit sketch, pose, -0.41, 0.41, oblong(half_width, 0.08, 0.17), color)
  draw_prism(edit sketch, pose, -0.41, 0.41, oblong(half_width, 0.17, 0.3), cream)
  for i in 0..5 {
    draw_window(edit sketch, pose, F64(i - 2) * 0.15, half_width, 0.185, glass)
  }

  draw_prism(edit sketch, pose, -0.43, 0.43, roof(half_width + 0.01, 0.3, 0.35), color)
}

pub fn draw_engine(edit sketch: Sketch, pose: Pose, color: Color) {
  draw_chassis(edit sketch, pose, [-0.26, -0.08, 0.1, 0.28], brass)
  is_approaching = pose.forward.dot(sketch.camera.toward_eye) > 0.0
  if is_approaching { draw_cab(edit sketch, pose, color) }
  draw_boiler(edit sketch, pose, color, is_approaching)
  if not is_approaching { draw_cab(edit sketch, pose, color) }
}

fn draw_chassis(edit sketch: Sketch, pose: Pose, axles: [F64], wheel: Color) {
  sketch.line([pose.at(-0.52, 0.0, 0.09), pose.at(0.5, 0.0, 0.09)], 0.05, ink)
  draw_prism(edit sketch, pose, -0.4, 0.44, oblong(0.14, 0.04, 0.11), ink)
  for axle in axles {
    sketch.ball(pose.at(axle, 0.13 * pose.near_side(sketch), 0.05), 0.042, wheel)
  }
}

fn draw_cab(edit sketch: Sketch, pose: Pose, color: Color) {
  draw_prism(edit sketch, pose, -0.42, -0.12, oblong(0.17, 0.11, 0.39), color)
  draw_window(edit sketch, pose, -0.26, 0.17, 0.25, cream)
  draw_prism(edit sketch, pose, -0.46, -0.09, roof(0.19, 0.39, 0.44), ink)
}

fn draw_boiler(edit sketch: Sketch, pose: Pose, color: Color, is_approaching: Bool) {
  var rings = [(-0.12, 0.2, color), (0.2, 0.24, brass), (0.24, 0.42, ink)]
  if not is_approaching { rings.reverse() }
  for (back, front, paint) in rings {
    draw_prism(edit sketch, pose, back, front, barrel(0.125, 0.22), paint)
  }

  if is_approaching { sketch.ball(pose.at(0.43, 0.0, 0.23), 0.045, cream) }
  sketch.line([pose.at(0.06, 0.0, 0.35), pose.at(0.06, 0.0, 0.38)], 0.1, brass)
  sketch.line([pose.at(0.32, 0.0, 0.35), pose.at(0.32, 0.0, 0.47)], 0.09, ink)
  sketch.ball(pose.at(0.32, 0.0, 0.48), 0.05, brass)
}

pub fn draw_smoke(edit sketch: Sketch, pose: Pose, seconds: F64) {
  for puff in 0..7 {
    age = (seconds * 0.35 + F64(puff) / 7.0).floor_mod(1.0)
    sway = 0.12 * age * (F64(puff) * 2.4).sin()
    middle = pose.at(0.32 - 0.6 * age * age, sway, 0.56 + 0.85 * age)
    sketch.ball(middle, 0.05 + 0.15 * age, hex(0xffffff).faded(0.75 * (1.0 - age)))
  }
}

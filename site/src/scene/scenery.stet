// The trees and peaks on the walls, and the station. None of it gets in a train's way.
import math { tau }
import ../rules/gorge { Gorge }
import ../rules/track { steps_per_level }
import ./color { Color, brass, cream, hex, ink }
import ./land { Column, columns, corner, snow, snow_line }
import ./sketch { Sketch }
import ./solids { Pose, draw_prism, oblong }
import ./space { Point, middle_of, noise, point }

const pine = hex(0x2f6b4c)
const larch = hex(0xdba63f)
const granite = hex(0xa9a3ad)
const tiles = hex(0x2f6f62)

pub fn draw_wilds(edit sketch: Sketch, gorge: Gorge) {
  for column in columns(gorge, sketch.camera.toward_eye) {
    if not column.is_wall { continue }
    sketch.move_to(column.square, 0.0)
    if column.level < snow_line {
      draw_trees(edit sketch, column)
    } else if not column.is_sunk {
      draw_peak(edit sketch, column)
    }
  }
}

fn draw_trees(edit sketch: Sketch, column: Column) {
  (x, y) = (column.square.x, column.square.y)
  ground = middle_of(column.square, column.level * steps_per_level)
  spread = point(noise(x, y, 40) * 0.5 - 0.25, 0.22, 0.0)
  var trees = [(ground.plus(spread), noise(x, y, 41)), (ground.minus(spread), noise(x, y, 42))]
  trees.sort_by(tree => tree.0.dot(sketch.camera.toward_eye))
  for (foot, vigor) in trees {
    if vigor < 0.25 { continue }
    height = (0.45 + 0.55 * vigor) * (if column.is_sunk { 0.6 } else { 1.0 })
    color = if 0.5 < vigor < 0.66 { larch } else { pine }
    draw_spire(
      edit sketch,
      ring(foot.raised(0.05), 0.26 * height, 5),
      foot.raised(0.7 * height),
      color,
    )
    draw_spire(
      edit sketch,
      ring(foot.raised(0.42 * height), 0.19 * height, 5),
      foot.raised(height),
      color,
    )
  }
}

fn draw_peak(edit sketch: Sketch, column: Column) {
  foot = List.filled_by(4, i => corner(column.square, i, column.level))
  tip = foot[0].toward(foot[2], 0.5)
    .raised(0.35 + 1.1 * noise(column.square.x, column.square.y, 43))
  draw_spire(edit sketch, foot, tip, granite)
  draw_spire(edit sketch, foot.map(it => it.toward(tip, 0.3)), tip, snow)
}

// It's open on every side, since a train may come in from any of them.
pub fn draw_station(edit sketch: Sketch, gorge: Gorge, flag: Color, seconds: F64) {
  floor = middle_of(gorge.station(), gorge.summit())
  pose = Pose(floor, point(0.0, -1.0, 0.0))
  sketch.move_to(gorge.station(), floor.z - 0.03)
  draw_prism(edit sketch, pose, -0.48, 0.48, oblong(0.48, -0.04, 0.0), cream)
  for post in ring(floor, 0.56, 4) {
    is_near = post.minus(floor).dot(sketch.camera.toward_eye) > 0.0
    sketch.move_to(gorge.station(), floor.z + (if is_near { 0.6 } else { -0.01 }))
    sketch.line([post, post.raised(0.85)], 0.06, tiles.mixed(ink, 0.5))
  }

  sketch.move_to(gorge.station(), floor.z + 0.85)
  draw_prism(edit sketch, pose, -0.48, 0.48, oblong(0.48, 0.78, 0.88), brass)
  draw_spire(edit sketch, ring(floor.raised(0.88), 0.76, 4), floor.raised(1.3), tiles)
  draw_clock_tower(edit sketch, pose)
  draw_flag(edit sketch, floor.raised(1.8), flag, seconds)
}

fn draw_clock_tower(edit sketch: Sketch, pose: Pose) {
  draw_prism(edit sketch, pose, -0.15, 0.15, oblong(0.15, 1.18, 1.56), cream)
  if pose.forward.dot(sketch.camera.toward_eye) > 0.3 {
    sketch.ball(pose.at(0.15, 0.0, 1.35), 0.085, ink)
    hands = [pose.at(0.15, 0.0, 1.42), pose.at(0.15, 0.0, 1.35), pose.at(0.15, 0.05, 1.35)]
    sketch.line(hands, 0.02, cream)
  }

  draw_spire(edit sketch, ring(pose.origin.raised(1.56), 0.28, 4), pose.origin.raised(1.84), tiles)
}

fn draw_flag(edit sketch: Sketch, foot: Point, color: Color, seconds: F64) {
  flutter = (seconds * 4.0).sin()
  tip = foot.plus(point(0.55, 0.1 * flutter, 0.38 + 0.03 * flutter))
  sketch.patch([foot.raised(0.22), tip, foot.raised(0.55)], color)
  sketch.line([foot, foot.raised(0.56)], 0.025, ink)
}

fn ring(middle: Point, radius: F64, count: Size) -> List<Point> {
  List.filled_by(count, i => {
    angle = (F64(i) + 0.5) * tau / F64(count)
    middle.plus(point(radius * angle.cos(), radius * angle.sin(), 0.0))
  })
}

fn draw_spire(edit sketch: Sketch, foot: [Point], tip: Point, color: Color) {
  for i in 0..foot.size {
    sketch.face([foot[i], foot[(i + 1) % foot.size], tip], color)
  }
}

// One side's train as it's shown, which may be partway through a move.
import ../rules/game { Side }
import ../rules/gorge { Gorge }
import ../rules/track { Piece }
import ./cars { draw_coach, draw_engine, draw_smoke, livery }
import ./color { ink }
import ./curve { along, along_line }
import ./rails { draw_piece, draw_trestle }
import ./sketch { Sketch }
import ./solids { Pose }
import ./space { Point, middle_of }

// `line` is all the track that this side has laid, and `engine_at` is a position along it.
pub data ShownTrain { side: Side, cars: Int, line: List<Piece>, engine_at: F64 }

pub fn ShownTrain.engine(self) -> Point { along_line(@line, @engine_at) }

pub fn draw_train(edit sketch: Sketch, gorge: Gorge, train: ShownTrain, seconds: F64) {
  draw_track(edit sketch, gorge, train)
  for car in 0..train.cars {
    pose = place_car(edit sketch, train.line, train.engine_at - F64(car))
    if car > 0 {
      draw_coach(edit sketch, pose, livery(train.side))
    } else {
      draw_engine(edit sketch, pose, livery(train.side))
      sketch.move_to(pose.origin.square(), pose.origin.z + 1.0)
      draw_smoke(edit sketch, pose, seconds)
    }
  }
}

// Track fades away behind the tail, to show that it's free.
fn draw_track(edit sketch: Sketch, gorge: Gorge, train: ShownTrain) {
  tail_at = train.engine_at - F64(train.cars - 1)
  for i, piece in train.line {
    behind = max(tail_at - F64(i), 0.0)
    if behind >= 3.0 or F64(i) >= train.engine_at + 1.0 { continue }
    if behind < 1.0 { draw_trestle(edit sketch, gorge, piece, 1.0 - behind) }
    sketch.move_to(piece.square, along(piece, 0.5).z - 0.002 * behind)
    opacity = max(1.0 - 0.7 * behind, 0.45 - 0.15 * behind)
    draw_piece(edit sketch, piece, livery(train.side).mixed(ink, 0.45), opacity)
  }
}

// A car rests on two bogies. While it spans two squares, it's painted with the nearer one.
fn place_car(edit sketch: Sketch, line: [Piece], position: F64) -> Pose {
  (first, last) = (position.floor().to_int_clamped(), position.ceil().to_int_clamped())
  step = middle_of(line[last].square, 0).minus(middle_of(line[first].square, 0))
  nearer = line[if step.dot(sketch.camera.toward_eye) > 0.0 { last } else { first }]
  sketch.move_to(nearer.square, along(nearer, 0.5).z + 0.3)

  (back, front) = (along_line(line, position - 0.25), along_line(line, position + 0.25))
  Pose(back.toward(front, 0.5), front.minus(back).times(2.0), girth: 0.87)
}

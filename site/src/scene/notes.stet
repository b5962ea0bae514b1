// Marks that are drawn over the model to explain it.
import ../play/wording { levels }
import ../rules/game { Side }
import ../rules/gorge { Gorge }
import ../rules/track { Piece, Square, steps_per_level }
import ./cars { livery }
import ./color { cream, ink }
import ./curve { along, path_of }
import ./sketch { Sketch }
import ./space { middle_of, point }

const smallest_print = 7.0

// With fewer pixels to a square than this, a tag for every climb would bury the route.
const smallest_for_half_levels = 30.0

pub type Note =
  // A way that a train could go.
  | route(side: Side, pieces: List<Piece>)
  // The way that a train came.
  | trail(side: Side, pieces: List<Piece>)
  // A train's pieces, which are numbered by the moves that they'll take to clear.
  | countdown(pieces: List<Piece>)

pub fn draw_note(edit sketch: Sketch, gorge: Gorge, note: Note) {
  sketch.move_to_front()
  match note {
    :route(side, pieces) => draw_route(edit sketch, gorge, side, pieces)
    :trail(side, pieces) => {
      for piece in pieces {
        sketch.move_to(piece.square, along(piece, 0.5).z + 0.01)
        sketch.line(path_of(piece), 0.08, livery(side))
      }
    }
    :countdown(pieces) => {
      for i, piece in pieces {
        middle = sketch.camera.project(along(piece, 0.5).raised(0.3))
        sketch.add(:disc(middle, 8.5, ink.faded(0.85)))
        sketch.add(:label(middle.shifted(0.0, 0.5), "{i + 1}", 11.0, cream))
      }
    }
  }
}

// Each piece's middle dot stands on a post from the ground, and a tag gives the level where
// the route starts and after each climb.
fn draw_route(edit sketch: Sketch, gorge: Gorge, side: Side, pieces: [Piece]) {
  // The two routes often run together, so each keeps to its own side.
  left = if side == :red { 0.07 } else { -0.07 }
  for piece in pieces {
    top = along(piece, 0.5, left: left)
    foot = point(top.x, top.y, middle_of(piece.square, gorge.height(piece.square)).z)
    sketch.move_to(piece.square, foot.z)
    sketch.line([foot, top], 0.025, livery(side).faded(0.6))
  }

  // One route's dots mustn't hide the other's numbers.
  sketch.move_to_front(height: -1.0)
  for dot in pieces.flat_map(
    piece => [0.17, 0.5, 0.83].map(share => along(piece, share, left: left))
  ) {
    sketch.ball(dot, 0.06, cream)
    sketch.ball(dot, 0.043, livery(side))
  }

  sketch.move_to_front()
  has_room = sketch.camera.scale >= smallest_for_half_levels
  for i, piece in pieces {
    is_news = piece.move.grade == :climb and (has_room or piece.top() % steps_per_level == 0)
    if i > 0 and not is_news { continue }
    end = sketch.camera.project(along(piece, 1.0, left: 2.5 * left))
    sketch.tag(end, levels(piece.top()), livery(side))
  }
}

// Writes its level on each terrace, at the top of the cliff.
pub fn draw_levels(edit sketch: Sketch, gorge: Gorge) {
  size = sketch.camera.scale * 0.19
  if size < smallest_print { return }
  for y in 1..gorge.length {
    square = Square { x: gorge.width - 3, y }
    height = gorge.height(square)
    if height <= gorge.height(square.toward(:south)) { continue }
    sketch.move_to(square, -0.3)
    middle = sketch.camera.project(middle_of(square, height))
    sketch.add(:label(middle, "Level {levels(height)}", size, ink.faded(0.7)))
  }
}

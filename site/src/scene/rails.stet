// Track, and the trestles that carry it.
import ../rules/gorge { Gorge }
import ../rules/track { Piece }
import ./color { Color, hex, ink }
import ./curve { along, path_of }
import ./sketch { Sketch }
import ./space { Point, middle_of, point }

const half_deck = 0.21
const half_gauge = 0.1

// A trestle's legs stand wide enough for a train to pass between them.
const half_stance = 0.27

const ballast = hex(0xe9dcc3)
const timber = hex(0x6d4c39)

pub fn draw_piece(edit sketch: Sketch, piece: Piece, girder: Color, opacity: F64) {
  edges = [path_of(piece, left: half_deck), path_of(piece, left: -half_deck)]
  sketch.lines(edges.map(edge => edge.map(it => it.raised(-0.03))), 0.08, girder.faded(opacity))
  sketch.patch(outline(piece), ballast.faded(opacity))
  sleepers = List.filled_by(5, i => across(piece, 0.1 + 0.2 * F64(i), 0.15))
  sketch.lines(sleepers, 0.04, timber.faded(0.7 * opacity))
  rails = [path_of(piece, left: half_gauge), path_of(piece, left: -half_gauge)]
  sketch.lines(rails, 0.025, ink.faded(opacity))
}

// The legs and the shadow show which square a bridge is over, and how high it is.
pub fn draw_trestle(edit sketch: Sketch, gorge: Gorge, piece: Piece, opacity: F64) {
  ground = middle_of(piece.square, gorge.height(piece.square))
  sketch.move_to(piece.square, ground.z - 0.02)
  sketch.patch(outline(piece).map(it => point(it.x, it.y, ground.z)), ink.faded(0.16 * opacity))
  if piece.top() == gorge.height(piece.square) { return }

  beam = across(piece, 0.95, half_stance).map(it => it.raised(-0.05))
  just_under_deck = along(piece, 0.5).z - 0.01
  for top in beam {
    // Any train below passes in front of the far leg, and behind the near one.
    foot = point(top.x, top.y, ground.z)
    is_near = top.minus(beam[0].toward(beam[1], 0.5)).dot(sketch.camera.toward_eye) > 0.0
    sketch.move_to(piece.square, if is_near { just_under_deck } else { ground.z - 0.01 })
    sketch.line([foot, top], 0.035, timber.faded(opacity))
  }

  sketch.move_to(piece.square, just_under_deck)
  sketch.line(beam, 0.05, timber.faded(opacity))
}

pub fn outline(piece: Piece) -> List<Point> {
  path_of(piece, left: half_deck) + path_of(piece, left: -half_deck).reversed()
}

fn across(piece: Piece, share: F64, reach: F64) -> List<Point> {
  [along(piece, share, left: reach), along(piece, share, left: -reach)]
}

// Where the middle of the track runs, within a piece and along a line of them.
import math { pi }
import ../rules/track { Heading, Piece }
import ./space { Point, middle_of, point, step_height }

pub fn direction(heading: Heading) -> Point { point(F64(heading.dx), F64(heading.dy), 0.0) }

// `share` runs from 0, where a train comes onto the piece, to 1, where it leaves. A point can be
// some way to the `left` of the middle.
pub fn along(piece: Piece, share: F64, left: F64 = 0.0) -> Point {
  (enters, leaves) = (direction(piece.enters), direction(piece.leaves()))
  start = middle_of(piece.square, piece.base).minus(enters.times(0.5))
  (sine, cosine) = ((share * pi / 2.0).sin(), (share * pi / 2.0).cos())
  (offset, forward) = if piece.move.turn == :straight {
    (enters.times(share), enters)
  } else {
    (
      enters.times(sine / 2.0).plus(leaves.times((1.0 - cosine) / 2.0)),
      enters.times(cosine).plus(leaves.times(sine)),
    )
  }

  rise = F64(piece.top() - piece.base) * step_height * share
  start.plus(offset).plus(point(-forward.y * left, forward.x * left, rise))
}

// Enough points along a piece to draw it smoothly.
pub fn path_of(piece: Piece, left: F64 = 0.0) -> List<Point> {
  parts = if piece.move.turn == :straight { 1 } else { 7 }
  List.filled_by(parts + 1, i => along(piece, F64(i) / F64(parts), left: left))
}

// A whole number is the middle of the piece at that position.
pub fn along_line(line: [Piece], position: F64) -> Point {
  index = position.round().to_int_clamped(0, line.size - 1)
  along(line[index], position - F64(index) + 0.5)
}

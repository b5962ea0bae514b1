import ../rules/helpers { line }
import ../rules/track { Move, Square }

test "both rails meet the next piece's" (enters: Heading, first: Move, second: Move) {
  piece = Piece { square: Square { x: 2, y: 3 }, enters, base: 1, move: first }
  left = each(-0.1, 0.1)
  gap = along(piece, 1.0, left: left).minus(along(piece.then(second), 0.0, left: left))
  expect gap.length() < 0.0001
}

test "a climbing left curve ends on the west edge, one step higher" {
  end = along(line(2, 3, :north, "q")[0], 1.0)
  expect end.minus(point(1.5, 3.0, step_height)).length() < 0.0001
}

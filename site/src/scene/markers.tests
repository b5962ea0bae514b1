import ../rules/track { Heading, Square, all_moves }

test "each marker picks its own move, from any side" (enters: Heading, degrees: u16) {
  camera =
    Camera(point(0.0, 0.0, 0.0), Pixel { x: 0.0, y: 0.0 }, F64(degrees).to_radians(), 0.66, 56.0)
  pieces = all_moves.map(move => Piece { square: Square { x: 0, y: 0 }, enters, base: 0, move })
  offers = pieces.map(piece => Offer { piece, is_open: piece.move != all_moves[0] })
  for offer in offers {
    picked = marker_at(camera, offers, marker_place(camera, offer.piece).shifted(4.0, 4.0))
    expect (picked == offer.piece.move) == offer.is_open
  }

  expect marker_at(camera, offers, Pixel { x: 200.0, y: 0.0 }) is none
}

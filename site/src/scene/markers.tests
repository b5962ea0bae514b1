import ../rules/atlas { Course }
import ../rules/track { Heading, Square, all_moves }
import ./viewpoint { Viewpoint }

test "each marker picks its own move, from any side" (enters: Heading, degrees: u16) {
  camera =
    Camera(point(0.0, 0.0, 0.0), Pixel { x: 0.0, y: 0.0 }, F64(degrees).to_radians(), 0.66, 56.0)
  pieces = all_moves.map(move => Piece { square: Square { x: 0, y: 0 }, enters, base: 0, move })
  offers = pieces.map(piece => Offer { piece, is_open: piece.move != all_moves[0] })
  for offer in offers {
    picked = marker_at(camera, offers, marker_place(camera, offer.piece).shifted(4.0, 4.0))
    expect (picked == offer.piece.move) == offer.is_open
  }

  expect marker_at(camera, offers, Pixel { x: 200.0, y: 0.0 }) is none
}

test "a click picks the marker that's painted on top there, in any view" (
  enters: Heading,
  considered: Move?,
  dx: i16,
  dy: i8,
  zoom: u8,
) {
  gorge = Gorge(Course.corkscrew.map)
  var viewpoint = Viewpoint { zoom: F64(zoom) / 128.0 }
  viewpoint.follow(F64(dx), F64(dy), 1.0)
  camera = viewpoint.camera(gorge, point(3.0, 1.0, 0.0), 360.0, 300.0)
  pieces = all_moves.map(move => Piece { square: Square { x: 3, y: 1 }, enters, base: 0, move })
  offers =
    pieces.map(piece => Offer { piece, is_open: true, is_considered: piece.move == considered })
  var sketch = Sketch(camera)
  draw_offers(edit sketch, gorge, offers)
  discs = sketch.painting_order().filter_map(position => {
    :disc(middle, size, _) = sketch.shapes[position] else return none
    some((middle, size))
  })

  for piece in pieces {
    for i in 0..81 {
      spot = marker_place(camera, piece).shifted(F64(i % 9 - 4) * 2.9, F64(i / 9 - 4) * 2.9)
      on_top = discs.last_where(((middle, size)) => middle.distance(spot) <= size) else continue
      picked = pieces.first_where(it => it.move == marker_at(camera, offers, spot))
      expect picked.map(it => marker_place(camera, it)) == on_top.0
    }
  }
}

test "only a marker that earns points is tagged +2" {
  camera = Camera(point(0.0, 0.0, 0.0), Pixel { x: 0.0, y: 0.0 }, 0.0, 0.66, 56.0)
  pieces =
    all_moves.map(move => Piece { square: Square { x: 3, y: 1 }, enters: :north, base: 2, move })
  offers =
    pieces.map(piece => Offer { piece, is_open: true, earns_points: piece.move.grade == :level })
  var sketch = Sketch(camera)
  draw_offers(edit sketch, Gorge(Course.larch.map), offers)
  expect sketch.shapes.count(shape => shape is :label(_, "+2", _, _)) == 3
}

// The pieces that a player can lay next, and the round markers that choose them on the board.
import ../play/points { bridge_points }
import ../rules/gorge { Gorge }
import ../rules/track { Move, Piece }
import ./camera { Camera, Pixel }
import ./color { Color, brass, cream, hex, ink }
import ./curve { along, direction, path_of }
import ./rails { draw_piece }
import ./sketch { Sketch }
import ./space { middle_of, point }

const danger = hex(0xc0182b)
const reward = hex(0x1c7a43)
const rim = 1.5

pub data Offer {
  piece: Piece,
  is_open: Bool,
  is_risky: Bool = false,
  is_considered: Bool = false,
  earns_points: Bool = false,
}

pub fn draw_offers(edit sketch: Sketch, gorge: Gorge, offers: [Offer]) {
  first = offers.first() else return
  draw_site(edit sketch, gorge, first.piece)
  if offers.first_where(offer => offer.is_considered) is some(offer) {
    sketch.move_to(offer.piece.square, along(offer.piece, 0.5).z)
    draw_piece(edit sketch, offer.piece, paint(offer), if offer.is_open { 1.0 } else { 0.6 })
  }

  sketch.move_to_front()
  for offer in offers {
    if offer.is_open {
      sketch.line(path_of(offer.piece), 0.04, paint(offer).faded(0.9))
    }
  }

  // A tag goes under the markers, so that it never hides one.
  for offer in offers {
    if offer.earns_points { draw_bonus(edit sketch, offer) }
  }

  for offer in offers {
    if offer.is_open { draw_marker(edit sketch, offer) }
  }
}

// The move whose marker shows under the pointer, or else the nearest, if any is near enough.
pub fn marker_at(camera: Camera, offers: [Offer], pointer: Pixel) -> Move? {
  open = offers.filter(offer => offer.is_open)
  on_top = open.last_where(offer => {
    marker_place(camera, offer.piece).distance(pointer) <= face_radius(camera, offer) + rim
  })

  if on_top is some(offer) { return offer.piece.move }
  nearest = try open.min_by(offer => marker_place(camera, offer.piece).distance(pointer))
  is_near = marker_place(camera, nearest.piece).distance(pointer) <= radius(camera) + 8.0
  if is_near { nearest.piece.move } else { none }
}

// A marker is just past the end of its piece, and a climb's is stacked on the level one's.
pub fn marker_place(camera: Camera, piece: Piece) -> Pixel {
  beyond = middle_of(piece.square, piece.base).plus(direction(piece.leaves()).times(0.88))
  lift = if piece.move.grade == :climb { 2.1 * radius(camera) } else { 0.0 }
  camera.project(beyond).shifted(0.0, -lift)
}

fn radius(camera: Camera) -> F64 { (camera.scale * 0.16).clamp(9.0, 17.0) }

fn face_radius(camera: Camera, offer: Offer) -> F64 {
  radius(camera) * (if offer.is_considered { 1.25 } else { 1.0 })
}

fn paint(offer: Offer) -> Color {
  if not offer.is_open { return danger }
  if offer.piece.move.grade == :climb { brass } else { cream }
}

// Lights up the square that the next piece will be over.
fn draw_site(edit sketch: Sketch, gorge: Gorge, piece: Piece) {
  ground = middle_of(piece.square, gorge.height(piece.square))
  corners = [(-0.4, -0.4), (0.4, -0.4), (0.4, 0.4), (-0.4, 0.4)]
  sketch.move_to(piece.square, ground.z - 0.02)
  sketch.patch(corners.map(((x, y)) => ground.plus(point(x, y, 0.0))), cream.faded(0.45))
  sketch.line([ground, middle_of(piece.square, piece.base)], 0.02, cream.faded(0.7))
}

fn draw_marker(edit sketch: Sketch, offer: Offer) {
  camera = sketch.camera
  middle = marker_place(camera, offer.piece)
  size = face_radius(camera, offer)
  end = along(offer.piece, 1.0)
  sketch.add(:lines([[camera.project(end), middle]], 0.04 * camera.scale, paint(offer)))
  sketch.add(:disc(middle, size + rim, ink))
  sketch.add(:disc(middle, size, paint(offer)))
  if offer.is_risky {
    sketch.add(:label(middle.shifted(0.0, 1.0), "!", size * 1.5, ink))
  } else {
    (from, to) = (camera.project(end), camera.project(end.plus(direction(offer.piece.leaves()))))
    sketch.add(:polygon(arrowhead(middle, size, (to.y - from.y).atan2(to.x - from.x)), ink))
  }
}

fn draw_bonus(edit sketch: Sketch, offer: Offer) {
  beside = face_radius(sketch.camera, offer) + 11.0
  sketch.tag(
    marker_place(sketch.camera, offer.piece).shifted(beside, 0.0),
    "+{bridge_points}",
    reward,
  )
}

fn arrowhead(middle: Pixel, size: F64, angle: F64) -> List<Pixel> {
  [(0.0, 0.68), (2.35, 0.68), (3.14, 0.2), (-2.35, 0.68)].map(((turn, reach)) => {
    middle.shifted(size * reach * (angle + turn).cos(), size * reach * (angle + turn).sin())
  })
}

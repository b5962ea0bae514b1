// The floor of the gorge and the walls round it, with a band of rock for each level.
import ../rules/gorge { Gorge }
import ../rules/track { Heading, Square, steps_per_level }
import ./color { Color, cream, hex, ink }
import ./sketch { Sketch }
import ./space { Point, blend, noise, point, step_height }

// The walls are this many squares thick. They're only scenery, and lie outside the board.
const wall_thickness = 2

// The level of the model's underside.
const underside = -1

pub const snow_line = 7

const strata = [hex(0xc98a5e), hex(0xe3b483), hex(0xd39a6a), hex(0xecc99b)]
const bedrock = hex(0x8a6450)
const meadow = hex(0x8dba68)
const upland = hex(0xd5d596)
const forest_floor = hex(0x5f8f58)
pub const snow = hex(0xf6f8fb)

pub data Column { square: Square, level: Int, is_wall: Bool, is_sunk: Bool }

pub fn columns(gorge: Gorge, toward_eye: Point) -> List<Column> {
  var found = List<Column>()
  for y in 0..gorge.length + wall_thickness {
    for x in -wall_thickness..gorge.width + wall_thickness {
      square = Square { x, y }
      level = level_at(gorge, square, toward_eye)
      if level > underside {
        is_sunk = sinking(gorge, square, toward_eye) > 0.5
        found.push(Column { square, level, is_wall: not gorge.has(square), is_sunk })
      }
    }
  }

  found
}

fn level_at(gorge: Gorge, square: Square, toward_eye: Point) -> Int {
  inside = nearest_inside(gorge, square)
  depth = max((square.x - inside.x).abs(), square.y - inside.y)
  floor = gorge.height(inside) / steps_per_level
  if square.y < 0 or depth > wall_thickness { return underside }
  if depth == 0 { return floor }

  slope = blend(2.0, F64(gorge.summit() / steps_per_level), F64(inside.y) / F64(gorge.length))
  full = max(slope, F64(floor)) + F64(depth) * (0.6 + noise(square.x, square.y, 1) * 0.5)
  stump = F64(if depth == 1 { floor } else { underside })
  blend(full, stump, sinking(gorge, square, toward_eye)).round().to_int_clamped()
}

// A wall sinks as it comes round toward the eye, so that it doesn't hide the race.
fn sinking(gorge: Gorge, square: Square, toward_eye: Point) -> F64 {
  inside = nearest_inside(gorge, square)
  (dx, dy) = ((square.x - inside.x).clamp(-1, 1), (square.y - inside.y).clamp(-1, 1))
  facing = max(F64(dx) * toward_eye.x, F64(dy) * toward_eye.y)
  ((facing - 0.08) * 6.0).clamp(0.0, 1.0)
}

fn nearest_inside(gorge: Gorge, square: Square) -> Square {
  Square { x: square.x.clamp(0, gorge.width - 1), y: square.y.clamp(0, gorge.length - 1) }
}

// A square's corners are numbered counterclockwise from the southwest. Each is nudged a little at
// each level, so that the rock looks hewn.
pub fn corner(square: Square, number: Int, level: Int) -> Point {
  x = square.x + [0, 1, 1, 0][number % 4]
  y = square.y + [0, 0, 1, 1][number % 4]
  point(
    F64(x) - 0.57 + 0.14 * noise(x, y, level * 2),
    F64(y) - 0.57 + 0.14 * noise(x, y, level * 2 + 1),
    F64(level * steps_per_level) * step_height,
  )
}

pub fn draw_land(edit sketch: Sketch, gorge: Gorge) {
  toward_eye = sketch.camera.toward_eye
  for column in columns(gorge, toward_eye) {
    sketch.move_to(column.square, -1.0)
    top = List.filled_by(4, i => corner(column.square, i, column.level))
    var rims = List<List<Point>>()
    for side, heading in [Heading.south, Heading.east, Heading.north, Heading.west] {
      neighbor = level_at(gorge, column.square.toward(heading), toward_eye)
      for level in neighbor..column.level { draw_band(edit sketch, column.square, side, level) }
      if neighbor < column.level { rims.push([top[side], top[(side + 1) % 4]]) }
    }

    // Without a rim, a drop that faces away from the eye couldn't be seen.
    sketch.patch(top, turf(column))
    if not rims.is_empty() { sketch.lines(rims, 0.035, turf(column).mixed(ink, 0.25)) }
  }
}

fn draw_band(edit sketch: Sketch, square: Square, side: Int, level: Int) {
  corners = [
    corner(square, side, level),
    corner(square, side + 1, level),
    corner(square, side + 1, level + 1),
    corner(square, side, level + 1),
  ]
  sketch.face(corners, if level < 0 { bedrock } else { strata[level % strata.size] })
}

// The floor is checkered, so that squares can be counted.
fn turf(column: Column) -> Color {
  altitude = F64(column.level) / 9.0
  if column.is_wall {
    return if column.level >= snow_line { snow } else { forest_floor.mixed(upland, altitude * 0.4) }
  }

  grass = meadow.mixed(upland, altitude)
  if (column.square.x + column.square.y) % 2 == 0 { grass } else { grass.mixed(cream, 0.16) }
}

// The ground that the race is run over.
import ./track { Piece, Square, steps_per_level }

// Without this limit, a train could gain all its height at the mouth of the gorge, where nobody
// would get in its way.
pub const tallest_trestle = 3 * steps_per_level

// `rows` has each square's height, starting from the mouth of the gorge.
pub type Gorge { pub readonly width: Size, pub readonly length: Size, rows: List<List<Size>> }
  claim @width >= 1 and @length >= 1 and @rows.size == @length
  claim every row in @rows { row.size == @width }

// Why the gorge itself has no place for a piece.
pub type Obstacle = wall | rock | too_tall | above_summit

// Reads a map that has the summit on its first row, and a digit for each square's level.
pub fn Gorge.new(map: Str) -> Gorge {
  rows = map.lines().reversed().map(line => line.bytes.map(digit_height))
  width = rows[0].size
  if width == 0 or rows.any(row => row.size != width) { panic("a map has to be a rectangle") }
  Gorge { width, length: rows.size, rows }
}

fn digit_height(digit: u8) -> Size {
  level = digit.to_digit(10) else panic("a map may only have digits")
  Int(level) * steps_per_level
}

pub fn Gorge.has(self, square: Square) -> Bool {
  0 <= square.x < @width and 0 <= square.y < @length
}

pub fn Gorge.squares(self) -> List<Square> {
  List.filled_by(@width * @length, i => Square { x: i % @width, y: i / @width })
}

pub fn Gorge.height(self, square: Square) -> Size {
  require @has(square)

  @rows[square.y][square.x]
}

// The station is in the middle of the last row.
pub fn Gorge.station(self) -> Square { Square { x: @width / 2, y: @length - 1 } }

pub fn Gorge.summit(self) -> Size { @height(@station()) }

pub fn Gorge.obstacle(self, piece: Piece) -> Obstacle? {
  claim (result is none) == holds(self, piece)

  if not @has(piece.square) { return :wall }
  floor = @height(piece.square)
  if piece.base < floor { return :rock }
  if piece.top() > @summit() { return :above_summit }
  if piece.top() - floor > tallest_trestle { return :too_tall }
  none
}

pub spec fn holds(gorge: Gorge, piece: Piece) -> Bool {
  gorge.has(piece.square)
    and gorge.height(piece.square) <= piece.base
    and piece.top() <= min(gorge.summit(), gorge.height(piece.square) + 6)
}

// Pieces of track, how one follows another, and when two may share a square.
//
// Every height in the rules is counted in steps. A climbing piece gains one step, which is half
// a level.

pub const steps_per_level = 2

pub type Turn = left | straight | right
pub type Grade = level | climb

// What a player chooses on each turn.
pub data Move { turn: Turn, grade: Grade }

pub const all_moves: List<Move> = [
  Move { turn: :left, grade: :climb },
  Move { turn: :straight, grade: :climb },
  Move { turn: :right, grade: :climb },
  Move { turn: :left, grade: :level },
  Move { turn: :straight, grade: :level },
  Move { turn: :right, grade: :level },
]

// North is up the gorge.
pub table Heading | dx: Int | dy: Int {
  north           | 0       | 1
  east            | 1       | 0
  south           | 0       | -1
  west            | -1      | 0
}

pub table turned(heading: Heading, turn: Turn) -> Heading {
  _      | :straight => heading
  :north | :left     => :west
  :north | :right    => :east
  :east  | :left     => :north
  :east  | :right    => :south
  :south | :left     => :east
  :south | :right    => :west
  :west  | :left     => :south
  :west  | :right    => :north
}

pub data Square { x: Int, y: Int }

pub fn Square.toward(self, heading: Heading) -> Square {
  Square { x: @x + heading.dx, y: @y + heading.dy }
}

// A piece fills one square. A train comes onto it heading `enters`, at the height `base`.
pub data Piece { square: Square, enters: Heading, base: Size, move: Move }

pub fn Piece.leaves(self) -> Heading { turned(@enters, @move.turn) }

pub fn Piece.top(self) -> Int {
  if @move.grade == :climb { @base + 1 } else { @base }
}

// The square where the next piece will lie, whichever piece that is.
pub fn Piece.ahead(self) -> Square { @square.toward(@leaves()) }

// Climbing is allowed only after a level piece.
pub fn Piece.allows(self, move: Move) -> Bool { move.grade == :level or @move.grade == :level }

// The piece that `move` lays at the end of this one.
pub fn Piece.then(self, move: Move) -> Piece {
  claim result.move == move
  claim follows(self, result) == @allows(move)

  Piece { square: @ahead(), enters: @leaves(), base: @top(), move }
}

// Whether the rails run on from one piece to the next, without two climbs in a row.
pub fn follows(first: Piece, next: Piece) -> Bool {
  next.square == first.ahead()
    and next.enters == first.leaves()
    and next.base == first.top()
    and not (first.move.grade == :climb and next.move.grade == :climb)
}

// Two pieces may share a square only if all of one is a full level above all of the other.
pub fn are_clear(a: Piece, b: Piece) -> Bool {
  // The harm to rule out is that some end of one piece is within a level of some end of the other.
  spec is_too_close = any here in [a.base, a.top()] {
    any there in [b.base, b.top()] { -2 < here - there < 2 }
  }

  claim result == not (a.square == b.square and is_too_close)

  a.square != b.square or a.base - b.top() >= steps_per_level or b.base - a.top() >= steps_per_level
}

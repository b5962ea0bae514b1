// A short way to write track in tests.
import ./track { Heading, Move, Piece, Square, Turn }

// Reads moves such as "sLr". The letters are left, straight and right, and a capital climbs.
pub fn moves(letters: Str) -> List<Move> {
  letters.bytes.map(letter => {
    turn: Turn = match letter {
      'l' | 'L' => :left
      'r' | 'R' => :right
      else => :straight
    }

    Move { turn, grade: if letter is 'A'..='Z' { :climb } else { :level } }
  })
}

pub fn move(letter: Str) -> Move { moves(letter)[0] }

// The pieces that `letters` lay, of which the first is at `x` and `y`.
pub fn line(x: Int, y: Int, enters: Heading, letters: Str, base: Int = 0) -> List<Piece> {
  var pieces: List<Piece> = [Piece { square: Square { x, y }, enters, base, move: move(letters) }]
  for next in moves(letters[1..]) { pieces.push(pieces[pieces.size - 1].then(next)) }
  pieces
}

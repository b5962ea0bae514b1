// A short way to write track in tests.
import random
import ./atlas { Course }
import ./game { Game }
import ./gorge { Gorge }
import ./track { Heading, Move, Piece, Square, Turn, all_moves }
import ./train { Train }

// Reads moves as the keys that a player presses for them. From left to right, "qwe" climb and "asd"
// stay level.
pub fn keyed(keys: Str) -> List<Move> {
  keys.bytes.map(key => all_moves["qweasd".bytes.find(key) else panic("that key lays no track")])
}

pub fn move(key: Str) -> Move { keyed(key)[0] }

// The pieces that `keys` lay, of which the first is at `x` and `y`.
pub fn line(x: Int, y: Int, enters: Heading, keys: Str, base: Int = 0) -> List<Piece> {
  var pieces: List<Piece> = [Piece { square: Square { x, y }, enters, base, move: move(keys) }]
  for next in keyed(keys[1..]) { pieces.push(pieces[pieces.size - 1].then(next)) }
  pieces
}

// A flat basin, with the station two levels up at (2, 5).
pub const basin = "22222\n00000\n00000\n00000\n00000\n00000"

// A game in which Red is to move.
pub fn position(red: [Piece], blue: [Piece], map: Str = basin) -> Game {
  mover = Train.standing_on(red) else panic("Red can't stand there")
  waiter = Train.standing_on(blue) else panic("Blue can't stand there")
  Game.between(Gorge(map), :red, mover, waiter) else panic("the trains don't fit")
}

// The game after both sides have made these moves in turn.
pub fn played(start: Game, keys: Str) -> Game {
  var game = start
  for next in keyed(keys) {
    if not game.play(next) { panic("a move was refused") }
  }

  game
}

// A race that's still going after some random moves. A move that ends it is taken back, with a few
// before it.
pub fn drawn_game(course: Course, seed: Int) -> Game {
  var history: List<Game> = [course.start(:red)], rng = random.new(seed)
  for _ in 0..rng.below(400) {
    game = history[history.size - 1]
    legal = game.legal_moves()
    next = game.after(legal[rng.below(legal.size)]) else panic("a legal move was refused")
    if next.outcome() is none {
      history.push(next)
    } else {
      history.truncate(max(1, history.size - rng.below(6)))
    }
  }

  history[history.size - 1]
}

// A race between two trains, and the one way that it can change.
import ./gorge { Gorge, Obstacle, holds }
import ./track { Move, Piece, all_moves, are_clear }
import ./train { Train }

pub table Side | label: Str {
  red          | "Red"
  blue         | "Blue"
}

pub fn Side.other(self) -> Side {
  if self == :red { :blue } else { :red }
}

// Why a move can't be made. `moves` is how many that train needs to get out of the way.
pub type Refusal = too_steep | terrain(Obstacle) | blocked(by: Side, moves: Size)

// A train can't pass its turn, so one that has no move is stranded, and the other wins.
pub type Ending = arrived | stranded
pub data Outcome { winner: Side, ending: Ending }

// `mover` is the train of the side whose turn it is. The two trains swap after each move.
pub type Game {
  pub readonly gorge: Frozen<Gorge>,
  pub readonly turn: Side,
  pub readonly mover: Train,
  pub readonly waiter: Train,
}
  // Wherever one train crosses the other, there's a full level between them.
  claim every a in @mover.pieces {
    every b in @waiter.pieces { are_clear(a, b) }
  }
  // No car is ever outside the gorge, inside the rock or too high.
  claim every piece in @mover.pieces { holds(@gorge, piece) }
  claim every piece in @waiter.pieces { holds(@gorge, piece) }
  // The turn never comes back to an engine that has reached the station.
  claim @mover.engine().square != @gorge.station()

// Returns none if the trains are in the rock or in each other's way, or the mover has already won.
pub fn Game.between(gorge: Gorge, turn: Side, mover: Train, waiter: Train) -> Game? {
  if mover.engine().square == gorge.station() { return none }
  if not mover.pieces.all(piece => gorge.obstacle(piece) is none) { return none }
  if not waiter.pieces.all(piece => gorge.obstacle(piece) is none) { return none }
  if not mover.pieces.all(a => waiter.pieces.all(b => are_clear(a, b))) { return none }
  Game { gorge: Frozen.of(gorge), turn, mover, waiter }
}

pub fn Game.train(self, side: Side) -> read Train {
  if side == @turn { @mover } else { @waiter }
}

// A move is legal unless a car will be in its way. It makes no difference whose track was there
// before, so the place that a tail has left is free for either side.
pub spec fn is_legal(game: Game, move: Move) -> Bool {
  laid = game.mover.engine().then(move)
  (move.grade == :level or game.mover.engine().move.grade == :level)
    and holds(game.gorge, laid)
    and (every i in 1..game.mover.cars { are_clear(game.mover.pieces[i], laid) })
    and (every piece in game.waiter.pieces { are_clear(piece, laid) })
}

pub spec fn has_arrived(game: Game, side: Side) -> Bool {
  game.train(side).engine().square == game.gorge.station()
}

// Whether the side to move has lost for want of a move. It hasn't if its rival has already won.
pub spec fn is_stranded(game: Game) -> Bool {
  not has_arrived(game, game.turn.other()) and every move: Move { not is_legal(game, move) }
}

// Whether the game would accept this move now.
pub spec fn can_play(game: Game, move: Move) -> Bool {
  is_legal(game, move) and not has_arrived(game, game.turn.other())
}

pub fn Game.refusal(self, move: Move) -> Refusal? {
  claim (result is none) == is_legal(self, move)

  engine = @mover.engine()
  if not engine.allows(move) { return :too_steep }
  laid = engine.then(move)
  if @gorge.obstacle(laid) is some(obstacle) { return :terrain(obstacle) }
  own = @mover.moves_to_clear(laid)
  if own > 1 { return :blocked(@turn, own) }
  rival = @waiter.moves_to_clear(laid)
  if rival > 0 { return :blocked(@turn.other(), rival) }
  none
}

pub fn Game.legal_moves(self) -> List<Move> {
  claim every move: Move { result.has(move) == is_legal(self, move) }

  all_moves.filter(move => @refusal(move) is none)
}

pub fn Game.outcome(self) -> Outcome? {
  claim (result is none) == any move: Move { can_play(self, move) }

  // A side wins by arriving exactly when its engine is at the station.
  claim every side: Side {
    (result == Outcome { winner: side, ending: :arrived }) == has_arrived(self, side)
  }

  // The only other way to win is for the other side to be stranded on its turn.
  claim every side: Side {
    (result == Outcome { winner: side, ending: :stranded }) == (side != @turn and is_stranded(self))
  }

  winner = @turn.other()
  if @waiter.engine().square == @gorge.station() { return Outcome { winner, ending: :arrived } }
  if all_moves.any(move => @refusal(move) is none) { return none }
  Outcome { winner, ending: :stranded }
}

// A move drops the tail's piece, adds the new one and hands over the turn, and does nothing else.
pub spec fn leads_to(before: Game, move: Move, after: Game) -> Bool {
  after.waiter.pieces == before.mover.pieces[1..] + [before.mover.engine().then(move)]
    and after.waiter.cars == before.mover.cars
    and identical(after.mover, before.waiter)
    and identical(after.gorge, before.gorge)
    and after.turn != before.turn
}

// Returns false, and changes nothing, if the move isn't legal or the race is over.
pub fn Game.play(edit self, move: Move) -> Bool {
  spec before = old self
  claim result == can_play(before, move)
  claim if not result { identical(self, before) }
  claim if result { leads_to(before, move, self) }

  if @waiter.engine().square == @gorge.station() or @refusal(move) is not none { return false }
  var moved = @mover
  moved.advance(move)
  self = Game { gorge: @gorge, turn: @turn.other(), mover: @waiter, waiter: moved }
  true
}

// The game as it would be after a move, or none if that can't be made.
pub fn Game.after(self, move: Move) -> Game? {
  claim (result is not none) == can_play(self, move)
  claim if result is some(later) { leads_to(self, move, later) }

  var next = self
  if next.play(move) { next } else { none }
}

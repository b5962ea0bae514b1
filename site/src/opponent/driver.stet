// The page's three drivers, and how they choose a move.
import random { Rng }
import ../rules/game { Game, Side, can_play }
import ../rules/track { Move }
import ./distances { Distances, unreachable }
import ./lookahead { lead, won }
import ./routes { find_route }

// `foresight` is how many moves a driver plays out in its head. `dawdle` is the chance that it
// takes any safe move in place of the quickest. One that `cuts_in` also tries to hold up its rival,
// or to strand it, where the others only keep out of traps.
pub table Driver | title: Str | foresight: Int | dawdle: F64 | cuts_in: Bool {
  local          | "Local"    | 5              | 0.3         | false
  mail           | "Mail"     | 7              | 0.0         | false
  express        | "Express"  | 7              | 0.0         | true
}

// Earlier fields matter more, and larger is better.
type Rating { fate: Int, has_route: Bool, advantage: Int, haste: Int, flair: Bool }
Rating is Ordered

pub fn Driver.choose(self, game: Game, distances: Distances, edit rng: Rng) -> Move? {
  // The page would wait for ever if there were no move, and panic if the game refused it.
  claim (result is none) == (game.outcome() is not none)
  claim if result is some(move) { can_play(game, move) }

  @choose_among(game.legal_moves(), game, distances, edit rng)
}

pub fn Driver.choose_among(
  self,
  take moves: List<Move>,
  game: Game,
  distances: Distances,
  edit rng: Rng,
) -> Move? {
  claim (result is not none) == any move in old moves { can_play(game, move) }
  claim if result is some(move) { (old moves).has(move) and can_play(game, move) }

  // Shuffling settles ties, so that races differ.
  rng.shuffle(edit moves)
  is_dawdling = rng.chance(@dawdle)
  rated =
    moves.filter_map(move => some((move, @rate(try game.after(move), distances, is_dawdling))))
  rated.max_by(((_, rating)) => rating)?.0
}

// Rates a position for the side that has just moved.
fn Driver.rate(self, game: Game, distances: Distances, is_dawdling: Bool) -> Rating {
  outlook = -lead(game, distances, @foresight)
  route = find_route(game, game.turn.other(), distances)
  length = route?.size else unreachable
  Rating {
    fate: if outlook <= -won or (@cuts_in and outlook >= won) { outlook } else { 0 },
    has_route: route is not none,
    advantage: if @cuts_in { outlook - length } else { 0 },
    haste: if is_dawdling { 0 } else { -length },
    flair: is_about_to_cross(game),
  }
}

// Other things being equal, a driver likes to go over a train.
fn is_about_to_cross(game: Game) -> Bool {
  ahead = game.waiter.engine().ahead()
  Side.all.any(side => game.train(side).pieces.any(piece => piece.square == ahead))
}

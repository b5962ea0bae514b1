// A route takes no account of what the rival will lay next. This plays out both sides' best moves
// for a few turns, to see the traps and the chances to cut in.
import ../rules/game { Game }
import ../rules/track { all_moves }
import ./distances { Distances, unreachable }

// No lead in moves comes near this score, which means that the race is won.
pub const won = 10 * unreachable

// How many moves ahead the side to move will be, once `depth` more have been made.
pub fn lead(game: Game, distances: Distances, depth: Int) -> Int {
  search(game, distances, depth, -2 * won, 2 * won)
}

// This is negamax. It stops weighing a position once its score is outside `low` and `high`, since
// one side or the other would then have avoided it.
fn search(game: Game, distances: Distances, depth: Int, low: Int, high: Int) -> Int {
  if game.outcome() is not none { return -won - depth }
  if depth == 0 {
    return distances.from(game.waiter.engine()) - distances.from(game.mover.engine())
  }

  var best = low
  for move in all_moves {
    next = game.after(move) else continue
    best = max(best, -search(next, distances, depth - 1, -high, -best))
    if best >= high { break }
  }

  best
}

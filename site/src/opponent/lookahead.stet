// A route takes no account of what the rival will lay next. This plays out both sides' best moves
// for a few turns, to see the traps and the chances to cut in.
import ../play/points { Stakes }
import ../rules/game { Game }
import ../rules/track { Move, all_moves }
import ./distances { Distances }
import ./scoring { Scoring, won }

// Whether the side to move can win within `depth` moves, counting both sides', whatever the other
// does.
pub spec fn can_force_a_win(game: Game, depth: Int) -> Bool {
  decreases depth

  depth > 0 and any move: Move { game.after(move) is some(next) and is_lost(next, depth - 1) }
}

// Whether the side to move has lost, or can be made to within `depth` moves.
pub spec fn is_lost(game: Game, depth: Int) -> Bool {
  decreases depth

  every move: Move {
    if game.after(move) is some(next) { depth > 0 and can_force_a_win(next, depth - 1) }
  }
}

// How many moves ahead the side to move will be, once `depth` more have been made. For points, the
// bridges that are laid meanwhile count too.
pub fn lead(game: Game, distances: Distances, depth: Size, stakes: Stakes = :race) -> Int {
  proved require Scoring(stakes).lasts_for(depth)
  claim if distances.are_exact(game.gorge) {
    (result >= won) == can_force_a_win(game, depth) and (result <= -won) == is_lost(game, depth)
  }

  search(game, distances, depth, Scoring(stakes), -2 * won, 2 * won)
}

// This is negamax. It stops weighing a position once its score is outside `low` and `high`, since
// one side or the other would then have avoided it.
fn search(
  game: Game,
  distances: Distances,
  depth: Size,
  scoring: Scoring,
  low: Int,
  high: Int,
) -> Int {
  proved require scoring.lasts_for(depth)

  spec is_exact = distances.are_exact(game.gorge)
  claim if is_exact and low < won <= high { (result >= won) == can_force_a_win(game, depth) }
  claim if is_exact and low <= -won < high { (result <= -won) == is_lost(game, depth) }

  if game.outcome() is not none { return scoring.of_a_loss(game, distances, depth) }
  if depth == 0 { return scoring.of_a_lead(game, distances) }

  rivals_scoring = scoring.after_a_move(game)
  var best = low
  for at, move in all_moves {
    invariant if is_exact and low < won <= high {
      (best >= won) == any tried in all_moves[..at] {
        game.after(tried) is some(later) and is_lost(later, depth - 1)
      }
    }

    invariant if is_exact and low <= -won < high {
      (best <= -won) == every tried in all_moves[..at] {
        if game.after(tried) is some(later) { can_force_a_win(later, depth - 1) }
      }
    }

    next = game.after(move) else continue
    best = max(best, -search(next, distances, depth - 1, rivals_scoring, -high, -best))
    if best >= high { break }
  }

  best
}

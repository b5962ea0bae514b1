// A route takes no account of what the rival will lay next. This plays out both sides' best moves
// for a few turns, to see the traps and the chances to cut in.
import ../play/points {
  Stakes, bridge_points, is_about_to_go_over, is_at_a_bridge, points_for_winning,
}
import ../rules/game { Game }
import ../rules/track { Move, all_moves }
import ./distances { Distances, unreachable }

// No lead in moves comes near this score, which means that the race is won.
pub const won = 10 * unreachable

// This is more than either side can gain by bridges in the moves that are played out.
const most_in_hand = 100

// Whether the side to move can win within `depth` moves, counting both sides', whatever the other
// does.
pub spec fn can_force_a_win(game: Game, depth: Int) -> Bool {
  decreases depth

  depth > 0 and any move: Move { game.after(move) is some(next) and is_lost(next, depth - 1) }
}

// Whether the side to move has lost, or can be made to within `depth` moves.
pub spec fn is_lost(game: Game, depth: Int) -> Bool {
  decreases depth

  every move: Move {
    if game.after(move) is some(next) { depth > 0 and can_force_a_win(next, depth - 1) }
  }
}

// How many moves ahead the side to move will be, once `depth` more have been made. A move of lead
// is worth a point at the finish, so for points, the bridges that are laid meanwhile count too.
pub fn lead(game: Game, distances: Distances, depth: Size, stakes: Stakes = :race) -> Int {
  proved require stakes == :race or bridge_points * depth <= most_in_hand
  claim if distances.are_exact(game.gorge) {
    (result >= won) == can_force_a_win(game, depth) and (result <= -won) == is_lost(game, depth)
  }

  search(game, distances, depth, stakes, 0, -2 * won, 2 * won)
}

// This is negamax. It stops weighing a position once its score is outside `low` and `high`, since
// one side or the other would then have avoided it. `in_hand` is how many more points the side to
// move has had for bridges than its rival, on the way here.
fn search(
  game: Game,
  distances: Distances,
  depth: Size,
  stakes: Stakes,
  in_hand: Int,
  low: Int,
  high: Int,
) -> Int {
  proved require if stakes == :race {
    in_hand == 0
  } else {
    in_hand.abs() + bridge_points * depth <= most_in_hand
  }

  spec is_exact = distances.are_exact(game.gorge)
  claim if is_exact and low < won <= high { (result >= won) == can_force_a_win(game, depth) }
  claim if is_exact and low <= -won < high { (result <= -won) == is_lost(game, depth) }

  if game.outcome() is not none {
    if stakes == :race { return -won - depth }

    // A loss is still worse than anything else. Its margin matters more than how soon it comes.
    margin = points_for_winning(game, distances) - in_hand
    return -won - 10 * (most_in_hand + margin) - depth
  }

  earned = if stakes == :points and is_at_a_bridge(game) { bridge_points } else { 0 }
  if depth == 0 {
    // Both engines' next squares are settled, so a bridge that either is about to lay counts now.
    is_bridged =
      stakes == :points and is_about_to_go_over(game.waiter.engine(), game.mover.pieces[1..])
    conceded = if is_bridged { bridge_points } else { 0 }
    moves_ahead = distances.from(game.waiter.engine()) - distances.from(game.mover.engine())
    return moves_ahead + in_hand + earned - conceded
  }

  var best = low
  for at, move in all_moves {
    invariant if is_exact and low < won <= high {
      (best >= won) == any tried in all_moves[..at] {
        game.after(tried) is some(later) and is_lost(later, depth - 1)
      }
    }

    invariant if is_exact and low <= -won < high {
      (best <= -won) == every tried in all_moves[..at] {
        if game.after(tried) is some(later) { can_force_a_win(later, depth - 1) }
      }
    }

    next = game.after(move) else continue
    best = max(best, -search(next, distances, depth - 1, stakes, -(in_hand + earned), -high, -best))
    if best >= high { break }
  }

  best
}

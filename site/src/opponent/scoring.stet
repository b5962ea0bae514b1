// What a position is worth to the side to move, in one race and in a match. A score is counted in
// moves of lead, and a move of lead is worth a point at the finish.
import ../play/points {
  Stakes, bridge_points, is_about_to_go_over, is_at_a_bridge, points_for_winning,
}
import ../rules/game { Game }
import ./distances { Distances, unreachable }

// No lead in moves comes near this score, which means that the race is won.
pub const won = 10 * unreachable

// This is more than either side can gain by bridges in the moves that are played out.
const most_in_hand = 100

// This is more than the number of moves that any driver plays out. So at a leg's end, one point of
// margin outweighs any difference in how soon that end comes.
pub const weight_of_a_point = 10

// `in_hand` is how many more points the side to move has had for bridges than its rival, in the
// moves that have been played out.
pub type Scoring = for_the_race | for_points(in_hand: Int)

pub fn Scoring.new(stakes: Stakes) -> Scoring {
  if stakes == :points { :for_points(0) } else { :for_the_race }
}

// Whether the points in hand will stay within their limit for this many more moves.
pub spec fn Scoring.lasts_for(self, depth: Int) -> Bool {
  if self is :for_points(in_hand) { in_hand.abs() + bridge_points * depth <= most_in_hand }
}

// The rival's scoring, once the side to move has laid its piece.
pub fn Scoring.after_a_move(self, game: Game) -> Scoring {
  match self {
    :for_the_race => :for_the_race
    :for_points(in_hand) => :for_points(-(in_hand + about_to_earn(game)))
  }
}

// The side to move has lost, with `depth` moves still to play out. That's worse than anything else,
// and the sooner the worse.
pub fn Scoring.of_a_loss(self, game: Game, distances: Distances, depth: Size) -> Int {
  proved require game.outcome() is not none

  match self {
    :for_the_race => -won - depth
    :for_points(in_hand) => {
      // Adding `most_in_hand` keeps it a loss, even for a side that's ahead on points.
      margin = points_for_winning(game, distances) - in_hand
      -won - weight_of_a_point * (most_in_hand + margin) - depth
    }
  }
}

// The race goes on, but no more of it will be played out.
pub fn Scoring.of_a_lead(self, game: Game, distances: Distances) -> Int {
  moves_ahead = distances.from(game.waiter.engine()) - distances.from(game.mover.engine())
  match self {
    :for_the_race => moves_ahead

    // Both engines' next squares are settled, so a bridge that either is about to lay counts now.
    :for_points(in_hand) => moves_ahead + in_hand + about_to_earn(game) - about_to_concede(game)
  }
}

fn about_to_earn(game: Game) -> Int {
  if is_at_a_bridge(game) { bridge_points } else { 0 }
}

// The mover's tail will have left by the time its rival lays a piece.
fn about_to_concede(game: Game) -> Int {
  if is_about_to_go_over(game.waiter.engine(), game.mover.pieces[1..]) { bridge_points } else { 0 }
}

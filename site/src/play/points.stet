// What a side earns in one leg of a match.
//
// No count is kept as a leg goes on. It's worked out from the leg's moves, so there's nothing for
// Undo or a reload to get out of step.
import ../opponent/distances { Distances, can_arrive, counts_the_fewest_moves }
import ../rules/game { Game, Side, can_play, has_arrived, is_stranded }
import ../rules/track { Move, Piece }
import ./race { Race }

pub const bridge_points = 2
const most_for_a_finish = 10

// What a side is playing for. One race only has to be won, but a leg of a match earns points.
pub type Stakes = race | points

// Both of these are in points.
pub data Score { bridges: Int, finish: Int }

// Whether the next piece will have a rival's car beneath it. Its square and its base are already
// settled, so that's the same for every move.
pub fn is_at_a_bridge(game: Game) -> Bool {
  claim every move: Move {
    if can_play(game, move) { result == is_bridge(game, move) }
  }

  is_about_to_go_over(game.mover.engine(), game.waiter.pieces)
}

pub fn is_about_to_go_over(engine: Piece, cars: [Piece]) -> Bool {
  (square, height) = (engine.ahead(), engine.top())
  cars.any(car => car.square == square and car.top() < height)
}

// A bridge is a piece that's laid a full level or more over one of the rival's cars.
pub spec fn is_bridge(game: Game, move: Move) -> Bool {
  laid = game.mover.engine().then(move)
  any car in game.waiter.pieces { car.square == laid.square and car.top() + 2 <= laid.base }
}

// What `side` earns for bridges while these moves are made from `game`.
pub spec fn earned_by_bridges(game: Game, moves: [Move], side: Side) -> Int {
  decreases moves.size

  move = moves.first() else return 0
  next = game.after(move) else return 0
  earned = if game.turn == side and is_bridge(game, move) { 2 } else { 0 }
  earned + earned_by_bridges(next, moves[1..], side)
}

// A winner earns the fewest moves that the loser would have needed on an empty board, up to 10, or
// 10 if the loser is stranded. Nobody else earns anything for the finish.
pub spec fn is_earned_by_finish(game: Game, side: Side, points: Int) -> Bool {
  if is_stranded(game) and side != game.turn { return points == 10 }
  if not has_arrived(game, side) { return points == 0 }
  loser = game.train(side.other()).engine()
  1 <= points <= 10
    and not can_arrive(game.gorge, loser, points - 1)
    and (points == 10 or can_arrive(game.gorge, loser, points))
}

pub spec fn has_earned(race: Race, side: Side, score: Score) -> Bool {
  score.bridges == earned_by_bridges(race.setup.course.start(race.setup.first), race.moves, side)
    and is_earned_by_finish(race.game, side, score.finish)
}

pub fn score(race: Race, side: Side) -> Score {
  claim has_earned(race, side, result)

  // Nobody loses points, and a side that hasn't won gets nothing for the finish.
  claim result.bridges >= 0 and result.finish >= 0
  claim (result.finish > 0) == (race.game.outcome()?.winner == side)

  has_won = race.game.outcome()?.winner == side
  Score {
    bridges: points_for_bridges(race.setup.course.start(race.setup.first), race.moves, side),
    finish: if has_won { points_for_winning(race.game, Distances(race.game.gorge)) } else { 0 },
  }
}

fn points_for_bridges(start: Game, moves: [Move], side: Side) -> Int {
  claim result == earned_by_bridges(start, moves, side) and result >= 0

  var game = start, points = 0
  for at, move in moves {
    invariant points >= 0
    invariant points + earned_by_bridges(game, moves[at..], side)
      == earned_by_bridges(start, moves, side)

    if game.turn == side and is_at_a_bridge(game) { points += bridge_points }
    if not game.play(move) { panic("a race has only legal moves") }
  }

  points
}

// The winner of a race that's over is the side that has just moved.
pub fn points_for_winning(game: Game, distances: Distances) -> Int {
  proved require game.outcome() is not none
  claim if distances.are_exact(game.gorge) {
    1 <= result <= 10 and is_earned_by_finish(game, game.turn.other(), result)
  }

  proof counts_the_fewest_moves(distances, game.gorge, game.mover.engine())
  if game.waiter.engine().square != game.gorge.station() { return most_for_a_finish }
  min(distances.from(game.mover.engine()), most_for_a_finish)
}

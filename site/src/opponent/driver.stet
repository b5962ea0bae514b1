// The page's three drivers, and how they choose a move.
import random { Rng }
import ../play/points { Stakes }
import ../play/signals { is_sure_to_strand, leaves_a_move_open, open_moves, signal }
import ../rules/game { Game, Side, can_play }
import ../rules/track { Move, Piece }
import ./distances { Distances, unreachable }
import ./lookahead { can_force_a_win, is_lost, lead }
import ./routes { find_route, gets_through }
import ./scoring { weight_of_a_point, won }

// `foresight` is how many moves a driver plays out in its head. `dawdle` is the chance that it
// takes any safe move in place of the quickest. One that `cuts_in` also tries to hold up its rival,
// or to strand it, and plays a match for points. The others only keep out of traps.
pub table Driver | title: Str | foresight: Int | dawdle: F64 | cuts_in: Bool {
  local          | "Local"    | 5              | 0.3         | false
  mail           | "Mail"     | 7              | 0.0         | false
  express        | "Express"  | 7              | 0.0         | true
}

// The claims below go only as far as a driver's foresight. That's at least the five moves that a
// person is shown by "!".
claim every driver: Driver { driver.foresight >= 5 }

// However far a driver looks, a quicker win never outweighs a point of margin.
claim every driver: Driver { driver.foresight < weight_of_a_point }

// Earlier fields matter more, and larger is better.
type Rating { fate: Int, has_route: Bool, advantage: Int, haste: Int, flair: Bool }
Rating is Ordered

// What a driver has against a route. Any will do for the Local, the Mail counts its moves, and the
// Express adds its rival's lead to those, which in a match includes bridges.
pub spec fn Driver.cost(
  self,
  game: Game,
  distances: Distances,
  stakes: Stakes,
  route: [Piece],
) -> Int {
  match self {
    :local => 0
    :mail => route.size
    :express => route.size + lead(game, distances, @foresight, stakes: stakes)
  }
}

// Whether a driver is right to move to `taken` when it could have moved to `passed`.
pub spec fn Driver.may_prefer(
  self,
  taken: Game,
  passed: Game,
  distances: Distances,
  stakes: Stakes,
) -> Bool {
  // It walks into a trap that it can foresee only if the other move is a trap too.
  if can_force_a_win(passed, @foresight) { return true }
  if can_force_a_win(taken, @foresight) { return false }

  // The Express never passes up a win that it can foresee.
  if self == :express and is_lost(taken, @foresight) { return true }
  if self == :express and is_lost(passed, @foresight) { return false }

  // Otherwise a driver gives up a usable route only for another usable one that costs no more.
  forgone = find_route(passed, passed.turn.other(), distances) else return true
  route = find_route(taken, taken.turn.other(), distances) else return false
  @cost(taken, distances, stakes, route) <= @cost(passed, distances, stakes, forgone)
}

// The same question, asked of two moves.
pub spec fn Driver.may_choose(
  self,
  chosen: Move,
  other: Move,
  game: Game,
  distances: Distances,
  stakes: Stakes,
) -> Bool {
  taken = game.after(chosen) else return false
  passed = game.after(other) else return true
  @may_prefer(taken, passed, distances, stakes)
}

pub fn Driver.choose(
  self,
  game: Game,
  distances: Distances,
  edit rng: Rng,
  stakes: Stakes = :race,
) -> Move? {
  // The page would wait for ever if there were no move, and panic if the game refused it.
  claim terminates
  claim (result is none) == (game.outcome() is not none)
  claim if result is some(move) { can_play(game, move) }

  // However badly it stands, it only makes a move that would be open to a person.
  claim if result is some(move) { signal(game, move).is_open() }

  claim if result is some(move) and distances.are_exact(game.gorge) {
    every other: Move { @may_choose(move, other, game, distances, stakes) }
  }

  proof if game.outcome() is none { leaves_a_move_open(game) }
  proof dead_ends_are_traps(game, @foresight)
  @choose_among(open_moves(game), game, distances, stakes, edit rng)
}

// A driver loses nothing by leaving out the dead ends.
proof fn dead_ends_are_traps(game: Game, depth: Int) {
  require depth > 0
  claim every move: Move {
    if is_sure_to_strand(game, move) and game.after(move) is some(next) {
      can_force_a_win(next, depth)
    }
  }
}

fn Driver.choose_among(
  self,
  take moves: List<Move>,
  game: Game,
  distances: Distances,
  stakes: Stakes,
  edit rng: Rng,
) -> Move? {
  claim (result is not none) == any move in old moves { can_play(game, move) }
  claim if result is some(move) { (old moves).has(move) and can_play(game, move) }
  claim if result is some(move) and distances.are_exact(game.gorge) {
    every other in old moves { @may_choose(move, other, game, distances, stakes) }
  }

  // Shuffling settles ties, so that races differ.
  rng.shuffle(edit moves)
  is_dawdling = rng.chance(@dawdle)
  rated = moves.filter_map(
    move => some((move, @rate(try game.after(move), distances, stakes, is_dawdling)))
  )
  rated.max_by(((_, rating)) => rating)?.0
}

// Rates a position for the side that has just moved.
fn Driver.rate(
  self,
  game: Game,
  distances: Distances,
  stakes: Stakes,
  is_dawdling: Bool,
) -> Rating {
  // A route counts only if each tail will have left it by the time the engine gets there.
  claim if result.has_route {
    any counted: List<Piece> {
      gets_through(game, game.turn.other(), counted)
        and (is_dawdling or result.haste == -counted.size)
    }
  }

  outlook = -lead(game, distances, @foresight, stakes: if @cuts_in { stakes } else { :race })
  route = find_route(game, game.turn.other(), distances)
  length = route?.size else unreachable
  Rating {
    fate: if outlook <= -won or (@cuts_in and outlook >= won) { outlook } else { 0 },
    has_route: route is not none,
    advantage: if @cuts_in { outlook - length } else { 0 },
    haste: if is_dawdling { 0 } else { -length },
    flair: is_heading_for_a_crossing(game),
  }
}

// Other things being equal, a driver likes its next piece to share a square with a car. That may be
// over or under either train, so it needn't be a bridge, and it has nothing to do with points.
fn is_heading_for_a_crossing(game: Game) -> Bool {
  ahead = game.waiter.engine().ahead()
  Side.all.any(side => game.train(side).pieces.any(piece => piece.square == ahead))
}

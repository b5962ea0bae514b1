// Finding a way to the station, through and over both trains.
import ../play/signals { is_sure_to_strand, signal }
import ../rules/game { Game, Side, can_play, is_stranded }
import ../rules/gorge { Gorge, holds }
import ../rules/track { Move, Piece, all_moves }
import ./distances { Distances, is_step, unreachable }
import ./timing { can_be_started, can_extend, is_free_on_arrival, is_usable }

part proofs/routes

// Without a limit, the search would never give up on a train that could only go round and round.
// This leaves some to spare, since the longest detour that's been seen in a race is 16 moves.
const longest_detour = 24

// Whether this is a usable route that ends at the station.
pub spec fn gets_through(game: Game, side: Side, route: [Piece]) -> Bool {
  is_usable(game, side, route) and end_of(game, side, route).square == game.gorge.station()
}

spec fn end_of(game: Game, side: Side, route: [Piece]) -> Piece {
  route.last() else game.train(side).engine()
}

// Whether a route is short enough that the search has to consider it.
pub spec fn is_in_sight(game: Game, side: Side, distances: Distances, route: [Piece]) -> Bool {
  route.size <= distances.entry(game.train(side).engine()) + 24 and route.size < 1000
}

// Returns the quickest usable route for `side`, or none if there's none in sight.
pub fn find_route(game: Game, side: Side, distances: Distances) -> List<Piece>? {
  claim if result is some(route) { gets_through(game, side, route) }

  // A route counts as soon as every tail will have left it in time, and none is quicker.
  claim every other: List<Piece> {
    if distances.are_exact(game.gorge) and gets_through(game, side, other) {
      match result {
        some(route) => route.size <= other.size
        none => not is_in_sight(game, side, distances, other)
      }
    }
  }

  least = distances.from(game.train(side).engine())
  proof detours_come_in_pairs(game, side, distances, least)
  if least == unreachable { return none }

  // Squares alternate like those of a chessboard, so detours come in pairs of moves.
  for pairs in 0..longest_detour / 2 + 1 {
    invariant every other: List<Piece> {
      if distances.are_exact(game.gorge) and gets_through(game, side, other) {
        other.size >= least + 2 * pairs
      }
    }

    var route = List<Piece>()
    if extend(game, side, distances, least + 2 * pairs, edit route) { return route }
  }

  none
}

// Nobody is led into a dead end by a route that the page counts as usable.
pub proof fn starts_with_an_open_move(game: Game, route: [Piece]) {
  require gets_through(game, game.turn, route)
  claim signal(game, route[0].move).is_open() and not is_sure_to_strand(game, route[0].move)

  can_be_started(game, route)
  if game.after(route[0].move) is some(moved) and route.size > 1 { has_a_way_on(moved, route[1..]) }
}

// Carries `route` on to the station within `limit` pieces, or leaves it as it was and returns
// false.
fn extend(
  game: Game,
  side: Side,
  distances: Distances,
  limit: Int,
  edit route: List<Piece>,
) -> Bool {
  proved require is_usable(game, side, route)
  decreases max(0, limit - route.size)
  claim is_usable(game, side, route)
  claim if result { gets_through(game, side, route) } else { route == old route }
  claim if distances.are_exact(game.gorge) { route.size <= max(limit, (old route).size) }
  claim every other: List<Piece> {
    if distances.are_exact(game.gorge) and completes(game, side, limit, old route, other) { result }
  }

  last = route.last() else game.train(side).engine()
  if last.square == game.gorge.station() { return true }
  prove every other: List<Piece> {
    if distances.are_exact(game.gorge) and completes(game, side, limit, route, other) {
      passes_both_tests(game, side, distances, limit, route, other)
    }
  } by {
    is_never_dropped(game, side, distances, limit, route, other)
  }

  for at, move in all_moves {
    invariant route == old route
    invariant every other: List<Piece> {
      if distances.are_exact(game.gorge) and completes(game, side, limit, old route, other) {
        other.size > route.size and all_moves[at..].has(other[route.size].move)
      }
    }

    piece = last.then(move)
    if not can_extend(game, side, route, piece) { continue }
    if route.size + 1 + distances.from(piece) > limit { continue }
    route.push(piece)
    if extend(game, side, distances, limit, edit route) { return true }
    _ = route.pop()
  }

  false
}

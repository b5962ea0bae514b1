// Finding a way to the station, through and over both trains.
import ../rules/game { Game, Side }
import ../rules/track { Piece, all_moves }
import ./distances { Distances, unreachable }
import ./timing { can_extend, is_usable }

// A wait longer than this is never needed for a tail to clear, since no train is so long.
const longest_detour = 12

// Returns a quick route for `side`, or none if it finds no way through.
pub fn find_route(game: Game, side: Side, distances: Distances) -> List<Piece>? {
  claim if result is some(route) { is_usable(game, side, route) and arrives(game, side, route) }

  least = distances.from(game.train(side).engine())
  if least == unreachable { return none }

  // Squares alternate like those of a chessboard, so detours come in pairs of moves.
  for detour in 0..=longest_detour by 2 {
    var route = List<Piece>()
    if extend(game, side, distances, least + detour, edit route) { return route }
  }

  none
}

spec fn arrives(game: Game, side: Side, route: [Piece]) -> Bool {
  (route.last() else game.train(side).engine()).square == game.gorge.station()
}

// Carries `route` on to the station within `limit` pieces, or leaves it as it was and returns
// false.
fn extend(
  game: Game,
  side: Side,
  distances: Distances,
  limit: Int,
  edit route: List<Piece>,
) -> Bool {
  proved require is_usable(game, side, route)
  claim is_usable(game, side, route)
  claim if result { arrives(game, side, route) } else { route == old route }

  last = route.last() else game.train(side).engine()
  if last.square == game.gorge.station() { return true }
  for move in all_moves {
    invariant route == old route

    piece = last.then(move)
    if not can_extend(game, side, route, piece) { continue }
    if route.size + 1 + distances.from(piece) > limit { continue }
    route.push(piece)
    if extend(game, side, distances, limit, edit route) { return true }
    _ = route.pop()
  }

  false
}

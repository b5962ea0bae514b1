// Finding a way to the station, through and over both trains.
import ../rules/game { Game, Side }
import ../rules/track { Piece, all_moves }
import ./distances { Distances, unreachable }
import ./timing { can_extend, is_usable }

// A wait longer than this is never needed for a tail to clear, since no train is so long.
const longest_detour = 12

type Search {
  // A route may have at most this many pieces.
  limit: Int,
  tried: Set<Int> = Set(),
}

// Returns a quick route for `side`, or none if it finds no way through.
pub fn find_route(game: Game, side: Side, distances: Distances) -> List<Piece>? {
  claim if result is some(route) { is_usable(game, side, route) and arrives(game, side, route) }

  least = distances.from(game.train(side).engine())
  if least == unreachable { return none }

  // Squares alternate like those of a chessboard, so detours come in pairs of moves.
  for detour in 0..=longest_detour by 2 {
    var search = Search { limit: least + detour }
    var route = List<Piece>()
    if search.extend(game, side, distances, edit route) { return route }
  }

  none
}

spec fn arrives(game: Game, side: Side, route: [Piece]) -> Bool {
  (route.last() else game.train(side).engine()).square == game.gorge.station()
}

// Carries `route` on to the station, or leaves it as it was and returns false.
fn Search.extend(
  edit self,
  game: Game,
  side: Side,
  distances: Distances,
  edit route: List<Piece>,
) -> Bool {
  proved require is_usable(game, side, route)
  claim is_usable(game, side, route)
  claim if result { arrives(game, side, route) } else { route == old route }

  last = route.last() else game.train(side).engine()
  if last.square == game.gorge.station() { return true }
  for move in all_moves {
    invariant route == old route

    piece = last.then(move)
    if not can_extend(game, side, route, piece) { continue }
    if not @is_worth_trying(distances, last, piece, route.size + 1) { continue }
    route.push(piece)
    if @extend(game, side, distances, edit route) { return true }
    _ = route.pop()
  }

  false
}

// Routes that reach the same two pieces at the same time are treated as one. That keeps the search
// quick, though it can miss a route that differs only in where its own tail lies.
fn Search.is_worth_trying(
  edit self,
  distances: Distances,
  last: Piece,
  piece: Piece,
  time: Int,
) -> Bool {
  if time + distances.from(piece) > @limit { return false }
  count = distances.count()
  key = (time * count + distances.number(last)) * count + distances.number(piece)
  if @tried.has(key) { return false }
  @tried.add(key)
  true
}

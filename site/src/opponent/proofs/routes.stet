// Why the search never drops a route that would have got through, and why none starts with a dead
// end.
part of routes

// Whether `route` carries `start` on to the station within `limit` pieces.
spec fn completes(game: Game, side: Side, limit: Int, start: [Piece], route: [Piece]) -> Bool {
  gets_through(game, side, route)
    and start.size <= route.size <= limit
    and route[..start.size] == start
}

// Whether `extend` would try the piece of `route` that comes after `start`.
spec fn passes_both_tests(
  game: Game,
  side: Side,
  distances: Distances,
  limit: Int,
  start: [Piece],
  route: [Piece],
) -> Bool {
  start.size < route.size
    and is_step(game.gorge, end_of(game, side, start), route[start.size])
    and is_free_on_arrival(game, side, start, route[start.size])
    and start.size + 1 + distances.entry(route[start.size]) <= limit
}

proof fn is_never_dropped(
  game: Game,
  side: Side,
  distances: Distances,
  limit: Int,
  start: [Piece],
  route: [Piece],
) {
  require distances.are_exact(game.gorge) and completes(game, side, limit, start, route)
  require end_of(game, side, start).square != game.gorge.station()
  claim passes_both_tests(game, side, distances, limit, start, route)

  never_beats_the_table(game, side, distances, route, start.size + 1)
}

// What's left of a route takes at least as many moves as the table says.
proof fn never_beats_the_table(
  game: Game,
  side: Side,
  distances: Distances,
  route: [Piece],
  laid: Int,
) {
  require distances.are_exact(game.gorge) and gets_through(game, side, route)
  require 0 <= laid <= route.size
  claim distances.entry(end_of(game, side, route[..laid])) <= route.size - laid
  claim suits_the_color(game.gorge, end_of(game, side, route[..laid]), route.size - laid)

  if laid < route.size {
    never_beats_the_table(game, side, distances, route, laid + 1)
  }
}

// On a chessboard, a way takes an even number of moves exactly if it starts on the station's color.
spec fn suits_the_color(gorge: Gorge, piece: Piece, moves: Int) -> Bool {
  (moves + piece.square.x + piece.square.y + gorge.station().x + gorge.station().y) % 2 == 0
}

proof fn distance_suits_the_color(distances: Distances, gorge: Gorge, piece: Piece, distance: Int) {
  require distances.are_exact(gorge) and holds(gorge, piece)
  require distance == distances.entry(piece) and distance < unreachable
  decreases distance
  claim suits_the_color(gorge, piece, distance)

  prove every next: Piece {
    if is_step(gorge, piece, next) and distances.entry(next) == distance - 1 {
      suits_the_color(gorge, next, distance - 1)
    }
  } by {
    distance_suits_the_color(distances, gorge, next, distance - 1)
  }
}

// Every route is longer than the table says by a whole number of pairs of moves.
proof fn detours_come_in_pairs(game: Game, side: Side, distances: Distances, least: Int) {
  require least == distances.entry(game.train(side).engine())
  claim every route: List<Piece> {
    if distances.are_exact(game.gorge) and gets_through(game, side, route) {
      least <= route.size and (least == unreachable or (route.size - least) % 2 == 0)
    }
  } by {
    never_beats_the_table(game, side, distances, route, 0)
    if least < unreachable {
      distance_suits_the_color(distances, game.gorge, game.train(side).engine(), least)
    }
  }
}

// If the rival can reply at all, it can go straight on, and that doesn't strand a side with a
// route.
proof fn has_a_way_on(game: Game, route: [Piece]) {
  require route.size > 0 and is_usable(game, game.turn.other(), route)
  claim if any reply: Move { can_play(game, reply) } {
    game.after(Move { turn: :straight, grade: :level }) is some(next) and not is_stranded(next)
  }

  prove is_free_on_arrival(game, game.turn.other(), route[..0], route[0])
}

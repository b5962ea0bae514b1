// Whether a route is usable: that is, whether every car that blocks it now will have gone by the
// time the engine gets there.
//
// No train can pass its turn, so each move frees exactly one piece at its tail. That makes these
// times exact. What can't be known is where the rival will lay track after its next piece.
import ../rules/game { Game, Side, has_arrived, is_legal }
import ../rules/gorge { holds }
import ../rules/track { Move, Piece, are_clear, follows }

// A route is the pieces that a side would lay, one on each of its turns.
pub spec fn is_usable(game: Game, side: Side, route: [Piece]) -> Bool {
  every step in 0..route.size { is_free_on_arrival(game, side, route[..step], route[step]) }
}

pub spec fn is_free_on_arrival(game: Game, side: Side, earlier: [Piece], piece: Piece) -> Bool {
  own = game.train(side)
  rival = game.train(side.other())
  own_line = own.pieces + earlier

  // These count the pieces that each tail will have left.
  own_left = earlier.size + 1
  rival_left = if side == game.turn { earlier.size } else { earlier.size + 1 }

  follows(own_line[own_line.size - 1], piece)
    and holds(game.gorge, piece)
    and (every i in own_left..own_line.size { are_clear(own_line[i], piece) })
    and (every i in rival_left..rival.cars { are_clear(rival.pieces[i], piece) })
    and (if 1 <= rival_left <= rival.cars { gives_way_to(game, side.other(), piece) })
}

// Whether `piece` keeps out of the place that a side's engine has to take next. Every move fills
// that place, and a climb only takes more room. If it's the station, the race will be over, so a
// route need only show how far there was to go.
pub fn gives_way_to(game: Game, side: Side, piece: Piece) -> Bool {
  next = game.train(side).engine().then(Move { turn: :straight, grade: :level })
  next.square == game.gorge.station() or are_clear(next, piece)
}

// Whether `side` could lay `piece`, after it has laid the `earlier` ones.
pub fn can_extend(game: Game, side: Side, earlier: [Piece], piece: Piece) -> Bool {
  claim result == is_free_on_arrival(game, side, earlier, piece)

  own = game.train(side)
  rival = game.train(side.other())
  if not follows(earlier.last() else own.engine(), piece) { return false }
  if game.gorge.obstacle(piece) is not none { return false }

  own_moves = earlier.size + 1
  rival_moves = if side == game.turn { own_moves - 1 } else { own_moves }
  if own.moves_to_clear(piece) > own_moves { return false }
  if rival.moves_to_clear(piece) > rival_moves { return false }
  if 1 <= rival_moves <= rival.cars and not gives_way_to(game, side.other(), piece) { return false }

  // By then the train will be standing on the end of this very route.
  for i in max(0, own_moves - own.cars)..earlier.size {
    if not are_clear(earlier[i], piece) { return false }
  }

  true
}

// These two tie the forecast to the game itself, so it can't be out by a move. The first says that
// a usable route can be started, and that the rest of it is still usable afterward.
pub proof fn can_be_started(game: Game, route: [Piece]) {
  require route.size > 0 and is_usable(game, game.turn, route)
  claim is_legal(game, route[0].move)
  claim if game.after(route[0].move) is some(next) { is_usable(next, game.turn, route[1..]) }

  prove is_free_on_arrival(game, game.turn, route[..0], route[0])

  if game.after(route[0].move) is some(next) {
    rest = route[1..]
    prove next.waiter.pieces == game.mover.pieces[1..] + [route[0]]
    prove every step in 0..rest.size {
      is_free_on_arrival(next, game.turn, rest[..step], rest[step])
    } by {
      prove is_free_on_arrival(game, game.turn, route[..step + 1], route[step + 1])
      prove holds(next.gorge, rest[step])
      prove next.waiter.pieces + rest[..step] == (game.mover.pieces + route[..step + 1])[1..]
    }
  }
}

// The second says that the rival can only spoil a route by laying a new piece in its way, or by
// pointing its engine there.
pub proof fn outlasts_the_reply(game: Game, route: [Piece], reply: Move) {
  require is_usable(game, game.turn.other(), route)
  require every piece in route { are_clear(game.mover.engine().then(reply), piece) }
  claim if game.after(reply) is some(next) {
    if every piece in route { gives_way_to(next, game.turn, piece) } {
      is_usable(next, next.turn, route)
    }
  }
}

// A usable route is never sure to be blocked. A level reply takes the least room, and after one,
// each of the rival's cars will still have gone in time, including its engine, unless it has won.
pub proof fn outlasts_a_level_reply(game: Game, route: [Piece], reply: Move) {
  require is_usable(game, game.turn.other(), route) and reply.grade == :level
  claim if game.after(reply) is some(next) and not has_arrived(next, game.turn) {
    every step in 0..route.size {
      every i in step..next.waiter.cars { are_clear(next.waiter.pieces[i], route[step]) }
    }
  }
}

// These two run the other way, so the forecast can't be too cautious either. Taken move by move,
// they say that any route which a train goes on to drive was usable from the start.
pub proof fn was_usable_before_the_move(game: Game, route: [Piece]) {
  require route.size > 0 and route[0] == game.mover.engine().then(route[0].move)
  claim if game.after(route[0].move) is some(next) and is_usable(next, game.turn, route[1..]) {
    is_usable(game, game.turn, route)
  }

  if game.after(route[0].move) is some(next) and is_usable(next, game.turn, route[1..]) {
    rest = route[1..]
    prove is_free_on_arrival(game, game.turn, route[..0], route[0])
    prove next.waiter.pieces == game.mover.pieces[1..] + [route[0]]
    prove every step in 1..route.size {
      is_free_on_arrival(game, game.turn, route[..step], route[step])
    } by {
      prove is_free_on_arrival(next, game.turn, rest[..step - 1], rest[step - 1])
      prove holds(game.gorge, route[step])
      prove next.waiter.pieces + rest[..step - 1] == (game.mover.pieces + route[..step])[1..]
    }
  }
}

pub proof fn was_usable_before_the_reply(game: Game, route: [Piece], reply: Move) {
  claim if game.after(reply) is some(next) and is_usable(next, next.turn, route) {
    is_usable(game, game.turn.other(), route)
  }
}

import ../rules/atlas { Course }
import ../rules/game { Side }
import ../rules/helpers { drawn_game, line, played, position }

// This weighs every move, where the real search skips those that can't matter.
fn plain_lead(game: Game, distances: Distances, depth: Int) -> Int {
  if game.outcome() is some(outcome) {
    return if outcome.winner == game.turn { won + depth } else { -won - depth }
  }

  (own, rival) = (game.train(game.turn), game.train(game.turn.other()))
  if depth == 0 {
    return distances.from(rival.engine()) - distances.from(own.engine())
  }

  leads =
    all_moves.filter_map(move => some(-plain_lead(try game.after(move), distances, depth - 1)))
  leads.max() else panic("a race that goes on has a move")
}

test "skipping moves never changes the lead" {
  course = each(Course.larch, Course.raven, Course.corkscrew)
  distances = Distances(course.start(:red).gorge)
  for seed in 0..60 {
    game = drawn_game(course, seed)
    depth = seed % 6
    expect lead(game, distances, depth) == plain_lead(game, distances, depth)
  }
}

// Blue has to lay its next piece at (2, 2), which is where Red's would go.
test "a side that's about to strand its rival has won" {
  game = position(line(0, 2, :east, "s"), line(2, 0, :north, "ss"))
  expect lead(played(game, "s"), Distances(game.gorge), 3) == won + 2
}

// The bridge that `side` would lay on its next turn, once the rival's tail has had time to move.
fn next_bridge(game: Game, side: Side) -> Int {
  laid = game.train(side).engine().then(all_moves[0])
  staying = game.train(side.other()).pieces[(if side == game.turn { 0 } else { 1 })..]
  if staying.any(car => car.square == laid.square and car.top() < laid.base) { 2 } else { 0 }
}

// This weighs every move for points. `points` is how far ahead the side to move is on bridges.
fn plain_lead_for_points(game: Game, distances: Distances, depth: Int, points: Int) -> Int {
  (own, rival) = (game.turn, game.turn.other())
  to_go = distances.from(game.train(own).engine())
  if game.outcome() is some(outcome) {
    finish = if outcome.ending == :stranded { 10 } else { min(to_go, 10) }
    return -won - 1000 + 10 * (points - finish) - depth
  }

  after_this = points + next_bridge(game, own)
  if depth == 0 {
    return distances.from(game.train(rival).engine())
      - to_go
      + after_this
      - next_bridge(game, rival)
  }

  leads = all_moves.filter_map(move => {
    some(-plain_lead_for_points(try game.after(move), distances, depth - 1, -after_this))
  })

  leads.max() else panic("a race that goes on has a move")
}

test "skipping moves never changes the lead in points" {
  course = each(Course.all)
  distances = Distances(course.start(:red).gorge)
  var with_bridges = 0
  for seed in 0..60 {
    (game, depth) = (drawn_game(course, seed), seed % 6)
    found = lead(game, distances, depth, stakes: :points)
    expect found == plain_lead_for_points(game, distances, depth, 0)
    if found.abs() < won and found != lead(game, distances, depth) { with_bridges += 1 }
  }

  expect with_bridges > 0
}

// After these moves Red is about to go over Blue, and before the last, Blue can't get away in time.
test "a bridge is worth two moves to the side that lays it, and costs its rival as much" {
  (keys, worth) = each(("easdwd", 2), ("easdw", -2))
  game = played(Course.larch.start(:red), keys)
  distances = Distances(game.gorge)
  expect lead(game, distances, 0, stakes: :points) - lead(game, distances, 0) == worth
}

import ../rules/atlas { Course }
import ../rules/helpers { drawn_game, line, played, position }

// This weighs every move, where the real search skips those that can't matter.
fn plain_lead(game: Game, distances: Distances, depth: Int) -> Int {
  if game.outcome() is some(outcome) {
    return if outcome.winner == game.turn { won + depth } else { -won - depth }
  }

  (own, rival) = (game.train(game.turn), game.train(game.turn.other()))
  if depth == 0 {
    return distances.from(rival.engine()) - distances.from(own.engine())
  }

  leads =
    all_moves.filter_map(move => some(-plain_lead(try game.after(move), distances, depth - 1)))
  leads.max() else panic("a race that goes on has a move")
}

test "skipping moves never changes the lead" {
  course = each(Course.larch, Course.raven, Course.corkscrew)
  distances = Distances(course.start(:red).gorge)
  for seed in 0..60 {
    game = drawn_game(course, seed)
    depth = seed % 6
    expect lead(game, distances, depth) == plain_lead(game, distances, depth)
  }
}

// Blue has to lay its next piece at (2, 2), which is where Red's would go.
test "a side that's about to strand its rival has won" {
  game = position(line(0, 2, :east, "s"), line(2, 0, :north, "ss"))
  expect lead(played(game, "s"), Distances(game.gorge), 3) == won + 2
}

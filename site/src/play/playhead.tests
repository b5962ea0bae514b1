import ../rules/helpers { keyed }
import ../rules/track { Move }
import ./race { Setup }

test "the side that went first is shown moving first" {
  setup = Setup { course: :larch, driver: none, first: :blue }
  race = Race.replayed(setup, keyed("ad")) else panic("both moves are legal")
  (time, expected) = each((0.5, [7.0, 7.5]), (1.0, [7.0, 8.0]), (1.5, [7.5, 8.0]))
  expect Side.all.map(side => (Playhead { time }).train(race, side).engine_at) == expected
}

test "the trains come to rest where the game has them" (
  setup: Setup,
  tries: List<Move>,
  is_rolling: Bool,
) {
  var race = Race(setup), playhead = Playhead { is_rolling }
  for move in tries { _ = race.play(move) }
  playhead.advance(race, 1000.0)
  for side in Side.all {
    expect playhead.train(race, side).engine().square() == race.game.train(side).engine().square
  }
}

test "the camera's subject is by the engine that's on show, at rest and all through a replay" (
  setup: Setup,
  tries: List<Move>,
) {
  var race = Race(setup)
  for move in tries { _ = race.play(move) }
  replay = List.filled_by(race.moves.size + 2, i => Playhead { time: F64(i), is_rolling: true })
  for playhead in replay + [Playhead { time: F64(race.moves.size) }] {
    engine = playhead.train(race, race.side_to_watch()).engine()
    expect playhead.subject(race).minus(engine).length() < 1.1
  }
}

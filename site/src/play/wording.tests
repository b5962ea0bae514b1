import random
import ../rules/helpers { line, move, position }
import ../rules/track { all_moves }
import ./race { Setup }

fn told(red: [Piece], blue: [Piece], letter: Str) -> Text {
  game = position(red, blue)
  advice(game, move(letter), signal(game, move(letter)))
}

expect [0, 1, 2, 5].map(levels) == ["0", "½", "1", "2½"]

test "a cliff's height is compared with the end of the piece" {
  expect told(line(0, 3, :north, "s", base: 2), line(4, 0, :north, "s"), "S")
    == "Dead end: the rock there is at level 2, and you’d be at 1½."
}

test "a blocked way says how much too soon the engine would be" {
  expect told(line(0, 2, :east, "s"), line(2, 0, :north, "ssss"), "s")
    == "Dead end: you’d meet Blue’s train, 2 moves too soon."

  // Four cars would just fit round the ring, and this train has five.
  expect told(line(0, 0, :north, "sssrr"), line(4, 0, :north, "s"), "r")
    == "Dead end: you’d meet your own train, 1 move too soon."
}

test "what's said about climbing fits the signals all through a race" (setup: Setup, seed: u32) {
  var race = Race(setup), rng = random.new(seed)
  while not race.is_over() and race.moves.size < 60 {
    climbs = all_moves.filter(it => it.grade == :climb).map(it => signal(race.game, it))
    expected = if race.awaits_page() {
      "It’s working out when each tail will clear."
    } else if race.moves.size < 2 {
      expect climbs.any(it => it.is_open())
      "Pick a marker by your engine, or a button below. Gold climbs, and white stays level."
    } else if climbs.any(it => it is :clear | :caution) {
      "Lay a piece of track. This one may climb."
    } else if climbs.all(it => it == :refused(:too_steep)) {
      "You’ve just climbed, so this piece has to be level."
    } else if climbs.all(it => it is :refused(_)) {
      "There’s no room to climb here, so this piece has to be level."
    } else {
      "A climb here would be a dead end, so this piece has to be level."
    }

    expect situation(race) == expected
    open = all_moves.filter(it => signal(race.game, it).is_open())
    expect race.play(open[rng.below(open.size)])
  }
}

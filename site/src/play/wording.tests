import ../rules/helpers { line, move, position }
import ./signals { signal }

fn told(red: [Piece], blue: [Piece], letter: Str) -> Text {
  game = position(red, blue)
  advice(game, move(letter), signal(game, move(letter)))
}

expect [0, 1, 2, 5].map(levels) == ["0", "½", "1", "2½"]

test "a cliff's height is compared with the end of the piece" {
  expect told(line(0, 3, :north, "s", base: 2), line(4, 0, :north, "s"), "S")
    == "Dead end: the rock there is at level 2, and you’d be at 1½."
}

test "a blocked way says how much too soon the engine would be" {
  expect told(line(0, 2, :east, "s"), line(2, 0, :north, "ssss"), "s")
    == "Dead end: you’d meet Blue’s train, 2 moves too soon."

  // Four cars would just fit round the ring, and this train has five.
  expect told(line(0, 0, :north, "sssrr"), line(4, 0, :north, "s"), "r")
    == "Dead end: you’d meet your own train, 1 move too soon."
}

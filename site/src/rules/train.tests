import ./helpers { line, move }

fn train(letters: Str) -> Train? { Train.standing_on(line(0, 0, :north, letters)) }

test "a train can loop over its tail with two climbs, but not with one" {
  expect train("sLlLs") is not none
  expect train("sLlls") is none
}

test "a train can't stand on nothing, on a gap or on two climbs in a row" {
  expect Train.standing_on([]) is none
  expect Train.standing_on(line(0, 0, :north, "s") + line(0, 2, :north, "s")) is none
  expect train("sSS") is none
}

test "a move pulls every car forward" {
  var moved = train("ssr") else panic("it's a sound train")
  moved.advance(move("L"))
  expect moved.pieces == line(0, 1, :north, "srL")
}

test "the tail's piece clears first, and the engine's last" {
  standing = train("sss") else panic("it's a sound train")
  expect line(0, 0, :north, "ssss").map(piece => standing.moves_to_clear(piece)) == [1, 2, 3, 0]
}

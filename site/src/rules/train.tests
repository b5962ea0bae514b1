import ./helpers { line, move }

fn train(keys: Str) -> Train? { Train.standing_on(line(0, 0, :north, keys)) }

test "a train can loop over its tail with two climbs, but not with one" {
  expect train("sqaqs") is not none
  expect train("sqaas") is none
}

test "a train can't stand on nothing, on a gap or on two climbs in a row" {
  expect Train.standing_on([]) is none
  expect Train.standing_on(line(0, 0, :north, "s") + line(0, 2, :north, "s")) is none
  expect train("sww") is none
}

test "a move pulls every car forward" {
  var moved = train("ssd") else panic("it's a sound train")
  moved.advance(move("q"))
  expect moved.pieces == line(0, 1, :north, "sdq")
}

test "the tail's piece clears first, and the engine's last" {
  standing = train("sss") else panic("it's a sound train")
  expect line(0, 0, :north, "ssss").map(piece => standing.moves_to_clear(piece)) == [1, 2, 3, 0]
}

import ./helpers { basin, line, move, played, position }

test "the sides take turns, and only the mover's train moves" {
  game = played(position(line(0, 0, :north, "sss"), line(4, 0, :north, "sss")), "e")
  expect game.turn == :blue
  expect game.train(:red).pieces == line(0, 1, :north, "sse")
  expect game.train(:blue).pieces == line(4, 0, :north, "sss")
}

test "a second climb has to wait for a level piece" {
  game = position(line(0, 0, :north, "sw"), line(4, 0, :north, "ss"))
  expect game.refusal(move("w")) == :too_steep
  expect played(game, "ss").refusal(move("w")) is none
}

test "a train may chase its own tail round a ring, but not its last car but one" {
  blue = line(4, 0, :north, "s")
  expect position(line(0, 1, :north, "dddd"), blue).refusal(move("d")) is none
  expect position(line(0, 0, :north, "ssddd"), blue).refusal(move("d")) == :blocked(:red, 2)
}

test "a bridge over the other train needs a full level" {
  blue = line(2, 0, :north, "sss")
  expect position(line(1, 1, :east, "s", base: 1), blue).refusal(move("w")) == :blocked(:blue, 2)
  expect position(line(1, 1, :east, "s", base: 2), blue).refusal(move("s")) is none
}

test "the place that a tail has just left is free for the other side" {
  blue = line(2, 1, :north, "sss")
  expect position(line(1, 1, :east, "s"), blue).refusal(move("s")) == :blocked(:blue, 1)
  expect played(position(line(0, 1, :east, "s"), blue), "ss").refusal(move("s")) is none
}

test "the first engine into the station wins, and nothing moves after that" {
  start = position(line(2, 4, :north, "s", base: 4), line(0, 0, :north, "s"))
  expect start.outcome() is none
  finished = played(start, "s")
  expect finished.outcome() == Outcome { winner: :red, ending: :arrived }
  expect finished.after(move("s")) is none
}

test "a train with nowhere to go loses when its turn comes" {
  start = position(line(0, 0, :north, "s"), line(4, 0, :north, "s"))
  expect played(start, "a").outcome() is none
  expect played(start, "as").outcome() == Outcome { winner: :blue, ending: :stranded }
}

test "a game can't begin with one train inside the other" {
  train = Train.standing_on(line(0, 0, :north, "ss")) else panic("it's a sound train")
  expect Game.between(Gorge(basin), :red, train, train) is none
}

test "a game can't begin with the mover already at the station" {
  arrived = Train.standing_on(line(2, 5, :north, "s", base: 4)) else panic("it's a sound train")
  other = Train.standing_on(line(0, 0, :north, "s")) else panic("it's a sound train")
  expect Game.between(Gorge(basin), :red, arrived, other) is none
  expect Game.between(Gorge(basin), :red, other, arrived) is not none
}

test "a race is won by arriving, even if the loser had no move left" {
  start = position(line(2, 4, :north, "s", base: 4), line(0, 0, :west, "s"))
  expect played(start, "s").outcome() == Outcome { winner: :red, ending: :arrived }
}

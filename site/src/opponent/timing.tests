import ../rules/helpers { line, position }

fn can_run(game: Game, side: Side, route: [Piece]) -> Bool {
  for step, piece in route {
    if not can_extend(game, side, route[..step], piece) { return false }
  }

  true
}

// Red reaches (3, 2) on its third move, when Blue has made two.
test "a route through the rival's cars is usable only if they'll have gone" {
  red = line(0, 2, :east, "s")
  route = line(1, 2, :east, "sss")
  expect can_run(position(red, line(3, 1, :north, "sss")), :red, route)
  expect not can_run(position(red, line(3, 0, :north, "sss")), :red, route)
}

test "the side that moves second gives its rival one more move to clear" {
  blue = line(0, 2, :east, "s")
  route = line(1, 2, :east, "sss")
  expect can_run(position(line(3, 0, :north, "sss"), blue), :blue, route)
  expect not can_run(position(line(2, 0, :east, "sass"), blue), :blue, route)
}

test "a route can block itself, unless the train is short or climbs over" {
  blue = line(4, 0, :north, "s")
  four_cars = position(line(3, 0, :west, "ssds"), blue)
  five_cars = position(line(3, 1, :south, "sdsds"), blue)
  expect can_run(four_cars, :red, line(1, 2, :north, "sddds"))
  expect not can_run(five_cars, :red, line(1, 2, :north, "sddds"))
  expect can_run(five_cars, :red, line(1, 2, :north, "sedes"))
}

test "a route has to begin at the engine" {
  game = position(line(0, 2, :east, "s"), line(4, 0, :north, "s"))
  expect not can_run(game, :red, line(2, 2, :east, "s"))
}

test "a route may end at the station, though the rival is about to get there" {
  game = position(line(0, 5, :east, "s", base: 4), line(2, 4, :north, "s", base: 4))
  expect can_run(game, :red, line(1, 5, :east, "ss", base: 4))
}

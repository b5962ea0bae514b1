import ./helpers { line }

fn obstacle_at(x: Int, y: Int, key: Str, base: Int) -> Obstacle? {
  Gorge("454\n100").obstacle(line(x, y, :north, key, base: base)[0])
}

test "a map's first row is the top of the gorge" {
  gorge = Gorge("454\n100")
  expect gorge.squares().map(square => gorge.height(square)) == [2, 0, 0, 8, 10, 8]
  expect gorge.station() == Square { x: 1, y: 1 } and gorge.summit() == 10
}

test "track stays between the walls and above the rock" {
  expect obstacle_at(each(-1, 3), 0, "s", 2) == :wall
  expect obstacle_at(1, each(-1, 2), "s", 2) == :wall
  expect obstacle_at(0, 0, each("s", "w"), 1) == :rock
  expect obstacle_at(0, 0, "s", 2) is none
}

test "track stops at three levels above the ground, and at the summit" {
  expect obstacle_at(1, 0, "s", 6) is none
  expect obstacle_at(1, 0, "w", 6) == :too_tall
  expect obstacle_at(0, 1, "w", 9) is none
  expect obstacle_at(0, 1, "w", 10) == :above_summit
}

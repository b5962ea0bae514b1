import ./helpers { line }

test "the trains start as mirror images" {
  game = Course.larch.start(each(Side.red, Side.blue))
  expect game.train(:red).pieces == line(0, 4, :south, "ssssaass")
  expect game.train(:blue).pieces == line(6, 4, :south, "ssssddss")
}

test "every course starts with whole trains and all six moves" (course: Course, first: Side) {
  game = course.start(first)
  expect game.turn == first and game.legal_moves().size == 6
  expect game.mover.cars == course.cars and game.waiter.cars == course.cars
}

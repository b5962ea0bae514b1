import ../rules/atlas { Course }

test "the floor is drawn at its true height from every side" (course: Course) {
  gorge = Gorge(course.map)
  floor = columns(gorge, point(each(-0.5, 0.5), each(-0.5, 0.5), 0.7)).filter(it => not it.is_wall)
  expect floor.map(it => it.square) == gorge.squares()
  expect floor.all(it => it.level * 2 == gorge.height(it.square))
}

test "only the wall that's nearer the eye is cut down" {
  gorge = Gorge("333\n000")
  from_the_east = point(0.5, -0.5, 0.7)
  expect level_at(gorge, Square { x: 3, y: 0 }, from_the_east) == 0
  expect level_at(gorge, Square { x: -1, y: 0 }, from_the_east) > 0
}

import ../rules/atlas { Course }
import ../rules/helpers { line, position }

test "distance counts the heading, the height and the level pieces between climbs" {
  distances = Distances(position(line(0, 0, :north, "s"), line(4, 0, :north, "s")).gorge)
  expect distances.from(line(2, 4, :north, "s", base: 4)[0]) == 1
  expect distances.from(line(2, 4, :south, "s", base: 4)[0]) == 5
  expect distances.from(line(2, 3, :north, "s")[0]) == 8
  expect distances.from(line(2, 4, :north, "s")[0]) == unreachable
}

// A way too long for the table would pass through every distance below that, and so through 100.
test "in these gorges, a piece that's unreachable has no way to the station at all" {
  distances = Distances(Gorge(each(Course.all).map))
  expect distances.moves.all(moves => moves < 100 or moves == unreachable)
}

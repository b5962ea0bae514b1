import ../rules/atlas { Course }

// A way too long for the table would pass through every distance below that, and so through 100.
test "in these gorges, a piece that's unreachable has no way to the station at all" {
  distances = Distances(Gorge(each(Course.all).map))
  expect distances.moves.all(moves => moves < 100 or moves == unreachable)
}

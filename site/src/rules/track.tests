import ./helpers { line, move }

fn piece(key: Str, base: Int) -> Piece { line(0, 0, :north, key, base: base)[0] }

test "four curves the same way come back to the start" {
  pieces = line(3, 3, each(Heading.north, Heading.east), each("aaaaa", "ddddd"))
  expect pieces[4] == pieces[0]
}

test "heading up the gorge, left is west and right is east" {
  expect piece("a", 0).ahead() == Square { x: -1, y: 0 }
  expect piece("s", 0).ahead() == Square { x: 0, y: 1 }
  expect piece("d", 0).ahead() == Square { x: 1, y: 0 }
}

test "a climb has to follow a level piece" {
  expect piece("a", 0).allows(move("w"))
  expect piece("q", 0).allows(move("s"))
  expect not piece("q", 0).allows(move("w"))
}

test "clearance is measured from the top of the lower piece" {
  expect not are_clear(piece("s", 0), piece("s", 1))
  expect are_clear(piece("s", 0), piece("s", 2))
  expect are_clear(piece("w", 2), piece("s", 0))
  expect not are_clear(piece("w", 0), piece("s", 2))
  expect are_clear(piece("w", 0), piece("s", 3))
}

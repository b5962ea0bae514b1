test "a triple click doesn't make a friend's move" {
  friends = Setup { course: :larch, driver: none, first: :red }
  expect not is_meant(PointerEvent { click_count: 3 }, friends)
}

test "a run of clicks makes one friend's move, however long it is" (setup: Setup, more: u8) {
  run = List.filled_by(Int(more) + 1, i => PointerEvent { click_count: i + 1 })
  expect run.filter(click => is_meant(click, Setup { ..setup, driver: none })) == run[..1]
}

// A key's click has a count of 0.
test "a key always counts, and so does clicking on until the page has replied" (setup: Setup) {
  counts = [0, 1, 2, 3, 4].filter(click_count => is_meant(PointerEvent { click_count }, setup))
  expected: List<Int> = if setup.driver is none { [0, 1] } else { [0, 1, 3, 4] }
  expect counts == expected
}

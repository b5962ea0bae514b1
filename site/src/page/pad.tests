test "a triple click doesn't make a friend's move" {
  friends = Setup { course: :larch, driver: none, first: :red }
  expect not is_meant(PointerEvent { click_count: 3 }, friends)
}

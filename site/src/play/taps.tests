const undo = Control.named("Undo")
const rematch = Control.named("Rematch")

fn tap(edit taps: Taps, control: Control, ms: F64, x: F64 = 0.0, y: F64 = 0.0) -> Bool {
  taps.press(Contact { ms, x, y }, control)
  taps.lift(Contact { ms, x, y })
  taps.allows(control)
}

test "a tap is taken as meant after a whole second, or from over 20 pixels away" {
  (ms, x, y, is_meant) = each(
    (999.9, 0.0, 0.0, false),
    (1000.0, 0.0, 0.0, true),
    (0.0, -12.0, 16.0, false),
    (0.0, 15.0, -15.0, true),
    (0.0, 20.1, 0.0, true),
  )
  var taps = Taps()
  expect tap(edit taps, undo, 0.0)
  expect tap(edit taps, rematch, ms, x: x, y: y) == is_meant
}

test "a run keeps to its first control, however long it lasts and far it drifts" (
  first: Control,
  later: List<(Bool, Control)>,
) {
  var taps = Taps()
  expect tap(edit taps, first, 0.0)
  for i, (is_back, other) in later {
    control = if is_back { first } else { other }
    expect tap(edit taps, control, 900.0 * F64(i + 1), x: 19.0 * F64(i + 1)) == (control == first)
  }
}

test "the pause is counted from when the finger is lifted" {
  var taps = Taps()
  taps.press(Contact { ms: 0.0, x: 0.0, y: 0.0 }, undo)
  taps.lift(Contact { ms: 400.0, x: 0.0, y: 0.0 })
  expect not tap(edit taps, rematch, 1300.0)
}

test "a drag doesn't begin a run" {
  var taps = Taps()
  here = Contact { ms: 0.0, x: 0.0, y: 0.0 }
  taps.press(here, :nothing)
  taps.cancel()
  taps.lift(here)
  expect tap(edit taps, rematch, 0.0)
}

test "a triple click doesn't make a friend's move" {
  expect not takes_a_turn(3, Setup { course: :larch, driver: none, first: :red })
}

test "any number of clicks in a row make one friend's move" (setup: Setup, more: u8) {
  counts = List.filled_by(Int(more) + 1, i => i + 1)
  expect counts.filter(count => takes_a_turn(count, Setup { ..setup, driver: none })) == counts[..1]
}

// A key's click has a count of 0.
test "a key always counts, and so does clicking on until the page has replied" (setup: Setup) {
  expected: List<Int> = if setup.driver is none { [0, 1] } else { [0, 1, 3, 4] }
  expect [0, 1, 2, 3, 4].filter(count => takes_a_turn(count, setup)) == expected
}

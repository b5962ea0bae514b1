import ../rules/helpers { moves }

fn after(letters: Str, driver: Driver?, first: Side = :red) -> Race? {
  Race.replayed(Setup { course: :larch, driver, first }, moves(letters))
}

test "each train stands on the end of its own line" (setup: Setup, tries: List<Move>) {
  var race = Race(setup)
  for move in tries { _ = race.play(move) }
  for side in Side.all {
    line = race.line(side)
    expect line[line.size - setup.course.cars..] == race.game.train(side).pieces
  }
}

test "undo takes back a friend's move, or yours and the page's reply" {
  expect after("rlSS", none)?.undone()?.moves == moves("rlS")
  expect after(each("rlS", "rlSS"), :mail)?.undone()?.moves == moves("rl")
}

test "the page's opening move can't be undone" {
  expect after("l", :mail, first: :blue) is some(race) and race.undone() is none
}

expect after("SsS", none) is none

test "undo always brings back the race as it was before a person's last move" (
  setup: Setup,
  tries: List<Move>,
) {
  var race = Race(setup), expected: Race? = none
  for move in tries {
    before = copy race
    if race.play(move) and before.awaits_person() { expected = before }
    expect race.undone() == expected
  }
}

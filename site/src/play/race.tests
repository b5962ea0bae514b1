import ../rules/helpers { keyed }

fn after(keys: Str, driver: Driver?, first: Side = :red) -> Race? {
  Race.replayed(Setup { course: :larch, driver, first }, keyed(keys))
}

test "each train stands on the end of its own line" (setup: Setup, tries: List<Move>) {
  var race = Race(setup)
  for move in tries { _ = race.play(move) }
  for side in Side.all {
    line = race.line(side)
    expect line[line.size - setup.course.cars..] == race.game.train(side).pieces
  }
}

test "undo takes back a friend's move, or yours and the page's reply" {
  expect after("daww", none)?.undone()?.moves == keyed("daw")
  expect after(each("daw", "daww"), :mail)?.undone()?.moves == keyed("da")
}

test "the page's opening move can't be undone" {
  expect after("a", :mail, first: :blue) is some(race) and race.undone() is none
}

expect after("wsw", none) is none

test "undo always brings back the race as it was before a person's last move" (
  setup: Setup,
  tries: List<Move>,
) {
  var race = Race(setup), expected: Race? = none
  for move in tries {
    before = copy race
    if race.play(move) and before.awaits_person() { expected = before }
    expect race.undone() == expected
  }
}

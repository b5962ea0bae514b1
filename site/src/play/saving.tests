test "any race comes back from its saved text just as it was" (setup: Setup, tries: List<Move>) {
  var race = Race(setup)
  for move in tries { _ = race.play(move) }
  expect json.decode<SavedRace>(json.encode(SavedRace(race))).restored() == race
}

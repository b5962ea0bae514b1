import random
import ../rules/helpers { keyed }
import ./signals { open_moves }

test "any race comes back from its saved text just as it was" (setup: Setup, tries: List<Move>) {
  var contest = Contest(:one_race, setup)
  for move in tries { _ = contest.play(move) }
  expect json.decode<SavedRace>(json.encode(SavedRace(contest))).restored() == contest
}

test "a match comes back just as it was, wherever it has got to" (setup: Setup, seed: u32) {
  var contest = Contest(each(Format.two_legs, Format.cup), setup), rng = random.new(seed)
  for _ in 0..rng.below(150) {
    if rng.below(8) == 0 {
      _ = contest.undo()
    } else if contest.race.is_over() {
      _ = contest.start_next_leg()
    } else {
      open = open_moves(contest.race.game)
      expect contest.play(open[rng.below(open.size)])
    }
  }

  expect json.decode<SavedRace>(json.encode(SavedRace(contest))).restored() == contest
}

test "a saved match that couldn't have been played starts afresh" {
  saved = SavedRace { format: :two_legs, earlier_legs: [keyed("daaadddaaa")], moves: keyed("a") }
  expect saved.restored().is_under_way()
  damaged = each(
    SavedRace { ..saved, earlier_legs: [keyed("daaadddaa")] },
    SavedRace { ..saved, earlier_legs: [keyed("daaadddaaa"), keyed("adddaaaddd")] },
    SavedRace { ..saved, moves: keyed("qeq") },
  )
  expect damaged.restored() == Contest(:two_legs, saved.restored().setup)
}

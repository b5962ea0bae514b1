import random
import ../rules/helpers { keyed }
import ./race { Setup }
import ./races { blue_to_a_stranding, cup_leg, nearly_stranded, to_a_stranding, two_legs_played }
import ./signals { open_moves }

fn begun(format: Format, setup: Setup) -> Contest {
  Contest(Plan { format, course: setup.course, driver: setup.driver }, setup.first)
}

test "any race comes back from its saved text just as it was" (setup: Setup, tries: List<Move>) {
  var contest = begun(:one_race, setup)
  if each(false, true) { _ = contest.hand_over() }
  for move in tries { _ = contest.play(move) }
  expect json.decode<SavedContest>(json.encode(SavedContest(contest))).restored() == contest
}

test "a match comes back just as it was, wherever it has got to" (setup: Setup, seed: u32) {
  var contest = begun(each(Format.two_legs, Format.cup), setup), rng = random.new(seed)
  for _ in 0..rng.below(150) {
    if rng.below(8) == 0 {
      _ = contest.undo()
    } else if contest.race.is_over() {
      _ = contest.start_next_leg()
    } else if rng.below(2) == 0 and contest.can_hand_over() {
      expect contest.hand_over()
    } else {
      open = open_moves(contest.race.game)
      expect contest.play(open[rng.below(open.size)])
    }
  }

  expect json.decode<SavedContest>(json.encode(SavedContest(contest))).restored() == contest
}

test "a cup is saved with the gorge that was chosen, though it begins on the first" {
  cup = Contest(Plan { format: :cup, course: :raven, driver: :mail }, :blue)
  expect cup.race.setup.course == :larch
  expect SavedContest(cup)
    == SavedContest { course: :raven, driver: :mail, first: :blue, format: :cup }
}

test "a saved match that couldn't have been played starts afresh" {
  saved = SavedContest {
    format: :two_legs,
    earlier_legs: [keyed(to_a_stranding)],
    moves: keyed("a"),
  }

  expect saved.restored().is_under_way()
  damaged = each(
    SavedContest { ..saved, earlier_legs: [keyed(nearly_stranded)] },
    SavedContest { ..saved, earlier_legs: [keyed(to_a_stranding), keyed(blue_to_a_stranding)] },
    SavedContest { ..saved, moves: keyed("qeq") },
  )
  expect damaged.restored() == Contest(saved.restored().plan, :red)
}

test "a saved cup says who started each leg, or else the sides alternated" {
  expect two_legs_played.restored().starters() == [:red, :blue, :red]
  handed_over = SavedContest { ..two_legs_played, later_starters: [:blue, :blue] }
  expect handed_over.restored().starters() == [:red, :blue, :blue]
  expect SavedContest(handed_over.restored()) == handed_over
}

test "a saved match starts afresh if its legs couldn't have had those starters" {
  damaged = each(
    // Red would start both legs on one gorge.
    SavedContest {
      format: :two_legs,
      earlier_legs: [keyed(cup_leg(:larch, :red))],
      later_starters: [:red],
    },
    // The page would have handed over.
    SavedContest {
      format: :cup,
      driver: :mail,
      first: :blue,
      earlier_legs: [keyed(cup_leg(:larch, :blue)), keyed(cup_leg(:larch, :red))],
      later_starters: [:red, :red],
    },
    SavedContest { ..two_legs_played, later_starters: [:blue] },
    SavedContest { ..two_legs_played, later_starters: [:blue, :red, :blue] },
  )
  expect not damaged.restored().has_begun()
  expect SavedContest { ..damaged, later_starters: [] }.restored().is_under_way()
}

fn is_accepted(format: Format, earlier_legs: [Str], keys: Str) -> Bool {
  save = SavedContest { format, earlier_legs: earlier_legs.map(keyed), moves: keyed(keys) }
  save.replayed() is not none
}

test "a match can't have too many legs, or an earlier one that's unfinished" {
  expect not is_accepted(:one_race, [to_a_stranding], "")
  expect not is_accepted(:two_legs, [to_a_stranding, blue_to_a_stranding], "")
  expect not is_accepted(:two_legs, [each("", nearly_stranded, to_a_stranding + "s")], "")
}

// Red's second piece would point it at the cliff.
test "a match can't have a move that was closed as a dead end, though one race may" {
  expect not is_accepted(:two_legs, [], "wds") and is_accepted(:one_race, [], "wds")
}

import ../rules/helpers { keyed }

const friends = Setup { course: :larch, driver: none, first: :red }

fn after(format: Format, legs: [Str], setup: Setup = friends) -> Contest? {
  Contest.replayed(format, setup, legs.map(keys => keyed(keys)))
}

fn totals(contest: Contest) -> List<Int> { Side.all.map(side => total(contest.legs(), side)) }

test "the cup has two legs on each gorge, whichever was chosen, and the sides start in turn" {
  keys = ["ddsasaasd", "adddaaaddd", "dadasssdaad", "adadsssadda", "sddasasda", "ssadsdsd"]
  cup = after(:cup, keys, setup: Setup { ..friends, course: each(Course.all) })
    else panic("refused")
  expect cup.legs().map(leg => "{leg.race.setup.course.name} {leg.race.setup.first.name}")
    == ["larch red", "larch blue", "raven red", "raven blue", "corkscrew red", "corkscrew blue"]
  expect cup.is_over() and totals(cup) == [50, 10]
}

test "a match stays on the chosen gorge" {
  setup = Setup { ..friends, course: :raven }
  expect after(:two_legs, ["dadasssdaad", ""], setup: setup)?.race.setup
    == Setup { ..setup, first: :blue }
}

test "a match is under way from its first move until its last leg ends" {
  (legs, expected): (List<Str>, Bool) = each(
    ([""], false),
    (["d"], true),
    (["daaadddaaa"], true),
    (["daaadddaaa", ""], true),
    (["daaadddaaa", "adddaaaddd"], false),
  )
  expect after(:two_legs, legs)?.is_under_way() == expected
}

test "undo takes back a finish's points, but doesn't go back into an earlier leg" {
  var contest = after(:two_legs, ["daaadddaaa", "adddaaaddd"]) else panic("refused")
  expect totals(contest) == [10, 10]
  for _ in 0..10 { expect contest.undo() and totals(contest) == [0, 10] }
  expect not contest.undo() and contest.earlier.size == 1
}

test "a match can't have too many legs, or an earlier one that's unfinished" {
  expect after(:one_race, ["daaadddaaa", ""]) is none
  expect after(:two_legs, ["daaadddaaa", "adddaaaddd", ""]) is none
  expect after(:two_legs, [each("", "daaadddaa", "daaadddaaas"), ""]) is none
}

// Red's second piece would point it at the cliff.
test "a match can't have a move that was closed as a dead end, though one race still may" {
  expect after(:two_legs, ["wds"]) is none and after(:one_race, ["wds"]) is not none
}

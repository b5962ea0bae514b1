import ../rules/helpers { keyed }
import ./races { blue_to_a_stranding, cup_leg, cup_legs, to_a_stranding }

fn friends(format: Format, course: Course = :larch) -> Plan {
  Plan { format, course, driver: none }
}

fn play_leg(edit contest: Contest, keys: Str) {
  for move in keyed(keys) {
    if not contest.play(move) { panic("a move was refused") }
  }
}

// Red starts, and nobody hands over.
fn after(plan: Plan, legs: [Str]) -> Contest {
  var contest = Contest(plan, :red)
  for number, keys in legs {
    if number > 0 and not contest.start_next_leg() { panic("the next leg was refused") }
    play_leg(edit contest, keys)
  }

  contest
}

fn totals(contest: Contest) -> List<Int> { Side.all.map(side => total(contest.legs(), side)) }

test "the cup has two legs on each gorge, whichever was chosen, and the sides start in turn" {
  cup = after(friends(:cup, course: each(Course.all)), cup_legs)
  expect cup.legs().map(leg => "{leg.race.setup.course.name} {leg.race.setup.first.name}")
    == ["larch red", "larch blue", "raven red", "raven blue", "corkscrew red", "corkscrew blue"]
  expect cup.is_over() and totals(cup) == [50, 10]
}

test "a match stays on the chosen gorge" {
  expect after(friends(:two_legs, course: :raven), [cup_leg(:raven, :red), ""]).race.setup
    == Setup { course: :raven, driver: none, first: :blue }
}

test "a match is under way from its first move until its last leg ends" {
  (legs, expected): (List<Str>, Bool) = each(
    ([""], false),
    (["d"], true),
    ([to_a_stranding], true),
    ([to_a_stranding, ""], true),
    ([to_a_stranding, blue_to_a_stranding], false),
  )
  expect after(friends(:two_legs), legs).is_under_way() == expected
}

test "undo takes back a finish's points, but doesn't go back into an earlier leg" {
  var contest = after(friends(:two_legs), [to_a_stranding, blue_to_a_stranding])
  expect totals(contest) == [10, 10]
  for _ in 0..10 { expect contest.undo() and totals(contest) == [0, 10] }
  expect not contest.undo() and contest.earlier.size == 1
}

test "handing over changes who starts and nothing else, and can be handed back" {
  (plan, first) = (friends(each(Format.all), course: each(Course.all)), each(Side.all))
  var contest = Contest(plan, first)
  expect contest.hand_over() and not contest.has_begun() and totals(contest) == [0, 0]
  expect contest == Contest(plan, first.other())
  expect contest.hand_over() and contest == Contest(plan, first)
}

test "only a person can hand over, and only while no piece is laid" {
  var against_the_page = Contest(Plan { ..friends(:one_race), driver: :mail }, :red)
  expect against_the_page.hand_over() and not against_the_page.hand_over()

  var contest = Contest(friends(:one_race), :red)
  expect contest.hand_over()
  play_leg(edit contest, "s")
  expect not contest.hand_over()
  expect contest.undo() and not contest.undo() and contest.race.game.turn == :blue
  expect contest.hand_over()
}

test "each side starts once on each gorge, whichever legs it tries to hand over" {
  var cup = Contest(friends(:cup), :red), starter = Side.red
  tries = each(0..64)
  for number in 0..6 {
    before = totals(cup)
    if (tries >> number) % 2 == 1 and cup.hand_over() { starter = starter.other() }
    expect cup.race.game.turn == starter and totals(cup) == before
    expect cup.can_hand_over() == (number is 0 | 2 | 4)
    play_leg(edit cup, cup_leg(Course.all[number / 2], starter))
    expect cup.start_next_leg() == (number < 5)
    starter = starter.other()
  }

  starters = cup.legs().map(leg => leg.race.setup.first)
  expect cup.is_over() and cup.first() == starters[0]
  expect starters.chunks(2).all(pair => pair[0] != pair[1])
}

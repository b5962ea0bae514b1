import random
import ../play/contest { Contest, Plan, total }
import ../rules/atlas { Course }
import ../rules/game { Outcome }
import ../rules/helpers { drawn_game, line, move, keyed, played, position }

fn choice(driver: Driver, game: Game, seed: Int) -> Move? {
  var rng = random.new(seed)
  driver.choose(game, Distances(game.gorge), edit rng)
}

fn race(course: Course, red: Driver, blue: Driver, seed: Int) -> Outcome {
  var game = course.start(:red), rng = random.new(seed)
  distances = Distances(game.gorge)
  for _ in 0..300 {
    if game.outcome() is some(outcome) { return outcome }
    driver = if game.turn == :red { red } else { blue }
    chosen = driver.choose(game, distances, edit rng) else panic("the driver gave up")
    expect game.refusal(chosen) is none
    _ = game.play(chosen)
  }

  panic("the race never ended")
}

test "every driver finishes every course by legal moves" {
  driver = each(Driver.local, Driver.mail, Driver.express)
  _ = race(each(Course.larch, Course.raven, Course.corkscrew), driver, :local, 1)
}

test "the Express usually beats the Local, even when it moves second" {
  winners = List.filled_by(6, seed => race(:larch, :local, :express, seed).winner)
  expect winners.count(side => side == :blue) >= 4
}

// Red needs one more climb. At (2, 4) it has to climb at once, but at (1, 4) it may also turn right
// and climb next.
test "a driver that doesn't dawdle climbs when that's quickest" {
  (x, quickest) = each((2, "w"), (1, "wed"))
  game = position(line(x, 3, :north, "s", base: 3), line(4, 0, :north, "s"))
  chosen = choice(each(Driver.mail, Driver.express), game, each(0..5))
  expect chosen is some(taken) and keyed(quickest).has(taken)
}

// Of Red's five open moves, one is quickest at (2, 4), and three tie at (1, 4). The Local dawdles
// three times in ten, and even then takes the quickest one time in five.
test "the Local sometimes dawdles, and a tie can go any way" {
  (driver, x, key, expected) =
    each((Driver.local, 2, "w", 760), (Driver.mail, 1, "w", 333), (Driver.mail, 1, "d", 333))
  game = position(line(x, 3, :north, "s", base: 3), line(4, 0, :north, "s"))
  distances = Distances(game.gorge)
  var rng = random.new(1), times = 0
  for _ in 0..1000 {
    if driver.choose(game, distances, edit rng) == move(key) { times += 1 }
  }

  expect (times - expected).abs() < 50
}

// Blue has to lay its next piece at (2, 2), so Red would be stranded if it pointed there.
test "no driver points its engine at the square that its rival is about to take" {
  game = position(line(0, 2, :east, "s"), line(2, 0, :north, "ss"))
  chosen = choice(each(Driver.local, Driver.mail, Driver.express), game, each(0..5))
  expect chosen is some(Move { turn: :left | :right, .. })
}

test "a stranded driver has no move" {
  expect choice(:mail, position(line(0, 0, :west, "s"), line(4, 0, :north, "s")), 1) is none
}

test "the Mail takes the quickest route round the trains, even where another looks shorter" {
  distances = Distances(Course.larch.start(:red).gorge)
  var misleading = 0
  for seed in 0..300 {
    game = drawn_game(:larch, seed)
    nexts = game.legal_moves().filter_map(it => game.after(it))
    safe = nexts.filter(next => lead(next, distances, 7) < won)
    quickest =
      safe.filter_map(next => find_route(next, game.turn, distances)?.size).min() else continue
    var rng = random.new(seed)
    chosen = Driver.mail.choose(game, distances, edit rng) else panic("the driver gave up")
    taken = game.after(chosen) else panic("its move was refused")
    expect find_route(taken, game.turn, distances)?.size == quickest
    distance = distances.from(taken.waiter.engine())
    if safe.any(next => distances.from(next.waiter.engine()) < distance) { misleading += 1 }
  }

  expect misleading > 0
}

// Blue can be stranded whatever it does, but every move except climbing right makes that certain.
test "a driver that's in trouble doesn't give up by taking a dead end" {
  game = played(Course.larch.start(:red), "daeqsdaedsqeaddaaqeda")
  expect choice(each(Driver.local, Driver.mail, Driver.express), game, each(0..5)) == move("e")
}

// How many points the Express that plays for them wins a match by, against the one that doesn't.
fn winning_margin(course: Course, seed: Int) -> Int {
  var contest = Contest(Plan { format: :two_legs, course, driver: none }, :red)
  var rng = random.new(seed)
  (distances, scorer) = (Distances(contest.race.game.gorge), Side.all[seed % 2])
  while not contest.is_over() {
    if contest.race.is_over() { expect contest.start_next_leg() }
    game = contest.race.game
    stakes: Stakes = if game.turn == scorer { :points } else { :race }
    chosen = Driver.express.choose(game, distances, edit rng, stakes: stakes)
    expect contest.play(chosen else panic("the driver gave up")) and contest.race.moves.size < 300
  }

  total(contest.legs(), scorer) - total(contest.legs(), scorer.other())
}

test "over two legs, the Express that plays for points wins at least two matches in three" {
  set_time_limit(5m)
  course = each(Course.all)
  expect List.filled_by(24, seed => winning_margin(course, seed)).count(it => it > 0) >= 16
}

test "the Local and the Mail drive a match just as they do one race" {
  (driver, course) = (each(Driver.local, Driver.mail), each(Course.all))
  distances = Distances(course.start(:red).gorge)
  for seed in 0..40 {
    game = drawn_game(course, seed)
    var for_points = random.new(seed), for_the_race = random.new(seed)
    expect driver.choose(game, distances, edit for_points, stakes: :points)
      == driver.choose(game, distances, edit for_the_race)
  }
}

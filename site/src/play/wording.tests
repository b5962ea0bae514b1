import random
import ../opponent/driver { Driver }
import ../opponent/routes { find_route }
import ../rules/gorge { Gorge }
import ../rules/helpers { keyed, line, move, position }
import ../rules/track { all_moves }
import ./contest { Format }
import ./race { Setup }
import ./races { blue_to_a_stranding, to_a_stranding }
import ./signals { open_moves }

fn told(red: [Piece], blue: [Piece], key: Str) -> Text {
  game = position(red, blue)
  advice(game, move(key), signal(game, move(key)))
}

expect [0, 1, 2, 5].map(levels) == ["0", "½", "1", "2½"]

test "a cliff's height is compared with the end of the piece" {
  expect told(line(0, 3, :north, "s", base: 2), line(4, 0, :north, "s"), "w")
    == "Dead end: the rock there is at level 2, and you’d be at 1½."
}

test "a blocked way says how much too soon the engine would be" {
  expect told(line(0, 2, :east, "s"), line(2, 0, :north, "ssss"), "s")
    == "Dead end: you’d meet Blue’s train, 2 moves too soon."

  // Four cars would just fit round the ring, and this train has five.
  expect told(line(0, 0, :north, "sssdd"), line(4, 0, :north, "s"), "d")
    == "Dead end: you’d meet your own train, 1 move too soon."
}

test "what's said about climbing fits the signals all through a race" (setup: Setup, seed: u32) {
  var race = Race(setup), rng = random.new(seed)
  while not race.is_over() and race.moves.size < 60 {
    climbs = all_moves.filter(it => it.grade == :climb).map(it => signal(race.game, it))
    expected = if race.awaits_page() {
      "It’s working out when each tail will clear."
    } else if race.moves.size < 2 {
      expect climbs.any(it => it.is_open())
      "Pick a marker by your engine, or a button below. Gold climbs, and white stays level."
    } else if climbs.any(it => it is :clear | :caution) {
      "Lay a piece of track. This one may climb."
    } else if climbs.all(it => it == :refused(:too_steep)) {
      "You’ve just climbed, so this piece has to be level."
    } else if climbs.all(it => it is :refused(_)) {
      "There’s no room to climb here, so this piece has to be level."
    } else {
      "A climb here would be a dead end, so this piece has to be level."
    }

    expect situation(race) == expected
    open = all_moves.filter(it => signal(race.game, it).is_open())
    expect race.play(open[rng.below(open.size)])
  }
}

// Tries every move from `engine` on an empty board, with no table and no limit.
fn fewest_moves(gorge: Gorge, engine: Piece) -> Int? {
  var reached: List<Piece> = [engine], seen = Set<Piece>(), moves = 0
  while not reached.is_empty() {
    if reached.any(piece => piece.square == gorge.station()) { return moves }
    var further = List<Piece>()
    for piece in reached {
      for next in all_moves.filter(it => piece.allows(it)).map(it => piece.then(it)) {
        if gorge.obstacle(next) is not none or seen.has(next) { continue }
        seen.add(next)
        further.push(next)
      }
    }

    reached = further
    moves += 1
  }

  none
}

// Each side mostly follows its route, so races end both ways, and some are close.
fn drawn_finish(setup: Setup, seed: Int, distances: Distances) -> Game {
  var game = setup.course.start(setup.first), rng = random.new(seed)
  while game.outcome() is none {
    open = open_moves(game)
    route = if rng.below(5) > 0 { find_route(game, game.turn, distances) } else { none }
    chosen = route.map(it => it[0].move) else open[rng.below(open.size)]
    if not game.play(chosen) { panic("an open move was refused") }
  }

  game
}

test "the cards say how any race ended" (setup: Setup, seed: u32) {
  distances = Distances(Gorge(setup.course.map))
  game = drawn_finish(setup, seed, distances)
  outcome = game.outcome() else panic("the race is over")
  sides = [outcome.winner, outcome.winner.other()]
  expected = match (outcome.ending, fewest_moves(game.gorge, game.train(sides[1]).engine())) {
    (:stranded, _) => "Last train running, Stranded"
    (:arrived, none) => "At the station, No route in sight"
    (:arrived, some(1)) => "At the station, 1 move short"
    (:arrived, some(moves)) => "At the station, {moves} moves short"
  }

  cards = sides.map(it => prospects(game, it, find_route(game, it, distances)?.size, distances))
  expect cards.join(", ") == expected
}

test "in a match the heading says that a leg was won, and in one race it doesn't" {
  (driver, winner, in_one_race, in_a_match): (Driver?, Side, Str, Str) = each(
    (none, :red, "Red wins", "Red wins the leg"),
    (none, :blue, "Blue wins", "Blue wins the leg"),
    (some(:express), :red, "You win!", "You win the leg"),
    (some(:express), :blue, "The Express wins", "The Express wins the leg"),
  )
  keys = if winner == :red { blue_to_a_stranding } else { to_a_stranding }
  race = Race.replayed(Setup { course: :larch, driver, first: winner.other() }, keyed(keys))
    else panic("a move was refused")
  expect Format.all.map(format => headline(race, format.stakes))
    == [in_one_race, in_a_match, in_a_match]
}

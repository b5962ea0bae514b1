import random
import ../rules/atlas { Course }
import ../rules/helpers { keyed }
import ./race { Setup }
import ./races { to_a_stranding }
import ./signals { open_moves }

// Red's points for bridges and for the finish, and then Blue's.
fn points_after(keys: Str) -> List<Int> {
  setup = Setup { course: :larch, driver: none, first: :red }
  race = Race.replayed(setup, keyed(keys)) else panic("a move was refused")
  Side.all.map(side => score(race, side)).flat_map(it => [it.bridges, it.finish])
}

test "a bridge earns 2 points as it's laid, however many cars are beneath it" {
  expect points_after("easdwd") == [0, 0, 0, 0]
  expect points_after(each("easdwdd", "weddwesaeessqas")) == [2, 0, 0, 0]
}

test "going over your own tail, or under your rival, earns nothing" {
  expect points_after(each("qeadqed", "wadsessa")) == [0, 0, 0, 0]
}

test "the winner earns the loser's moves short, and the loser keeps its bridges" {
  expect points_after("adqessqeaaweadeedaeqadqwsswedaweadqessqeadqqsawes") == [0, 3, 4, 0]
}

// Blue is 13 moves short in the first, and has no route in the second.
test "a finish earns 10 at most, and a stranding earns that too" {
  keys = each(
    "qdaewsawqdseaseedaeqasqqsdqsdswadaesssqaaawssdwsd",
    "edddwsdsedsdessswdadwsaswdsdesdswdsdwsasqesdeesss",
  )
  expect points_after(keys) == [0, 10, 0, 0]
  expect points_after(to_a_stranding) == [0, 0, 0, 10]
}

// This counts from the two lines of track, without playing the game.
test "in drawn races, track earns points only while a rival's car is still on what's beneath it" {
  var bridges = 0, over_empty_track = 0
  for seed in 0..60 {
    setup = Setup { course: Course.all[seed % 3], driver: none, first: Side.all[seed % 2] }
    var race = Race(setup), rng = random.new(seed)
    while not race.is_over() and race.moves.size < 40 {
      open = open_moves(race.game)
      expect race.play(open[rng.below(open.size)])
    }

    for side in Side.all {
      (cars, rival) = (setup.course.cars, race.line(side.other()))
      var expected = 0
      for i, laid in race.line(side)[cars..] {
        tail = if side == setup.first { i } else { i + 1 }
        if is_over_any(laid, rival[tail..tail + cars]) {
          expected += 2
          bridges += 1
        } else if is_over_any(laid, rival[..tail]) {
          over_empty_track += 1
        }
      }

      expect score(race, side).bridges == expected
    }
  }

  expect bridges > 0 and over_empty_track > 0
}

fn is_over_any(laid: Piece, pieces: [Piece]) -> Bool {
  pieces.any(piece => piece.square == laid.square and piece.base < laid.base)
}

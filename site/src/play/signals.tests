import ../rules/atlas { Course }
import ../rules/game { Side }
import ../rules/helpers { drawn_game, line, move, played, position }
import ../rules/track { all_moves }

fn with_red_at(x: Int, y: Int, keys: Str) -> Game {
  position(line(x, y, :north, keys), line(4, 0, :north, "s"))
}

test "a piece that points at the wall or a cliff is a dead end" {
  game = with_red_at(0, 3, "s")
  expect signal(game, move("a")) == :dead_end(:terrain(:wall))
  expect signal(game, move("w")) == :dead_end(:terrain(:rock))
  expect signal(game, move("d")).is_open()
}

test "a piece may point at a tail that's about to leave" {
  red = line(0, 1, :east, "s")
  expect signal(position(red, line(2, 1, :north, "ss")), move("s")) == :clear
  expect signal(position(red, line(2, 0, :north, "sss")), move("s"))
    == :dead_end(:blocked(:blue, 1))
}

test "a blind alley gets a caution" {
  alley = "22222\n09000\n09000\n00000\n00000\n00000"
  game = position(line(0, 1, :north, "s"), line(4, 2, :north, "s"), map: alley)
  expect signal(game, move("s")) == :caution
  expect signal(game, move("d")) == :clear
}

test "the last move may point at the wall behind the station" {
  game = position(line(2, 4, :north, "s", base: 4), line(0, 0, :north, "s"))
  expect signal(game, move("s")) == :clear
}

test "signals leave a legal move open until the race is over" (course: Course, picks: List<u8>) {
  var game = course.start(:red)
  for pick in picks {
    if game.outcome() is not none { break }
    open = game.legal_moves().filter(it => signal(game, it).is_open())
    expect not open.is_empty()
    _ = game.play(open[Int(pick) % open.size])
  }
}

// Blue's next piece has to go in the station, so Red never gets another turn.
test "nothing is a dead end if the rival will have arrived first" {
  game = position(line(0, 1, :north, "s"), line(2, 4, :north, "s", base: 4))
  expect signal(game, move("a")) == :clear
}

// Whether the rival can strand `side` within so many moves, counting both sides'.
fn can_be_trapped(game: Game, side: Side, moves: Int) -> Bool {
  if game.outcome() is some(outcome) {
    return outcome.ending == :stranded and outcome.winner != side
  }

  if moves == 0 { return false }
  nexts = all_moves.filter_map(it => game.after(it))
  if game.turn == side {
    nexts.all(next => can_be_trapped(next, side, moves - 1))
  } else {
    nexts.any(next => can_be_trapped(next, side, moves - 1))
  }
}

test "an open move gets a caution exactly if it could be trapped within three turns" {
  var on_third_turn = 0
  for seed in 0..150 {
    game = drawn_game(Course.all[seed % 3], seed)
    for open in all_moves.filter(it => signal(game, it).is_open()) {
      next = game.after(open) else panic("an open move was refused")
      is_trap = can_be_trapped(next, game.turn, 5)
      expect (signal(game, open) == :caution) == is_trap
      if is_trap and not can_be_trapped(next, game.turn, 3) { on_third_turn += 1 }
    }
  }

  expect on_third_turn > 0
}

test "a blind alley that takes four turns to end gets no caution" {
  alley = "22222\n09000\n09000\n09000\n00000\n00000"
  game = position(line(0, 0, :north, "s"), line(3, 0, :north, "s"), map: alley)
  expect can_be_trapped(played(game, "s"), :red, 7)
  expect signal(game, move("s")) == :clear
}

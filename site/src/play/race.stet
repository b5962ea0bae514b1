// A game, with who's playing it and how it got here.
import ../opponent/driver { Driver }
import ../rules/atlas { Course }
import ../rules/game { Game, Side, can_play, leads_to }
import ../rules/track { Move, Piece }

// `driver` is the page's driver for Blue. It's none if a friend drives.
pub data Setup { course: Course, driver: Driver?, first: Side }

pub type Race { pub readonly setup: Setup, pub readonly moves: List<Move>, pub readonly game: Game }
  // The sides have taken turns, so a move's number says whose it was.
  claim (@game.turn == @setup.first) == (@moves.size % 2 == 0)

pub fn Race.new(setup: Setup) -> Race {
  Race { setup, moves: [], game: setup.course.start(setup.first) }
}

// Returns none unless every move is legal.
pub fn Race.replayed(setup: Setup, moves: [Move]) -> Race? {
  claim if result is some(made) { made.setup == setup and made.moves == moves }

  var race = Race(setup)
  for move in moves {
    if not race.play(move) { return none }
  }

  race
}

pub fn Race.play(edit self, move: Move) -> Bool {
  // The page panics if this refuses a driver's move or an open one.
  claim result == can_play(old @game, move)
  claim @setup == old @setup
  claim if result {
    @moves == old @moves + [move] and leads_to(old @game, move, @game)
  }

  claim if not result { identical(self, old self) }

  if not @game.play(move) { return false }
  @moves.push(move)
  true
}

pub fn Race.is_over(self) -> Bool { @game.outcome() is not none }
pub fn Race.is_person(self, side: Side) -> Bool { side == :red or @setup.driver is none }
pub fn Race.awaits_person(self) -> Bool { not @is_over() and @is_person(@game.turn) }
pub fn Race.awaits_page(self) -> Bool { not @is_over() and not @is_person(@game.turn) }

pub fn Race.side_to_watch(self) -> Side {
  if @game.outcome()?.ending == :arrived or @awaits_page() {
    @game.turn.other()
  } else {
    @game.turn
  }
}

fn Race.side_of_move(self, number: Int) -> Side {
  if number % 2 == 0 { @setup.first } else { @setup.first.other() }
}

// All the track that a side has stood on, from where its tail began.
pub fn Race.line(self, side: Side) -> List<Piece> {
  var pieces = @setup.course.start(side).mover.pieces
  for number, move in @moves {
    if @side_of_move(number) == side { pieces.push(pieces[pieces.size - 1].then(move)) }
  }

  pieces
}

// The race as it was before a person last moved, or none if nobody has.
pub fn Race.undone(self) -> Race? {
  // It hands the turn back to a person, and takes back their one move and any reply by the page.
  claim if result is some(earlier) {
    earlier.setup == @setup
      and earlier.is_person(earlier.game.turn)
      and earlier.moves.size == @moves.size - (if @is_person(@game.turn.other()) { 1 } else { 2 })
      and earlier.moves == @moves[..earlier.moves.size]
  }

  for number in reverse 0..@moves.size {
    if @is_person(@side_of_move(number)) { return Race.replayed(@setup, @moves[..number]) }
  }

  none
}

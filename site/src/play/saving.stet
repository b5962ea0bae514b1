// A contest is saved as its moves, and is played through again when it's loaded. So whatever has
// happened to the saved text, it can't put the trains anywhere that the rules forbid.
import json { Json }
import ../opponent/driver { Driver }
import ../rules/atlas { Course }
import ../rules/game { Side }
import ../rules/track { Move }
import ./contest { Contest, Format, Plan }
import ./signals { signal }

// In a match, `first` started the first leg, and `moves` are those of the leg that's on the board.
// Points aren't saved, since the moves say what they are.
pub data SavedContest {
  course: Course = :larch,
  driver: Driver? = none,
  first: Side = :red,
  moves: List<Move> = [],
  format: Format = :one_race,
  earlier_legs: List<List<Move>> = [],

  // Who started each leg after the first. Read it through `starters_of_later_legs`.
  later_starters: List<Side> = [],
}

SavedContest is Json

pub fn SavedContest.new(contest: Contest) -> SavedContest {
  SavedContest {
    course: contest.plan.course,
    driver: contest.plan.driver,
    first: contest.first(),
    moves: contest.race.moves,
    format: contest.plan.format,
    earlier_legs: contest.earlier.map(leg => leg.race.moves),
    later_starters: contest.starters()[1..],
  }
}

// A save from before there was After you lists no starters, since the sides always alternated.
fn SavedContest.starters_of_later_legs(self) -> List<Side> {
  if not @later_starters.is_empty() { return @later_starters }
  List.filled_by(@earlier_legs.size, i => if i % 2 == 0 { @first.other() } else { @first })
}

// If it couldn't have been played, the contest starts afresh.
pub fn SavedContest.restored(self) -> Contest { @replayed() else @afresh() }

fn SavedContest.afresh(self) -> Contest {
  Contest(Plan { format: @format, course: @course, driver: @driver }, @first)
}

// Returns none unless the legs could have been played with these moves, one after another.
pub fn SavedContest.replayed(self) -> Contest? {
  claim if result is some(made) {
    made.plan == Plan { format: @format, course: @course, driver: @driver }
      and made.first() == @first
      and made.earlier.size == @earlier_legs.size
      and (every i in 0..made.earlier.size { made.earlier[i].race.moves == @earlier_legs[i] })
      and made.race.moves == @moves
  }

  // Each leg has the starter that it's said to have had.
  claim if result is some(made) and not @later_starters.is_empty() {
    every i in 0..@earlier_legs.size { made.starters()[i + 1] == @later_starters[i] }
  }

  starters = @starters_of_later_legs()
  if starters.size != @earlier_legs.size { return none }

  var contest = @afresh()
  for number, moves in @earlier_legs {
    invariant contest.earlier.size == number and contest.race.moves.is_empty()
    invariant if number > 0 { contest.race.setup.first == starters[number - 1] }

    if not replay_leg(edit contest, moves) { return none }
    if not begin_next_leg(edit contest, starters[number]) { return none }
  }

  if replay_leg(edit contest, @moves) { contest } else { none }
}

// Returns false unless the next leg can begin now, with that side to move.
fn begin_next_leg(edit contest: Contest, starter: Side) -> Bool {
  if not contest.start_next_leg() { return false }
  contest.race.setup.first == starter or contest.hand_over()
}

// Returns false unless every move could have been made.
fn replay_leg(edit contest: Contest, moves: [Move]) -> Bool {
  claim contest.plan == old contest.plan and identical(contest.earlier, old contest.earlier)
  claim contest.race.setup == old contest.race.setup
  claim if result { contest.race.moves == old contest.race.moves + moves }

  for move in moves {
    // A dead end is legal, though the page closes it. In a match it would give the rival points
    // that no real play could. One race has no score to protect, so it isn't dropped for that.
    if contest.plan.format.stakes == :points and not signal(contest.race.game, move).is_open() {
      return false
    }

    if not contest.play(move) { return false }
  }

  true
}

// Unless it has to start afresh, a contest comes back with the sides that really started its legs.
pub proof fn keeps_its_starters(contest: Contest) {
  claim if SavedContest(contest).restored() returns loaded {
    loaded.starters() == contest.starters() or not loaded.has_begun()
  }
}

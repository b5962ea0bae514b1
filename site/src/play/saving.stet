// A race is saved as its moves, and is played through again when it's loaded. So whatever has
// happened to the saved text, it can't put the trains anywhere that the rules forbid.
import json { Json }
import ../opponent/driver { Driver }
import ../rules/atlas { Course }
import ../rules/game { Side }
import ../rules/track { Move }
import ./contest { Contest, Format }
import ./race { Setup }

// In a match, `first` started the first leg, and `moves` are those of the leg that's on the board.
// Points aren't saved, since the moves say what they are.
pub data SavedContest {
  course: Course = :larch,
  driver: Driver? = none,
  first: Side = :red,
  moves: List<Move> = [],
  format: Format = :one_race,
  earlier_legs: List<List<Move>> = [],

  // Who started each leg after the first. Older saves have none, and there the sides alternated.
  later_starters: List<Side> = [],
}

SavedContest is Json

pub fn SavedContest.new(contest: Contest) -> SavedContest {
  SavedContest {
    course: contest.setup.course,
    driver: contest.setup.driver,
    first: contest.setup.first,
    moves: contest.race.moves,
    format: contest.format,
    earlier_legs: contest.earlier.map(leg => leg.race.moves),
    later_starters: contest.starters()[1..],
  }
}

// If it couldn't have been played, the contest starts afresh.
pub fn SavedContest.restored(self) -> Contest {
  setup = Setup { course: @course, driver: @driver, first: @first }
  Contest.replayed(@format, setup, @earlier_legs + [@moves], later_starters: @later_starters)
    else Contest(@format, setup)
}

// Unless it has to start afresh, a contest comes back with the sides that really started its legs.
pub proof fn keeps_its_starters(contest: Contest) {
  claim if SavedContest(contest).restored() returns loaded {
    loaded.starters() == contest.starters() or not loaded.has_begun()
  }
}

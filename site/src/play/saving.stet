// A race is saved as its moves, and is played through again when it's loaded. So whatever has
// happened to the saved text, it can't put the trains anywhere that the rules forbid.
import json { Json }
import ../opponent/driver { Driver }
import ../rules/atlas { Course }
import ../rules/game { Side }
import ../rules/track { Move }
import ./race { Race, Setup }

pub data SavedRace {
  course: Course = :larch,
  driver: Driver? = none,
  first: Side = :red,
  moves: List<Move> = [],
}

SavedRace is Json

pub fn SavedRace.new(race: Race) -> SavedRace {
  setup = race.setup
  SavedRace { course: setup.course, driver: setup.driver, first: setup.first, moves: race.moves }
}

// If any move is illegal, the race starts afresh.
pub fn SavedRace.restored(self) -> Race {
  setup = Setup { course: @course, driver: @driver, first: @first }
  Race.replayed(setup, @moves) else Race(setup)
}

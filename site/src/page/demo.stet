// While a race is being chosen, the page races itself up that gorge.
import random
import ../opponent/distances { Distances }
import ../opponent/driver { Driver }
import ../play/playhead { Playhead }
import ../play/race { Race, Setup }
import ../rules/atlas { Course }
import ../rules/gorge { Gorge }

// The demonstration opens this many moves in, when the trains have begun to loop.
const opening = Playhead { time: 9.0, is_rolling: true }
const seconds_at_the_end = 3.0

pub var race = race_up(:larch)
pub var playhead = opening
var seconds_rested = 0.0

live course = @race.setup.course
live distances = Distances(Gorge(@course.map))

fn race_up(chosen: Course) -> Race { Race(Setup { course: chosen, driver: none, first: :red }) }

pub fn show(chosen: Course) {
  @race = race_up(chosen)
  @playhead = opening
  @seconds_rested = 0.0
}

pub fn advance(seconds: F64) {
  if @playhead.is_at_end(@race) { @seconds_rested += seconds }
  if @seconds_rested > seconds_at_the_end { show(@course) }

  // The moves are kept a little ahead of the picture, so that the trains never have to stop.
  while F64(@race.moves.size) < @playhead.time + 2.0 and not @race.is_over() {
    var rng = random.new(Random.below(1_000_000))
    move = Driver.local.choose(@race.game, @distances, edit rng) else break
    if not @race.play(move) { panic("a driver only chooses legal moves") }
  }

  @playhead.advance(@race, seconds)
}

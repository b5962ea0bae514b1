// Which moment of a race is on show. One clock drives both trains, so however far the picture lags
// behind the moves, a train never runs into a place before the other has begun to leave it.
import ../rules/game { Side }
import ../scene/shown_train { ShownTrain }
import ../scene/space { Point, middle_of }
import ./race { Race }

const moves_a_second = 2.6

// `time` counts both sides' moves. The trains take turns, unless they're `rolling`, when both go at
// a steady speed with one half a piece behind the other.
pub data Playhead { time: F64 = 0.0, is_rolling: Bool = false }

fn Playhead.end(self, race: Race) -> F64 {
  F64(race.moves.size) + (if @is_rolling { 1.0 } else { 0.0 })
}

pub fn Playhead.is_at_end(self, race: Race) -> Bool { @time == @end(race) }

pub fn Playhead.advance(edit self, race: Race, seconds: F64) {
  end = @end(race)
  hurry = if @is_rolling { 1.4 } else { max(1.0, end - @time) }
  @time = min(@time + seconds * moves_a_second * hurry, end)
}

pub fn Playhead.train(self, race: Race, side: Side) -> ShownTrain {
  (line, cars) = (race.line(side), race.setup.course.cars)
  own_time = max(@time - (if side == race.setup.first { 0.0 } else { 1.0 }), 0.0)
  rounds = (own_time / 2.0).floor()
  traveled = if @is_rolling { own_time / 2.0 } else { rounds + eased(own_time - rounds * 2.0) }
  engine_at = min(F64(cars - 1) + traveled, F64(line.size - 1))
  ShownTrain { side, cars, line, engine_at }
}

// What the camera keeps in view: the place for the next piece, or the engine itself in a replay.
pub fn Playhead.subject(self, race: Race) -> Point {
  if @is_rolling { return @train(race, race.side_to_watch()).engine() }
  engine = race.game.train(race.side_to_watch()).engine()
  middle_of(engine.ahead(), engine.top())
}

fn eased(share: F64) -> F64 {
  if share >= 1.0 { 1.0 } else { share * share * (3.0 - 2.0 * share) }
}

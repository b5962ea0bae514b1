// Gathers what the canvas should show from the state of the race.
import ../rules/game { Side }
import ../scene/markers { Offer }
import ../scene/scene { Scene }
import ./state

// Markers wait for the trains to stop, or they'd be ahead of an engine that isn't there yet.
live is_at_rest = state.playhead.time == state.playhead.end(state.race)

pub live offers: List<Offer> = if @is_at_rest { current_offers() } else { [] }

fn current_offers() -> List<Offer> {
  state.choices.map(((move, signal)) => Offer {
    piece: state.race.game.mover.engine().then(move),
    is_open: signal.is_open(),
    is_risky: signal == :caution,
    is_considered: state.considered == move,
  })
}

pub fn scene(seconds: F64) -> Scene {
  Scene {
    gorge: state.race.game.gorge,
    runs: Side.all.map(side => state.playhead.run(state.race, side)),
    seconds,
    winner: if @is_at_rest { state.race.game.outcome()?.winner } else { none },
    offers: @offers,
  }
}

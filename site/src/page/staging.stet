// Gathers what the canvas should show from the state of the race.
import ../play/playhead { Playhead }
import ../play/race { Race }
import ../play/signals { Signal }
import ../rules/game { Side }
import ../rules/track { Piece }
import ../scene/markers { Offer }
import ../scene/notes { Note }
import ../scene/scene { Scene }
import ../scene/space { Point }
import ./demo
import ./state

// Markers wait for the trains to stop, or they'd be ahead of an engine that isn't there yet.
live is_at_rest = state.playhead.is_at_end(state.race)

pub live offers: List<Offer> = if @is_at_rest { current_offers() } else { [] }

live notes: List<Note> = if @is_at_rest { Side.all.flat_map(side => notes_on(side)) } else { [] }

fn notes_on(side: Side) -> List<Note> {
  if state.race.is_over() { return [:trail(side, state.race.line(side))] }
  if not state.shows_forecast { return [] }
  [:route(side, state.route_of(side) else []), :countdown(state.race.game.train(side).pieces)]
}

fn current_offers() -> List<Offer> {
  engine = state.race.game.mover.engine()
  state.choices.map(((move, signal)) => Offer {
    ..offer(engine.then(move), signal, state.highlighted == move),
    earns_points: state.earns_points(move),
  })
}

fn offer(piece: Piece, signal: Signal, is_considered: Bool) -> Offer {
  Offer { piece, is_open: signal.is_open(), is_risky: signal == :caution, is_considered }
}

// What the camera keeps in view.
pub fn subject() -> Point {
  if state.is_in_lobby { return demo.playhead.train(demo.race, :red).engine() }
  state.playhead.subject(state.race)
}

pub fn scene(seconds: F64) -> Scene {
  if state.is_in_lobby { return bare_scene(demo.race, demo.playhead, seconds) }
  Scene { ..bare_scene(state.race, state.playhead, seconds), notes: @notes, offers: @offers }
}

fn bare_scene(race: Race, playhead: Playhead, seconds: F64) -> Scene {
  Scene {
    gorge: race.game.gorge,
    trains: Side.all.map(side => playhead.train(race, side)),
    seconds,
    winner: if playhead.is_at_end(race) { race.game.outcome()?.winner } else { none },
  }
}

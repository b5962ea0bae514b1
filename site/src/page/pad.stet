// The six buttons that lay a piece of track.
import icons { Icon }
import ../play/points { bridge_points }
import ../play/wording { move_name }
import ../rules/track { Move, all_moves }
import ./lookout
import ./presses { TurnButton }
import ./state

// These keys are in the same order as the moves, and have the same layout as the buttons.
pub const move_keys = ["q", "w", "e", "a", "s", "d"]

live bearing = lookout.goal.bearing(state.followed.leaves())

pub view Pad() {
  <div class="pad" role="group" aria-label="Lay a piece">
    for i, move in all_moves key i {
      <MoveButton move={move} shortcut={move_keys[i]}/>
    }
  </div>
}

// A move that's closed can still be pressed, to find out why.
view MoveButton(move: Move, shortcut: Str) {
  live signal = state.signal_for(move)
  live is_open = @signal?.is_open() else false
  live is_bridge = state.earns_points(move)

  <TurnButton
    class="plain {move.grade.name}"
    class.caution={@signal is some(:caution)}
    class.hinted={state.hint == move}
    aria-label={move_name(move)}
    aria-description={if @is_bridge { some("A bridge, for {bridge_points} points") } else { none }}
    aria-disabled={not @is_open}
    on.press={state.lay(move)}
    on.point={state.consider(move)}
    on.pointerleave={if not event.touch { state.consider(none) }}
    on.focus={state.consider(move)}
    on.blur={state.consider(none)}
  >
    // Left and right are the driver's, so the arrow is turned the way that the engine faces.
    <span class="arrow" style.rotate="{@bearing}deg">
      match move.turn {
        :left => <Icon name={icons.corner_up_left}/>
        :straight => <Icon name={icons.arrow_up}/>
        :right => <Icon name={icons.corner_up_right}/>
      }
    </span>
    <span>{move_name(move)}</span>
    if @is_bridge { <span class="bonus">"+{bridge_points}"</span> }
    <kbd>{shortcut}</kbd>
  </TurnButton>
}

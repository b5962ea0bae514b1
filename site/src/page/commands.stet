// The keyboard's shortcuts.
import widgets/shortcuts { Command }
import ../play/wording { move_name }
import ../rules/track { Move, all_moves }
import ./lookout
import ./pad { move_keys }
import ./state

pub type Order =
  | lay(Move)
  | hand_over
  | undo
  | hint
  | forecast
  | turn(eighths: Int)
  | tilt(steps: Int)
  | approach(steps: Int)
  | zoom

const others: List<Command<Order>> = [
  Command { id: Order.hand_over, label: "After you", keys: "y" },
  Command { id: Order.undo, label: "Undo", keys: "u" },
  Command { id: Order.hint, label: "Hint", keys: "h" },
  Command { id: Order.forecast, label: "Forecast", keys: "f" },
  Command { id: Order.turn(1), label: "Turn the board left", keys: "j" },
  Command { id: Order.zoom, label: "Zoom in or out", keys: "k" },
  Command { id: Order.turn(-1), label: "Turn the board right", keys: "l" },
  Command { id: Order.tilt(1), label: "Look from higher up", keys: "i" },
  Command { id: Order.tilt(-1), label: "Look from lower down", keys: "m" },
  Command { id: Order.approach(1), label: "Move nearer", keys: "n" },
  Command { id: Order.approach(-1), label: "Move back", keys: "b" },
]

const laying = List.filled_by(all_moves.size, i => {
  Command { id: Order.lay(all_moves[i]), label: move_name(all_moves[i]), keys: move_keys[i] }
})

pub const all = laying + others

var listener = shortcuts.Listener()

pub fn press(event: KeyEvent) {
  // A key that's held down would otherwise make the other side's move too.
  if event.repeat { return }
  order = @listener.press(event, all) else return
  match order {
    :turn(eighths) => lookout.turn(F64(eighths))
    :tilt(steps) => lookout.tilt(F64(steps))
    :approach(steps) => lookout.approach(F64(steps))
    :zoom => lookout.toggle_zoom()
    _ if state.is_in_lobby => return
    :lay(move) => state.lay(move)
    :hand_over => state.hand_over()
    :undo => state.undo()
    :hint => state.give_hint()
    :forecast => state.toggle_forecast()
  }
}

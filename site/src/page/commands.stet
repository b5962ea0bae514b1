// The keyboard's shortcuts.
import widgets/shortcuts { Command }
import ../play/wording { move_name }
import ../rules/track { Move, all_moves }
import ./pad { move_keys }
import ./state

pub type Order = lay(Move)

pub live commands = List.filled_by(all_moves.size, i => {
  Command { id: Order.lay(all_moves[i]), label: move_name(all_moves[i]), keys: move_keys[i] }
})

var listener = shortcuts.Listener()

pub fn press(event: KeyEvent) {
  // A key that's held down would otherwise make the other side's move too.
  if event.repeat { return }
  order = @listener.press(event, @commands) else return
  match order {
    :lay(move) => state.lay(move)
  }
}

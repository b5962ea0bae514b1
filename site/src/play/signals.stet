// What a player is told about each move before making it.
//
// A piece decides which square the next one has to go in, so a legal move can be a fatal one.
// Signals keep people from losing by such a slip.
import ../rules/game { Game, Refusal }
import ../rules/track { Move }

// A caution means that the train could be stranded within this many turns.
const caution_turns = 3

pub type Signal = clear | caution | dead_end(Refusal) | refused(Refusal)

pub fn Signal.is_open(self) -> Bool { self is :clear | :caution }

pub fn signal(game: Game, move: Move) -> Signal {
  if game.refusal(move) is some(refusal) { return :refused(refusal) }
  if dead_end(game, move) is some(refusal) {
    // A train has to move, so if every way is a dead end, they're all left open.
    has_way_out = game.legal_moves().any(other => dead_end(game, other) is none)
    return if has_way_out { :dead_end(refusal) } else { :caution }
  }

  if risks_stranding(game, move, caution_turns) { :caution } else { :clear }
}

// What would stop the train on its next turn, whatever its rival did meanwhile.
fn dead_end(game: Game, move: Move) -> Refusal? {
  replies = after_replies(game, move)
  if replies.any(next => not next.legal_moves().is_empty()) { return none }
  (try replies.last()).refusal(Move { turn: :straight, grade: :level })
}

fn risks_stranding(game: Game, move: Move, turns: Int) -> Bool {
  after_replies(game, move).any(next => {
    if next.outcome() is some(outcome) { return outcome.ending == :stranded }
    turns > 1 and next.legal_moves().all(escape => risks_stranding(next, escape, turns - 1))
  })
}

fn after_replies(game: Game, move: Move) -> List<Game> {
  moved = game.after(move) else return []
  moved.legal_moves().filter_map(reply => moved.after(reply))
}

// What a player is told about each move before making it.
//
// A piece decides which square the next one has to go in, so a legal move can be a fatal one.
// Signals keep people from losing by such a slip.
import ../rules/game { Game, Refusal, can_play, is_legal, is_stranded }
import ../rules/track { Move, all_moves }

// A caution means that the train could be stranded within this many turns.
const caution_turns = 3

pub type Signal = clear | caution | dead_end(Refusal) | refused(Refusal)

pub fn Signal.is_open(self) -> Bool { self is :clear | :caution }

// The race goes on after this move, and every reply leaves the side that made it stranded.
pub spec fn is_sure_to_strand(game: Game, move: Move) -> Bool {
  moved = game.after(move) else return false
  (any reply: Move { can_play(moved, reply) }) and every reply: Move {
    if moved.after(reply) is some(next) { is_stranded(next) }
  }
}

// Some reply to this move leaves the side that made it stranded.
pub spec fn can_strand(game: Game, move: Move) -> Bool {
  moved = game.after(move) else return false
  any reply: Move { moved.after(reply) is some(next) and is_stranded(next) }
}

pub fn signal(game: Game, move: Move) -> Signal {
  spec has_other_way = any other: Move {
    is_legal(game, other) and not is_sure_to_strand(game, other)
  }

  claim (result is :refused(_)) == not is_legal(game, move)
  claim (result is :dead_end(_)) == (is_sure_to_strand(game, move) and has_other_way)

  // Nobody is stranded on their next turn by a move that was shown as clear.
  claim if result == :clear { not can_strand(game, move) }

  if game.refusal(move) is some(refusal) { return :refused(refusal) }
  if dead_end(game, move) is some(refusal) {
    // A train has to move, so if every way is a dead end, they're all left open.
    has_way_out = game.legal_moves().any(other => dead_end(game, other) is none)
    return if has_way_out { :dead_end(refusal) } else { :caution }
  }

  if risks_stranding(game, move, caution_turns) { :caution } else { :clear }
}

pub fn open_moves(game: Game) -> List<Move> {
  claim every move: Move { result.has(move) == signal(game, move).is_open() }

  all_moves.filter(move => signal(game, move).is_open())
}

// However bad things are, the signals never leave a person without a move that the game accepts.
pub proof fn leaves_a_move_open(game: Game) {
  require game.outcome() is none
  claim any move: Move { signal(game, move).is_open() and can_play(game, move) }
}

// What would stop the train on its next turn, whatever its rival did meanwhile.
fn dead_end(game: Game, move: Move) -> Refusal? {
  claim (result is not none) == is_sure_to_strand(game, move)

  replies = after_replies(game, move)
  if replies.any(next => next.outcome()?.ending != :stranded) { return none }
  (try replies.last()).refusal(Move { turn: :straight, grade: :level })
}

fn risks_stranding(game: Game, move: Move, turns: Int) -> Bool {
  claim if can_strand(game, move) { result }

  after_replies(game, move).any(next => {
    if next.outcome() is some(outcome) { return outcome.ending == :stranded }
    turns > 1 and next.legal_moves().all(escape => risks_stranding(next, escape, turns - 1))
  })
}

fn after_replies(game: Game, move: Move) -> List<Game> {
  claim every next in result {
    game.after(move) is some(moved)
      and any reply: Move { identical(moved.after(reply), some(next)) }
  }

  claim if game.after(move) is some(moved) {
    every reply: Move {
      if moved.after(reply) is some(next) {
        any listed in result { identical(listed, next) }
      }
    }
  }

  moved = game.after(move) else return []
  moved.legal_moves().filter_map(reply => moved.after(reply))
}

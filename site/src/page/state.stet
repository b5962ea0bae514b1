// The contest that's being played, and everything that can happen to it.
import random
import storage
import ../opponent/distances { Distances }
import ../opponent/driver { Driver }
import ../opponent/routes { find_route }
import ../play/contest { Contest, Plan }
import ../play/playhead { Playhead }
import ../play/points { is_at_a_bridge }
import ../play/saving { SavedContest }
import ../play/signals { Signal, signal }
import ../rules/game { Side }
import ../rules/gorge { Gorge }
import ../rules/track { Move, Piece, all_moves }
import ./demo
import ./sound

// The page waits this long before it replies, so that the two moves can be told apart.
const thinking_time = 500ms

// Each tab keeps a race of its own, and a new tab takes up the one that was last played in any.
// These are only read when the page opens.
live own_save = storage.slot("race", SavedContest {}, area: :session)
live last_save = storage.slot("race", SavedContest {})

pub var contest = (@own_save.found else @last_save.value).restored()
pub live race = @contest.race
pub var playhead = Playhead { time: F64(@race.moves.size) }
pub var is_in_lobby = not @contest.is_under_way()

// The move that's being pointed at, or that was just refused.
pub var considered: Move? = none
pub var hint: Move? = none
pub var shows_forecast = false

live course = @race.setup.course
pub live distances = Distances(Gorge(@course.map))
pub live stakes = @contest.plan.format.stakes
live routes = Side.all.map(side => find_route(@race.game, side, @distances))

// The piece under the engine that a person will move next, or else under the one that ended the
// race.
pub live followed = @race.game.train(@race.side_to_watch()).engine()

// This is empty unless it's a person's turn.
pub live choices: List<(Move, Signal)> = if @race.awaits_person() and not @is_in_lobby {
  all_moves.map(move => (move, signal(@race.game, move)))
} else {
  []
}

pub live highlighted = if @considered is not none { @considered } else { @hint }

pub live can_undo = @race.undone() is not none
pub live can_hand_over = @contest.can_hand_over()

pub fn route_of(side: Side) -> List<Piece>? { @routes[Int(side)] }

pub fn signal_for(move: Move) -> Signal? { @choices.first_where(choice => choice.0 == move)?.1 }

// Whether the move is open, and would earn points as a bridge.
pub fn earns_points(move: Move) -> Bool {
  shown = signal_for(move) else return false
  shown.is_open() and @stakes == :points and is_at_a_bridge(@race.game)
}

pub fn start(plan: Plan, first: Side) {
  @contest = Contest(plan, first)
  save()
  resume()
}

pub fn resume() {
  @is_in_lobby = false
  @playhead = Playhead { time: F64(@race.moves.size) }
  @considered = none
  @hint = none
}

pub fn start_next_leg() {
  if not @contest.start_next_leg() { panic("the next leg is only offered between legs") }
  save()
  resume()
}

pub fn hand_over() {
  if not @contest.hand_over() { return }
  save()
  resume()
}

// Moving first is worth a good deal, so the sides take turns at it.
pub fn rematch() {
  if @contest.is_under_way() { panic("a rematch is only offered at the finish") }

  start(@contest.plan, @contest.first().other())
}

pub fn replay() { @playhead = Playhead { is_rolling: true } }

pub fn go_to_lobby() {
  @is_in_lobby = true
  demo.show(@course)
}

pub fn consider(move: Move?) { @considered = move }

pub fn lay(move: Move) {
  shown = signal_for(move) else return
  if shown.is_open() { play(move) } else { @considered = move }
}

fn play(move: Move) {
  if not @contest.play(move) { panic("only legal moves are offered") }
  sound.clack()
  if @race.is_over() { sound.whistle() }
  save()
  @considered = none
  @hint = none
}

fn save() {
  @own_save.set(SavedContest(@contest))
  @last_save.set(SavedContest(@contest))
}

// A race that a new tab takes up is its own, even before anyone moves there.
task take_up_the_contest {
  if @contest.has_begun() { @own_save.set(SavedContest(@contest)) }
}

pub fn undo() {
  if not @contest.undo() { return }
  save()
  resume()
}

// The seed is fixed, so that asking twice gives the same answer.
pub fn give_hint() {
  if @choices.is_empty() { return }
  var rng = random.new(@race.moves.size)
  @hint = Driver.express.choose(@race.game, @distances, edit rng, stakes: @stakes)
  @considered = none
}

pub fn toggle_forecast() { @shows_forecast = not @shows_forecast }

pub fn advance_playhead(seconds: F64) { @playhead.advance(@race, seconds) }

task reply {
  run while @race.awaits_page() and not @is_in_lobby

  await sleep(thinking_time)
  driver = @race.setup.driver else return
  var rng = random.new(Random.below(1_000_000))
  if driver.choose(@race.game, @distances, edit rng, stakes: @stakes) is some(move) { play(move) }
}

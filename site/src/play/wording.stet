// The sentences that the page shows about a race.
import ../opponent/distances { Distances, can_arrive, counts_the_fewest_moves, unreachable }
import ../rules/game { Game, Refusal, Side, has_arrived, is_legal, is_stranded }
import ../rules/track { Move, Piece }
import ./contest { Contest }
import ./points { Stakes }
import ./race { Race }
import ./signals { Signal, signal }

pub fn levels(steps: Int) -> Text {
  if steps == 1 { "½" } else if steps % 2 == 1 { "{steps / 2}½" } else { "{steps / 2}" }
}

pub fn move_name(move: Move) -> Text {
  if move.grade == :climb { "Climb {move.turn.name}" } else { "Level {move.turn.name}" }
}

pub fn player_name(race: Race, side: Side) -> Text {
  driver = race.setup.driver else return side.label
  if side == :red { "You" } else { "The {driver.title}" }
}

pub fn headline(race: Race, stakes: Stakes) -> Text {
  side = race.game.outcome()?.winner else race.game.turn
  is_you = side == :red and race.setup.driver is not none
  name = player_name(race, side)
  if race.is_over() {
    if stakes == :points {
      return if is_you { "You win the leg" } else { "{name} wins the leg" }
    }

    return if is_you { "You win!" } else { "{name} wins" }
  }

  if is_you { "Your move" } else { "{name}’s move" }
}

pub fn leg_title(contest: Contest) -> Text {
  "Leg {contest.earlier.size + 1} of {contest.plan.format.legs}"
}

// How a match has ended, given each side's total.
pub fn verdict(red: Int, blue: Int) -> Text {
  claim if red > blue { result == "Match to Red, {red} to {blue}" }
  claim if blue > red { result == "Match to Blue, {blue} to {red}" }
  claim if red == blue { result == "Match drawn, {red} all" }

  if red == blue { return "Match drawn, {red} all" }
  winner: Side = if red > blue { :red } else { :blue }
  "Match to {winner.label}, {max(red, blue)} to {min(red, blue)}"
}

// What to say while no move is being pointed at.
pub fn situation(race: Race) -> Text {
  spec has_legal_climb = any move: Move { move.grade == :climb and is_legal(race.game, move) }
  spec has_open_climb = any move: Move {
    move.grade == :climb and signal(race.game, move).is_open()
  }

  // Nobody is promised a climb that they can't lay.
  claim if result.ends_with("may climb.") {
    race.awaits_person() and has_legal_climb and has_open_climb
  }

  // Nobody is talked out of a climb that they can lay.
  claim if result.ends_with("has to be level.") { not has_open_climb }

  // After their first move, a person is always told which it is, and whether dead ends are why.
  claim if race.awaits_person() and race.moves.size >= 2 {
    result.ends_with(if has_open_climb { "may climb." } else { "has to be level." })
      and result.contains("dead end") == (has_legal_climb and not has_open_climb)
  }

  game = race.game
  climbs = game.legal_moves().filter(move => move.grade == :climb)
  match game.outcome()?.ending {
    some(:arrived) =>
      "{game.turn.other().label} reached the summit in {(race.moves.size + 1) / 2} moves."
    some(:stranded) => "{game.turn.label} is stranded, with nowhere to lay track."
    none if race.awaits_page() => "It’s working out when each tail will clear."
    none if race.moves.size < 2 =>
      "Pick a marker by your engine, or a button below. Gold climbs, and white stays level."
    none if climbs.any(move => signal(game, move).is_open()) =>
      "Lay a piece of track. This one may climb."
    none if not climbs.is_empty() =>
      "A climb here would be a dead end, so this piece has to be level."
    none if game.mover.engine().move.grade == :climb =>
      "You’ve just climbed, so this piece has to be level."
    none => "There’s no room to climb here, so this piece has to be level."
  }
}

pub fn advice(game: Game, move: Move, signal: Signal) -> Text {
  laid = game.mover.engine().then(move)
  match signal {
    :clear if laid.square == game.gorge.station() => "{move_name(move)}, into the station!"
    :clear if move.grade == :climb => "{move_name(move)}, to level {levels(laid.top())}."
    :clear => "{move_name(move)}, staying at level {levels(laid.top())}."
    :caution => "{move_name(move)} is risky: you could soon be stranded."
    :refused(refusal) => "Not allowed: {reason(game, laid, refusal)}."
    :dead_end(refusal) => "Dead end: {reason(game, laid.then(move), refusal)}."
  }
}

fn reason(game: Game, piece: Piece, refusal: Refusal) -> Text {
  match refusal {
    :too_steep => "a climb has to follow a level piece"
    :terrain(:wall) => "that leads off the board"
    :terrain(:too_tall) => "a trestle can’t be more than 3 levels tall"
    :terrain(:above_summit) => "you’re already as high as the station"
    :terrain(:rock) => "the rock there is at level {levels(game.gorge.height(piece.square))}, and you’d be at {levels(piece.base)}"
    :blocked(side, moves) if side == game.turn =>
      "you’d meet your own train, {(moves - 1).with_noun("move", "moves")} too soon"
    :blocked(side, moves) =>
      "you’d meet {side.label}’s train, {moves.with_noun("move", "moves")} too soon"
  }
}

// How a side stands, given the length of the route that was found for it. A route supposes that
// both trains will drive on, so it says nothing once the race is over.
pub fn prospects(game: Game, side: Side, moves_to_go: Int?, distances: Distances) -> Text {
  spec engine = game.train(side).engine()
  spec is_beaten = has_arrived(game, side.other()) and distances.are_exact(game.gorge)

  claim if has_arrived(game, side) { result == "At the station" }
  claim if is_stranded(game) {
    result == if side == game.turn { "Stranded" } else { "Last train running" }
  }

  // A loser is told the fewest moves that it would have needed on an empty board.
  claim every moves in 1..1000 {
    if is_beaten
        and can_arrive(game.gorge, engine, moves)
        and not can_arrive(game.gorge, engine, moves - 1) {
      result == if moves == 1 { "1 move short" } else { "{moves} moves short" }
    }
  }

  // No loser is told that it had no way there when it had one, or the other way round.
  claim if is_beaten {
    (result == "No route in sight") == not can_arrive(game.gorge, engine, 999)
  }

  proof counts_the_fewest_moves(distances, game.gorge, engine)
  match game.outcome()?.ending {
    some(:stranded) => if side == game.turn { "Stranded" } else { "Last train running" }
    some(:arrived) if side != game.turn => "At the station"
    some(:arrived) => {
      moves = distances.from(game.train(side).engine())
      if moves == unreachable { return "No route in sight" }
      "{moves.with_noun("move", "moves")} short"
    }
    none => {
      moves = moves_to_go else return "No route in sight"
      "{moves.with_noun("move", "moves")} to go"
    }
  }
}

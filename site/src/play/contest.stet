// One race, or a match of several, each of which is a leg.
import ../opponent/driver { Driver }
import ../rules/atlas { Course }
import ../rules/game { Side, can_play }
import ../rules/track { Move }
import ./points { Score, Stakes, has_earned, score }
import ./race { Race, Setup }

pub table Format | title: Str       | legs: Int | stakes: Stakes {
  one_race       | "One race"       | 1         | :race
  two_legs       | "A match"        | 2         | :points
  cup            | "The Summit Cup" | 6         | :points
}

// What was chosen in the lobby, which never changes. The cup visits every gorge, so there `course`
// is only kept to be saved. To find the gorge that's being raced, ask the race.
pub data Plan { format: Format, course: Course, driver: Driver? }

// Legs are numbered from 0.
fn Plan.setup_of_leg(self, number: Int, first: Side) -> Setup {
  course = if @format == :cup { Course.all[number / 2] } else { @course }
  Setup { course, driver: @driver, first }
}

// Whether `leg` can come after the `earlier` ones. Either side may start on a new gorge, and then
// the other starts the second leg there.
spec fn can_follow(plan: Plan, earlier: [Leg], leg: Setup) -> Bool {
  leg == plan.setup_of_leg(earlier.size, leg.first)
    and (if earlier.size % 2 == 1 { leg.first != earlier[earlier.size - 1].race.setup.first })
}

// A race, with what each side has earned in it.
pub type Leg { pub readonly race: Race, red: Score, blue: Score }
  claim has_earned(@race, :red, @red) and has_earned(@race, :blue, @blue)

fn Leg.new(race: Race) -> Leg {
  Leg { race, red: score(race, :red), blue: score(race, :blue) }
}

pub fn Leg.score(self, side: Side) -> Score {
  claim has_earned(@race, side, result)

  if side == :red { @red } else { @blue }
}

// `race` is the leg that's on the board, which stays there after its finish until the next is
// started.
pub type Contest {
  pub readonly plan: Plan,
  pub readonly earlier: List<Leg>,
  pub readonly race: Race,
}
  claim @earlier.size < @plan.format.legs
  // No leg is skipped or left unfinished.
  claim every leg in @earlier { leg.race.is_over() }
  claim every i in 0..@earlier.size { can_follow(@plan, @earlier[..i], @earlier[i].race.setup) }
  claim can_follow(@plan, @earlier, @race.setup)

pub fn Contest.new(plan: Plan, first: Side) -> Contest {
  claim result.plan == plan and result.first() == first
  claim result.earlier.is_empty() and result.race.moves.is_empty()

  Contest { plan, earlier: [], race: Race(plan.setup_of_leg(0, first)) }
}

pub fn Contest.has_begun(self) -> Bool { not @earlier.is_empty() or not @race.moves.is_empty() }
pub fn Contest.is_over(self) -> Bool { @race.is_over() and @earlier.size + 1 == @plan.format.legs }
pub fn Contest.is_under_way(self) -> Bool { @has_begun() and not @is_over() }

pub fn Contest.play(edit self, move: Move) -> Bool {
  claim result == can_play(old @race.game, move)
  claim identical(self, Contest { ..old self, race: @race }) and @race.setup == old @race.setup
  claim @race.moves == if result { old @race.moves + [move] } else { old @race.moves }

  @race.play(move)
}

// A gorge's second leg can't be handed over, or one side would start both of the legs there.
pub fn Contest.can_hand_over(self) -> Bool {
  @race.moves.is_empty() and @race.awaits_person() and @earlier.size % 2 == 0
}

// Gives the first move of the race or leg to the other side. Returns false if it can't be given.
pub fn Contest.hand_over(edit self) -> Bool {
  spec before = old self
  claim result
    == (before.race.moves.is_empty()
      and before.race.awaits_person()
      and before.earlier.size is 0 | 2 | 4)
  claim if result {
    @race.setup == Setup { ..before.race.setup, first: before.race.game.turn.other() }
  }

  claim if result { @race.game.turn != before.race.game.turn } else { identical(self, before) }

  // Nobody skips a turn once a piece has been laid.
  claim if not before.race.moves.is_empty() { identical(self, before) }

  // It lays no piece, and leaves the earlier legs alone.
  claim @race.moves == before.race.moves
  claim @plan == before.plan and identical(@earlier, before.earlier)

  // It changes nobody's points. That no gorge starts with its race already over is only tested,
  // since a proof can't read the maps.
  claim every side: Side {
    if before.legs() returns legs_before {
      if @legs() returns legs {
        @race.is_over() or total(legs, side) == total(legs_before, side)
      }
    }
  }

  if not @can_hand_over() { return false }
  @race = Race(Setup { ..@race.setup, first: @race.setup.first.other() })
  true
}

// Returns false, and changes nothing, if no person has moved in this leg.
pub fn Contest.undo(edit self) -> Bool {
  claim result == (old @race.undone() is not none)

  // It never goes back into an earlier leg.
  claim identical(self, Contest { ..old self, race: @race })
  claim if result { identical(some(@race), old @race.undone()) } else { identical(self, old self) }

  // It never takes back a handover.
  claim @starters() == (old self).starters()

  @race = @race.undone() else return false
  true
}

// Returns false, and changes nothing, except between two legs.
pub fn Contest.start_next_leg(edit self) -> Bool {
  spec before = old self
  claim result == (before.race.is_over() and not before.is_over())
  claim @plan == before.plan and @first() == before.first()
  claim if not result { identical(self, before) }

  // The leg that has ended is kept as it was, after the others.
  claim if result {
    @earlier.size == before.earlier.size + 1
      and identical(@earlier[..before.earlier.size], before.earlier[..])
      and identical(@earlier[before.earlier.size].race, before.race)
      and @race.moves.is_empty()
  }

  // The side that didn't start that leg has the move.
  claim if result { @race.game.turn != before.race.setup.first }

  if not @race.is_over() or @is_over() { return false }
  @earlier.push(Leg(@race))
  @race = Race(@plan.setup_of_leg(@earlier.size, @race.setup.first.other()))
  true
}

// Every leg so far, including the one that's on the board.
pub fn Contest.legs(self) -> List<Leg> {
  claim result.size == @earlier.size + 1
  claim identical(result[..@earlier.size], @earlier[..])
  claim identical(result[@earlier.size].race, @race)

  // A leg adds nothing to a total before its first piece.
  claim every side: Side {
    if @race.moves.is_empty() and not @race.is_over() {
      total(result, side) == total(@earlier, side)
    }
  }

  var legs = @earlier
  legs.push(Leg(@race))
  legs
}

// Who started each leg so far, or has the first move in it.
pub fn Contest.starters(self) -> List<Side> {
  @earlier.map(leg => leg.race.setup.first) + [@race.setup.first]
}

// Who started the first leg, or has the first move in it.
pub fn Contest.first(self) -> Side {
  claim result == @starters()[0]

  if @earlier.is_empty() { @race.setup.first } else { @earlier[0].race.setup.first }
}

pub fn total(legs: [Leg], side: Side) -> Int {
  claim result == legs.sum(leg => leg.score(side).bridges) + legs.sum(leg => leg.score(side).finish)

  legs.sum(leg => leg.score(side).bridges + leg.score(side).finish)
}

// In a finished match, each side has moved first exactly once on each of its gorges.
pub proof fn shares_the_first_move(contest: Contest, course: Course, side: Side) {
  require contest.plan.format.stakes == :points and contest.is_over()

  spec setups = contest.earlier.map(leg => leg.race.setup) + [contest.race.setup]
  spec is_raced = contest.plan.format == :cup or course == contest.plan.course
  claim setups.count(it => it.course == course and it.first == side) == if is_raced { 1 } else { 0 }
}

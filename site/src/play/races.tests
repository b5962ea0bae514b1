// The races that several files of tests share, as keys or as saves.
import ../rules/atlas { Course }
import ../rules/game { Side }
import ../rules/helpers { keyed }
import ./saving { SavedContest }

// On Larch Gully, Red starts and is stranded. test/large_text.mjs reads these keys too.
pub const to_a_stranding = "daaadddaaa"

// This is the same race, before Blue's last move.
pub const nearly_stranded = to_a_stranding[..9]

// This is its mirror image, in which Blue starts and is stranded.
pub const blue_to_a_stranding = cup_leg(:larch, :blue)

// A whole Summit Cup, which Red starts and wins by 50 to 10. Each leg ends in a stranding, and Blue
// wins only the fourth. test/large_text.mjs reads these keys too.
pub const cup_legs: List<Str> = [
  "ddsasaasd", "adddaaaddd", "dadasssdaad", "adadsssadda", "sddasasda", "ssadsdsd",
]

// The leg of that cup which this side starts on this gorge.
pub fn cup_leg(course: Course, first: Side) -> Str { cup_legs[2 * Int(course) + Int(first)] }

// Red has won both legs on Larch Gully, and has the move on Raven Falls.
pub const two_legs_played = SavedContest { format: :cup, earlier_legs: cup_legs[..2].map(keyed) }

pub const cup_won = SavedContest {
  format: :cup,
  earlier_legs: cup_legs[..5].map(keyed),
  moves: keyed(cup_legs[5]),
}

// Level right ends this one.
pub const cup_nearly_won = SavedContest {
  ..cup_won,
  moves: cup_won.moves[..cup_won.moves.size - 1],
}

// Blue starts on each gorge, and wins the last leg.
pub const cup_against_the_express = SavedContest {
  driver: :express,
  first: :blue,
  format: :cup,
  earlier_legs: [1, 0, 3, 2, 5].map(number => keyed(cup_legs[number])),
  moves: keyed("ssdasasa"),
}

// In both of these, the Express wins with its reply to Red's next move.
pub const leg_nearly_lost = SavedContest {
  driver: :express,
  format: :two_legs,
  moves: keyed(to_a_stranding[..8]),
}

pub const match_nearly_lost = SavedContest {
  ..leg_nearly_lost,
  earlier_legs: [keyed(to_a_stranding)],
  moves: keyed("aasdsdd"),
}

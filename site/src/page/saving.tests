// What a reload brings back, from today's saves, older ones and damaged ones.
import test_tabs { wait }
import ../play/races { cup_leg, nearly_stranded }
import ../play/saving { SavedContest }
import ../rules/helpers { keyed }
import ./steps { heights, laptop, shown_headline, shown_leg, shown_points, start_race }

with test_tabs

test "a race survives a reload, even while the page is thinking" {
  tab = start_race(rival: "The Mail")
  tab.press("e")
  tab.reload()
  expect shown_headline(tab) == "The Mail’s move" and heights(tab)[0] == "Level ½ of 6"
  wait(1s)
  expect shown_headline(tab) == "Your move"
}

test "a move that was undone stays undone" {
  tab = start_race(rival: "A friend")
  for key in ["e", "q", "u"] { tab.press(key) }
  tab.reload()
  expect shown_headline(tab) == "Blue’s move"
}

test "a saved race that's damaged, or breaks the rules, is dropped" {
  tab = start_race(rival: "A friend")
  for key in ["e", "a", "d"] { tab.press(key) }
  text = tab.stored(:local, "race") else panic("nothing was saved")
  damaged = each("[", text.replace("level", "climb"))
  tab.store(:local, "race", damaged)
  tab.store(:session, "race", each(some(damaged), none))
  tab.reload()
  expect tab.is_visible("Start the race") and not tab.is_visible("Back to your race")
}

test "a race goes on when it can't be saved" {
  tab = start_race(rival: "A friend")
  tab.set_storage_full(true)
  tab.press("e")
  expect shown_headline(tab) == "Blue’s move"
}

// This is the text that was saved for the keys easdwdd, before there were matches.
const saved_before_matches = """
  \{"course":"larch","first":"red","moves":[\{"turn":"right","grade":"climb"},
  \{"turn":"left","grade":"level"},\{"turn":"straight","grade":"level"},
  \{"turn":"right","grade":"level"},\{"turn":"straight","grade":"climb"},
  \{"turn":"right","grade":"level"},\{"turn":"right","grade":"level"}]}
  """

test "a race that was saved before there were matches opens as one race" {
  tab = laptop.open_text(saved_before_matches)
  expect shown_headline(tab) == "Blue’s move" and heights(tab) == ["Level 1 of 6", "Level 0 of 6"]
  expect shown_leg(tab) == "" and shown_points(tab).is_empty()
}

test "a saved match that couldn't have been played is dropped" {
  tab = laptop.open(SavedContest { format: :cup, earlier_legs: [keyed(nearly_stranded)] })
  expect tab.is_visible("Start the race") and not tab.is_visible("Back to your race")
}

// Writes moves as they're saved, without the page's own encoder.
fn level_moves(keys: Str) -> Text {
  moves = keyed(keys).map(move => `{"turn":"` + move.turn.name + `","grade":"level"}`)
  "[{moves.join(",")}]"
}

test "a cup that was saved before there was After you opens where it was" {
  text = `{"course":"larch","first":"red","moves":`
    + level_moves("d")
    + `,"format":"cup","earlier_legs":[`
    + level_moves(cup_leg(:larch, :red))
    + ","
    + level_moves(cup_leg(:larch, :blue))
    + `]}`
  tab = laptop.open_text(text)
  expect shown_leg(tab) == "Leg 3 of 6" and shown_headline(tab) == "Blue’s move"
  expect shown_points(tab) == ["20 points", "0 points"]
}

// What each side's card says, during a race and at its finish.
import test_tabs { css }
import ../play/races { to_a_stranding }
import ../rules/atlas { Course }
import ./steps {
  friends_after, play_round, shown_headline, shown_message, shown_prospects, start_race,
}

with test_tabs

// Twelve climbs take 23 moves, and the station's piece makes 24. It's an odd number of squares from
// either engine, so it takes one more.
test "each side is told how many moves it has to go" {
  tab = start_race()
  expect shown_prospects(tab) == ["25 moves to go", "25 moves to go"]
  tab.press("e")
  expect shown_prospects(tab) == ["24 moves to go", "25 moves to go"]
}

// These take 16 and 18 climbs, with a level piece after each, of which the last is the station's.
test "the moves to go are for the gorge that was chosen" {
  (course, expected) = each((Course.raven, "32 moves to go"), (Course.corkscrew, "36 moves to go"))
  expect shown_prospects(start_race(course: course)) == [expected, expected]
}

test "three climbs of twelve fill a quarter of the gauge" {
  tab = start_race(rival: "A friend")
  for round in 0..5 { play_round(tab, round) }
  expect tab.attribute(css(".red .gauge div"), "style") == "width: 25%;"
}

test "the loser is told how far short it was, and Undo brings back its moves to go" {
  set_time_limit(120s)
  tab = friends_after("adqessqwadqedseesaqqadewdaqessewadqessqeadqwddqqd")
  expect shown_message(tab) == "Red reached the summit in 25 moves."
  expect shown_prospects(tab) == ["At the station", "3 moves short"]
  tab.click("Undo")
  expect shown_prospects(tab) == ["1 move to go", "3 moves to go"]
}

// In the second, Blue is pointing at the station, and in the third, off the board.
test "the winner's train makes no difference to how far short the loser was" {
  set_time_limit(120s)
  (keys, winning_moves, loser) = each(
    ("adqessqeaaweadeedaeqadqwsswedaweadqessqeadqqsawes", 25, "3 moves short"),
    ("adqessqeaaweaseedseeaaqwsswesawwasqqsaqeadweaseqdasss", 27, "1 move short"),
    ("edddwsdsedsdessswdadwsaswdsdesdswdsdwsasqesdeesss", 25, "No route in sight"),
  )
  tab = friends_after(keys)
  expect shown_message(tab) == "Red reached the summit in {winning_moves} moves."
  expect shown_prospects(tab) == ["At the station", loser]
}

test "a side that wins by stranding has no moves to go" {
  tab = friends_after(to_a_stranding)
  expect shown_headline(tab) == "Blue wins"
  expect shown_prospects(tab) == ["Stranded", "Last train running"]
}

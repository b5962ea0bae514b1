import test_tabs { css, wait }
import ./page/steps {
  heights, play_round, press_keys, red_route, shown_headline, shown_message, shown_prospects,
  start_race,
}
import ./play/races { to_a_stranding }
import ./rules/atlas { Course }

with test_tabs

test "the gorge is painted in the middle of the canvas" {
  tab = start_race()
  wait(1s)
  expect tab.color_at(css("canvas"), 350.0, 350.0).a == 255
  expect tab.color_at(css("canvas"), 2.0, 2.0).a == 0
}

test "a climb gains half a level, and the page replies" {
  tab = start_race()
  expect heights(tab) == ["Level 0 of 6", "Level 0 of 6"]
  tab.click("Climb right")
  expect heights(tab) == ["Level ½ of 6", "Level 0 of 6"]
  expect shown_headline(tab) == "The Local’s move"
  wait(1s)
  expect shown_headline(tab) == "Your move"
  expect shown_message(tab) == "You’ve just climbed, so this piece has to be level."
}

// Twelve climbs take 23 moves, and the station's piece makes 24. It's an odd number of squares from
// either engine, so it takes one more.
test "each side is told how many moves it has to go" {
  tab = start_race()
  expect shown_prospects(tab) == ["25 moves to go", "25 moves to go"]
  tab.press("e")
  expect shown_prospects(tab) == ["24 moves to go", "25 moves to go"]
}

// These take 16 and 18 climbs, with a level piece after each, of which the last is the station's.
test "the moves to go are for the gorge that was chosen" {
  (course, expected) = each((Course.raven, "32 moves to go"), (Course.corkscrew, "36 moves to go"))
  expect shown_prospects(start_race(course: course)) == [expected, expected]
}

test "a move that's closed says why, and doesn't use up the turn" {
  tab = start_race()
  tab.press("w")
  wait(1s)
  expect tab.texts(css(`.pad [aria-disabled="true"] kbd`)) == ["q", "w", "e", "s"]
  tab.press("e")
  expect shown_message(tab) == "Not allowed: a climb has to follow a level piece."
  tab.press("s")
  expect shown_message(tab) == "Dead end: the rock there is at level 3, and you’d be at ½."
  expect shown_headline(tab) == "Your move"
}

test "nobody can move for the page while it thinks" {
  tab = start_race()
  tab.press("d")
  tab.press("w")
  expect shown_headline(tab) == "The Local’s move"
  expect heights(tab) == ["Level 0 of 6", "Level 0 of 6"]
}

test "whoever reaches the station first wins, and the other side starts the rematch" {
  tab = start_race(rival: "A friend")
  for i in 0..red_route.size {
    expect shown_prospects(tab)[0].starts_with("{25 - i} move")
    play_round(tab, i)
  }

  expect shown_headline(tab) == "Red wins"
  expect shown_message(tab) == "Red reached the summit in 25 moves."
  expect heights(tab) == ["Level 6 of 6", "Level 0 of 6"]
    and shown_prospects(tab)[0] == "At the station"
  tab.click("Rematch, Blue first")
  expect shown_headline(tab) == "Blue’s move" and heights(tab) == ["Level 0 of 6", "Level 0 of 6"]
}

test "following the hints beats the Local, and the race can be watched and undone" {
  set_time_limit(120s)
  tab = start_race()
  for _ in 0..40 {
    if tab.is_visible("Watch the race") { break }
    tab.press("h")
    tab.click(css(".hinted"))
    wait(600ms)
  }

  expect shown_headline(tab) == "You win!"
  tab.click("Watch the race")
  wait(2s)
  tab.click("Undo")
  expect shown_headline(tab) == "Your move"
}

test "a train that's driven past a caution can be stranded" {
  tab = start_race(rival: "A friend")
  press_keys(tab, to_a_stranding[..6])
  expect tab.count(css(`.caution[aria-label="Level right"]`)) == 1
  tab.hover("Level right")
  expect shown_message(tab) == "Level right is risky: you could soon be stranded."
  press_keys(tab, to_a_stranding[6..])
  expect shown_headline(tab) == "Blue wins" and shown_prospects(tab)[0] == "Stranded"
  expect shown_message(tab) == "Red is stranded, with nowhere to lay track."
}

test "random presses never break the page" {
  set_time_limit(120s)
  tab = start_race(rival: each("A friend", "The Express"))
  tab.run_random_steps(40)
  expect tab.count(css("canvas")) == 1
}

// Whole races on the page. Each rule's own tests are in page/, in a file that's named for it.
import test_tabs { css, wait }
import ./page/steps {
  heights, laptop, play_round, press_keys, red_route, shown_headline, shown_message,
  shown_prospects, start_race,
}
import ./play/races { to_a_stranding }

with test_tabs

test "the example in README.md runs as shown" {
  set_time_limit(120s)
  tab = laptop.open()
  for choice in ["Larch Gully", "A friend", "One race", "Start the race"] { tab.click(choice) }
  expect shown_headline(tab) == "Red’s move"
  expect shown_prospects(tab) == ["25 moves to go", "25 moves to go"]
  tab.press("e")
  expect heights(tab)[0] == "Level ½ of 6"
  press_keys(tab, "aw")
  expect shown_message(tab) == "Not allowed: a climb has to follow a level piece."
  press_keys(tab, "uu" + to_a_stranding)
  expect shown_headline(tab) == "Blue wins"
  expect shown_message(tab) == "Red is stranded, with nowhere to lay track."
}

test "whoever reaches the station first wins, and the other side starts the rematch" {
  set_time_limit(120s)
  tab = start_race(rival: "A friend")
  for i in 0..red_route.size {
    expect shown_prospects(tab)[0].starts_with("{25 - i} move")
    play_round(tab, i)
  }

  expect shown_headline(tab) == "Red wins"
  expect shown_message(tab) == "Red reached the summit in 25 moves."
  expect heights(tab) == ["Level 6 of 6", "Level 0 of 6"]
    and shown_prospects(tab)[0] == "At the station"
  tab.click("Rematch, Blue first")
  expect shown_headline(tab) == "Blue’s move" and heights(tab) == ["Level 0 of 6", "Level 0 of 6"]
}

test "following the hints beats the Local, and the race can be watched and undone" {
  set_time_limit(120s)
  tab = start_race()
  for _ in 0..40 {
    if tab.is_visible("Watch the race") { break }
    tab.press("h")
    tab.click(css(".hinted"))
    wait(600ms)
  }

  expect shown_headline(tab) == "You win!"
  tab.click("Watch the race")
  wait(2s)
  tab.click("Undo")
  expect shown_headline(tab) == "Your move"
}

test "a train that's driven past a caution can be stranded" {
  tab = start_race(rival: "A friend")
  press_keys(tab, to_a_stranding[..6])
  expect tab.count(css(`.caution[aria-label="Level right"]`)) == 1
  tab.hover("Level right")
  expect shown_message(tab) == "Level right is risky: you could soon be stranded."
  press_keys(tab, to_a_stranding[6..])
  expect shown_headline(tab) == "Blue wins" and shown_prospects(tab)[0] == "Stranded"
  expect shown_message(tab) == "Red is stranded, with nowhere to lay track."
}

test "random presses never break the page" {
  set_time_limit(120s)
  tab = start_race(rival: each("A friend", "The Express"))
  tab.run_random_steps(40)
  expect tab.count(css("canvas")) == 1
}

// How the page replies. How a driver chooses its move is in opponent/driver.tests.
import test_tabs { css, wait }
import ../opponent/driver { Driver }
import ../play/contest { Format }
import ../play/saving { SavedContest }
import ../rules/helpers { keyed }
import ./steps { friends_after, heights, laptop, saved, shown_headline, start_race }

with test_tabs

test "nobody can move for the page while it thinks" {
  tab = start_race()
  tab.press("d")
  tab.press("w")
  expect shown_headline(tab) == "The Local’s move"
  expect heights(tab) == ["Level 0 of 6", "Level 0 of 6"]
}

// Blue is at level 1½. The Mail climbs here, and the Express, which also weighs Red's lead,
// doesn't.
test "the driver that replies is the one that the race is against" {
  (driver, height) = each((Driver.mail, "Level 2 of 6"), (Driver.express, "Level 1½ of 6"))
  tab = laptop.open(SavedContest { driver, moves: keyed("dwaaeqdsessdeeaaq") })
  wait(1s)
  expect shown_headline(tab) == "Your move" and heights(tab)[1] == height
}

// Blue's best climb here is to the right in one race, but straight on in a match.
test "in a match, the hint and the Express play for points" {
  (format, key) = each((Format.one_race, "e"), (Format.two_legs, "w"))
  tab = friends_after("qdaewsaweda", format: format)
  tab.press("h")
  expect tab.texts(css(".hinted kbd")) == [key]

  against_the_express = laptop.open(SavedContest { ..saved(tab), driver: :express })
  wait(1s)
  expect saved(against_the_express).moves[11..] == keyed(key)
}

// The hint. That it plays a match for points, as the Express does, is in drivers.tests.
import test_tabs { css }
import ./steps { friends_after, open_keys, shown_message, start_race }

with test_tabs

test "a hint names the button that it marks, and lasts for one move" {
  tab = start_race(rival: "A friend")
  tab.click("Hint")
  hinted = tab.attribute(css(".hinted"), "aria-label") else ""
  tab.click("Hint")
  expect shown_message(tab).starts_with("Hint: {hinted},")
  tab.click(hinted)
  expect tab.count(css(".hinted")) == 0
}

// Blue is lost whatever it does, so the Express rates a dead end as highly as the one open move.
test "a hint is never a move that's closed" {
  tab = friends_after("daeqsdaedsqeaddaaqeda")
  tab.press("h")
  expect open_keys(tab) == "e" and tab.texts(css(".hinted kbd")) == ["e"]
}

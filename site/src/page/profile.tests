import test_tabs { css }
import ./steps { start_race }

// In Larch Gully a climb is a twelfth of the chart's height.
test "each line rises on the moves when its own side climbed" with test_tabs {
  tab = start_race(rival: "A friend")
  for key in ["e", "a", "d", "q", "w"] { tab.press(key) }
  expect tab.attribute(css(".profile-red"), "points") == "0,72 7,66 15,66 22,60"
  expect tab.attribute(css(".profile-blue"), "points") == "0,72 7,72 15,66"
}

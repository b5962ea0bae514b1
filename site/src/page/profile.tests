import test_tabs { css }
import ../rules/atlas { Course }
import ./steps { start_race }

// In Larch Gully a climb is a twelfth of the chart's height.
test "each line rises on the moves when its own side climbed" with test_tabs {
  tab = start_race(rival: "A friend")
  for key in ["e", "a", "d", "q", "w"] { tab.press(key) }
  expect tab.attribute(css(".profile-red"), "points") == "0,72 7,66 15,66 22,60"
  expect tab.attribute(css(".profile-blue"), "points") == "0,72 7,72 15,66"
}

test "each level's line is numbered, from the floor to the summit" with test_tabs {
  (course, numbers, third) =
    each((Course.larch, "0123456", "36"), (Course.corkscrew, "0123456789", "48"))
  tab = start_race(course: course)
  expect tab.texts(css("figure text")).join("") == numbers
  expect tab.attribute(css("figure text", text: "3"), "y") == third
}

import test_tabs { css }
import ../rules/atlas { Course }
import ./steps { start_race }

// In Larch Gully a climb is a twelfth of the chart's height.
test "each line rises on the moves when its own side climbed" with test_tabs {
  tab = start_race(rival: "A friend")
  for key in ["e", "a", "d", "q", "w"] { tab.press(key) }
  expect tab.attribute(css(".profile-red"), "points") == "0,72 7,66 15,66 22,60"
  expect tab.attribute(css(".profile-blue"), "points") == "0,72 7,72 15,66"
}

test "the numbers stand in one column without touching, from 0 to the station's level"
    with test_tabs {
  (course, lines, numbers, six_at): (Course, Int, List<Text>, Str) = each(
    (:larch, 7, ["0", "1", "2", "3", "4", "5", "6"], "0"),
    (:raven, 9, ["0", "2", "4", "6", "8"], "18"),
    (:corkscrew, 10, ["0", "3", "6", "9"], "24"),
  )
  tab = start_race(course: course)
  expect tab.texts(css("figure text")) == numbers and tab.count(css("figure line")) == lines
  expect tab.attribute(css("figure text", text: "6"), "y") == six_at
  if numbers.has("3") {
    expect tab.attribute(css("figure text", text: "3"), "y")
      == if course == :larch { "36" } else { "48" }
  }

  boxes = numbers.map(number => tab.bounding_box(css("figure text", text: number)))
  for i in 1..boxes.size {
    expect boxes[i].x == boxes[0].x and boxes[i].y + boxes[i].height < boxes[i - 1].y
  }
}

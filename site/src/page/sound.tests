import test_tabs { role }
import ./steps { shown_headline, start_race }

test "the sound is off until it's asked for, and a race goes on with it" with test_tabs {
  tab = start_race(rival: "A friend")
  expect tab.attribute(role(:button, "Sound"), "aria-pressed") == "false"
  tab.click("Sound")
  tab.press("e")
  expect tab.attribute(role(:button, "Sound"), "aria-pressed") == "true"
    and shown_headline(tab) == "Blue’s move"
}

import test_tabs { css }
import ./steps { shown_headline, start_race }

test "keys lay no track while the rules are open" with test_tabs {
  tab = start_race(rival: "A friend")
  tab.click("Rules")
  expect tab.is_visible("Rules of the line")
  tab.press("e")
  tab.press("escape")
  expect not tab.is_visible("Rules of the line") and shown_headline(tab) == "Red’s move"
  tab.press("e")
  expect shown_headline(tab) == "Blue’s move"
}

test "the rules explain matches" with test_tabs {
  tab = start_race()
  tab.click("Rules")
  expect tab.is_visible("Matches") and tab.is_visible("A bridge earns 2 points.")
}

test "the rules explain After you, and list its key" with test_tabs {
  tab = start_race()
  tab.click("Rules")
  expect tab.is_visible("“After you” gives your rival the first move.")
  expect tab.is_visible("Each side starts once on each gorge.")
  expect tab.texts(css(".rules dt")).has("After you")
}

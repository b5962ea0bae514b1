import test_tabs { BrowserTab, css, wait }
import ./helpers { open_page }

with test_tabs

fn arrow_style(tab: BrowserTab) -> Text? {
  tab.attribute(css(".pad :first-child > .arrow"), "style")
}

test "turning the board turns the buttons' arrows with it" {
  tab = open_page()
  before = arrow_style(tab)
  tab.click("Turn the board left")
  expect arrow_style(tab) != before
  tab.click("Turn the board right")
  expect arrow_style(tab) == before
}

test "a drag turns the board, and stops when the button is let go" {
  tab = open_page()
  before = arrow_style(tab)
  tab.point_at(css("canvas"), 500.0, 100.0)
  tab.pointer_down()
  tab.point_at(css("canvas"), 400.0, 100.0)
  tab.pointer_up()
  dragged = arrow_style(tab)
  tab.point_at(css("canvas"), 300.0, 100.0)
  expect dragged != before and arrow_style(tab) == dragged
}

test "the whole gorge leaves sky along the top, and the close view doesn't" {
  tab = open_page()
  wait(2s)
  expect tab.color_at(css("canvas"), 350.0, 3.0).a == 255
  tab.click("See the whole gorge")
  wait(2s)
  expect tab.color_at(css("canvas"), 350.0, 3.0).a == 0
}

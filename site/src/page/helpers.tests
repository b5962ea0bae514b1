// Steps and questions that the page's tests share.
import test_tabs { BrowserTab, css, open_blank_tab }

// Frames are slow to paint without a GPU, so tests have few of them.
pub fn open_page() -> BrowserTab {
  tab = open_blank_tab()
  tab.set_frame_rate(3)
  tab.resize(1056, 700)
  tab.visit("/")
  tab
}

pub fn heights(tab: BrowserTab) -> List<Text> { tab.texts(css(".standing .height")) }
pub fn prospects(tab: BrowserTab) -> List<Text> { tab.texts(css(".standing .prospects")) }
pub fn headline(tab: BrowserTab) -> Text { tab.texts(css(".report h2")).join("") }
pub fn message(tab: BrowserTab) -> Text { tab.texts(css(".report p")).join("") }

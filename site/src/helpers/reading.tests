// Reading what the page's panels say.
import test_tabs { BrowserTab, css }
import ../rules/field { Point }
import ./pointing { point_at }

pub fn date(tab: BrowserTab) -> List<Text> { tab.texts(css(".year, [aria-current=time]")) }

pub fn notices(tab: BrowserTab) -> List<Text> {
  tab.texts(css(".toast")).map(notice => notice.replace(" ×", ""))
}

// The tally's sentence. It can be up to 400 ms behind the world.
pub fn tally(tab: BrowserTab) -> Text { only_text(tab, ".tally p") }

pub fn caption(tab: BrowserTab) -> Text { only_text(tab, ".caption p") }

fn only_text(tab: BrowserTab, selector: Str) -> Text {
  [text] = tab.texts(css(selector)) else panic("there should be just one")
  text
}

// The caption's first words, or nothing if it's a hint.
pub fn subject_of_caption(tab: BrowserTab) -> Text { tab.texts(css(".caption b")).join("") }

// This and the next take Follow in hand, and point at the tree.
pub fn portrait_at(tab: BrowserTab, at: Point) -> Text {
  tab.click("Follow")
  point_at(tab, at)
  caption(tab)
}

pub fn tree_named_at(tab: BrowserTab, at: Point) -> Text {
  _ = portrait_at(tab, at)
  subject_of_caption(tab)
}

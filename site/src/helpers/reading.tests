// Reading what the page's panels say.
import test_tabs { BrowserTab, css }
import ../rules/field { Point }
import ./pointing { point_at }

pub fn date(tab: BrowserTab) -> List<Text> { tab.texts(css(".year, [aria-current=time]")) }

pub fn notices(tab: BrowserTab) -> List<Text> {
  tab.texts(css(".toast")).map(notice => notice.replace(" ×", ""))
}

pub fn tree_named_at(tab: BrowserTab, at: Point) -> List<Text> {
  tab.click("Follow")
  point_at(tab, at)
  tab.texts(css(".caption b"))
}

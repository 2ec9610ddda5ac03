// Opening the page, and going to another orchard or season.
import test_tabs { BrowserTab, becomes_true, open_blank_tab }
import ../rules/plans { Plan }
import ../rules/seasons { Season }

// Nothing is drawn until `look`, since the tests' GPU is slow.
pub fn open_orchard(width: Int = 985, height: Int = 700, has_touch: Bool = false) -> BrowserTab {
  tab = open_blank_orchard(width: width, height: height, has_touch: has_touch)
  visit_orchard(tab)
  tab
}

pub fn open_paused(width: Int = 985, height: Int = 700, has_touch: Bool = false) -> BrowserTab {
  tab = open_orchard(width: width, height: height, has_touch: has_touch)
  tab.click("Pause")
  tab
}

pub fn open_blank_orchard(
  width: Int = 985,
  height: Int = 700,
  has_touch: Bool = false,
) -> BrowserTab {
  tab = open_blank_tab()
  if has_touch { tab.add_touch_screen() }
  tab.add_gpu()
  tab.resize(width, height)
  tab
}

pub fn visit_orchard(tab: BrowserTab) {
  tab.visit("/")
  tab.set_gpu_drawing(false)
  tab.set_frame_rate(5)
}

pub fn reload_paused(tab: BrowserTab) {
  tab.reload()
  tab.set_gpu_drawing(false)
  tab.set_frame_rate(5)
  tab.click("Pause")
}

pub const give_up_question = "Give up this orchard?"

// It leaves that question unanswered, if the page asks it.
pub fn choose_plan(tab: BrowserTab, plan: Plan) {
  tab.click("New orchard")
  tab.click(plan.title)
}

// Clicks a season, even the one that it is already, and waits until the hurrying is over. A page
// that was paused is then paused again, three seconds into that season.
pub fn go_to(tab: BrowserTab, season: Season) {
  tab.click(season.title)
  has_arrived = "Hurry on to next year's {season.name}"
  expect becomes_true(20s, () => tab.attribute(season.title, "data-tip") != has_arrived)
  expect becomes_true(20s, () => tab.attribute(season.title, "data-tip") == has_arrived)
}

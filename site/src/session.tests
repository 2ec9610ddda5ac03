import test_tabs { BrowserTab, css, open_tab, wait }
import ./looking { press_each }

with test_tabs

const question = "Give up this orchard?"

fn choose_plan(tab: BrowserTab, plan: Plan) {
  tab.click("New orchard")
  tab.click(plan.title)
}

fn has_blossoms(tab: BrowserTab, count: Str) -> Bool {
  wait(1s)
  tab.texts(css(".tally p")) == ["0 of {count} blossoms have set fruit"]
}

test "a new orchard only replaces a planted one if the gardener agrees" {
  tab = open_tab("/")
  choose_plan(tab, :bare_field)
  press_each(tab, "1we")
  choose_plan(tab, :patchwork)
  expect has_blossoms(tab, "220") and tab.is_visible(question)
  tab.click("Keep it")
  expect has_blossoms(tab, "220")

  choose_plan(tab, :patchwork)
  tab.click("Start over")
  expect has_blossoms(tab, "8,800")
}

import test_tabs { BrowserTab, css, open_tab, wait }
import ./looking { press_each }

with test_tabs

fn choose_plan(tab: BrowserTab, plan: Plan) {
  tab.click("New orchard")
  tab.click(plan.title)
}

fn has_blossoms(tab: BrowserTab, count: Str) -> Bool {
  wait(1s)
  tab.texts(css(".tally p")) == ["0 of {count} blossoms have set fruit"]
}

test "a new orchard only replaces a planted one if the gardener agrees" {
  tab = open_tab("/")
  choose_plan(tab, :bare_field)
  press_each(tab, "1we")
  choose_plan(tab, :patchwork)
  expect has_blossoms(tab, "220") and tab.is_visible(question)
  tab.click("Keep it")
  expect has_blossoms(tab, "220")

  choose_plan(tab, :patchwork)
  tab.click("Start over")
  expect has_blossoms(tab, "8,800")
}

// An orchard can be lost in two ways: by leaving the page, or by starting over.
fn asks_first(tab: BrowserTab, by_reloading: Bool) -> Bool {
  if by_reloading {
    tab.reload()
    tab.browser_messages() == ["Leave site?"]
  } else {
    choose_plan(tab, :patchwork)
    tab.is_visible(question)
  }
}

test "the page asks before it loses any kind of gardening, and not otherwise" {
  set_time_limit(8m)
  (on_grass, on_tree, on_hive) = ("d", "dddwwwww", "d".repeat(16) + "w".repeat(9))
  (letters, is_changed) = each(
    (on_grass + "he", true),
    (on_tree + "2e", true),
    (on_tree + "ce", true),
    (on_hive + "ce", true),
    (on_grass + "hece", false),
    (on_tree + "2e1e", false),
    (on_grass + "ce", false),
    (on_tree + "1e", false),
    (on_tree + "fe", false),
  )

  tab = open_tab("/")
  press_each(tab, letters)
  expect asks_first(tab, each(true, false)) == is_changed
}

test "a ready-made orchard is given up with no question" {
  tab = open_tab("/")
  for plan in Plan.all { choose_plan(tab, plan) }
  expect not asks_first(tab, each(true, false))
}

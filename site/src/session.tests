import json
import test_tabs { BrowserTab, open_tab, wait }
import ./helpers/pointing { upper_right_hive }
import ./helpers/reading { tally }
import ./helpers/typing { keys_to, nearby_grass, press_each }
import ./helpers/visiting { choose_plan, give_up_question }
import ./rules/plans { trunk_at }

with test_tabs

fn has_blossoms(tab: BrowserTab, count: Str) -> Bool {
  wait(1s)
  tally(tab) == "0 of {count} blossoms have set fruit"
}

test "a new orchard only replaces a planted one if the gardener agrees" {
  tab = open_tab("/")
  choose_plan(tab, :bare_field)
  press_each(tab, keys_to(nearby_grass) + "1e")
  choose_plan(tab, :patchwork)
  expect has_blossoms(tab, "220") and tab.is_visible(give_up_question)
  tab.click("Keep it")
  expect has_blossoms(tab, "220")

  choose_plan(tab, :patchwork)
  tab.click("Start over")
  expect has_blossoms(tab, "8,800")
}

fn asks_before_starting_over(tab: BrowserTab) -> Bool {
  choose_plan(tab, :patchwork)
  tab.is_visible(give_up_question)
}

test "the page asks before it loses any kind of gardening, and not otherwise" {
  set_time_limit(8m)
  (on_grass, on_tree, on_hive) =
    (keys_to(nearby_grass), keys_to(trunk_at(1, 5)), keys_to(upper_right_hive))
  (letters, is_changed) = each(
    (on_grass + "he", true),
    (on_tree + "2e", true),
    (on_tree + "ce", true),
    (on_hive + "ce", true),
    (on_grass + "hece", false),
    (on_tree + "2e1e", false),
    (on_grass + "ce", false),
    (on_tree + "1e", false),
    (on_tree + "fe", false),
  )

  tab = open_tab("/")
  press_each(tab, letters)

  // A reload loses nothing, so it doesn't ask, and leaves just as much to lose.
  if each(true, false) { tab.reload() }
  expect tab.browser_messages() == [] and asks_before_starting_over(tab) == is_changed
}

test "a ready-made orchard is given up with no question" {
  tab = open_tab("/")
  for plan in Plan.all { choose_plan(tab, plan) }
  if each(true, false) { tab.reload() }
  expect tab.browser_messages() == [] and not asks_before_starting_over(tab)
}

test "a reload opens on the last orchard, even if that's a bare field" {
  (plan, blossoms) = each((Plan.bare_field, "0"), (Plan.patchwork, "8,800"))
  tab = open_tab("/")
  choose_plan(tab, plan)
  tab.reload()
  expect has_blossoms(tab, blossoms)
  expect tab.stored(:local, "field") == json.encode(plan.planting())
}

import test_tabs { BrowserTab, role, wait }
import ./helpers/looking { color_at, is_green, look }
import ./helpers/reading { date, tally }
import ./helpers/visiting { choose_plan, go_to, open_orchard, open_paused }
import ./rules/field { Point }

with test_tabs

test "the year can be paused, sped up and hurried on" {
  set_time_limit(8m)
  tab = open_orchard()
  tab.click("Summer")
  wait(10s)
  expect date(tab) == ["Year 1", "Summer"]
  tab.click("Pause")
  wait(10s)
  expect date(tab) == ["Year 1", "Summer"]
  tab.click("Fast")
  wait(2s)
  expect date(tab) == ["Year 1", "Autumn"]
  tab.click("Spring")
  wait(8s)
  expect date(tab) == ["Year 2", "Spring"]
}

test "a bare field has only grass where the trees and hives were" {
  set_time_limit(8m)
  tab = open_orchard()
  wait(1s)
  choose_plan(tab, :bare_field)
  look(tab, after: 3s)
  expect is_green(color_at(tab, Point(760, 470)))
  for column in 0..plans.columns { expect is_green(color_at(tab, plans.trunk_at(1, column))) }
}

fn tips(tab: BrowserTab) -> List<Text> {
  Season.all.map(season => tab.attribute(season.title, "data-tip") else "")
}

test "a season's tip says when a click would go round to next year" {
  set_time_limit(8m)
  tab = open_orchard()
  expect tips(tab) == [
    "Hurry on to next year's spring",
    "Hurry on to summer",
    "Hurry on to autumn",
    "Hurry on to winter",
  ]

  tab.click("Pause")
  go_to(tab, :autumn)
  wait(1s)

  // The click put the tip away, and its new words don't bring it back.
  expect tab.count(role(:tooltip)) == 0
  expect tips(tab) == [
    "Hurry on to next year's spring",
    "Hurry on to next year's summer",
    "Hurry on to next year's autumn",
    "Hurry on to winter",
  ]

  tab.click("Autumn")
  wait(21s)
  expect date(tab) == ["Year 2", "Autumn"]
  expect tally(tab) == "2,757 of 8,800 blossoms became apples · 2,800 last year"
}

// Summer is in full swing six seconds before autumn.
fn playing_into_autumn(time: Duration) -> BrowserTab {
  tab = open_paused()
  go_to(tab, :summer)
  tab.click("Play")
  wait(6s + time)
  tab
}

test "early in a season, a click on it stays in this year just when its tip says so" {
  set_time_limit(8m)
  (time, tip, year) = each(
    (1s, "Hurry on to autumn", "Year 1"),
    (2800ms, "Hurry on to autumn", "Year 1"),
    (3200ms, "Hurry on to next year's autumn", "Year 2"),
  )

  tab = playing_into_autumn(time)
  tab.click("Pause")
  expect date(tab) == ["Year 1", "Autumn"] and tips(tab)[2] == tip
  tab.click("Autumn")
  wait(21s)
  expect date(tab) == [year, "Autumn"]
}

test "a tip that's showing changes when the click would" {
  set_time_limit(8m)
  tab = playing_into_autumn(1s)
  tab.hover("Autumn")
  wait(1s)
  expect tab.texts(role(:tooltip)) == ["Hurry on to autumn"]
  wait(2s)
  expect tab.texts(role(:tooltip)) == ["Hurry on to next year's autumn"]
}

test "a tip that the keyboard opened doesn't outlast its words, and the focus stays" {
  set_time_limit(8m)
  tab = playing_into_autumn(1s)
  tab.focus("Summer")
  tab.press("tab")
  wait(1s)
  expect tab.texts(role(:tooltip)) == ["Hurry on to autumn"]
  wait(2s)
  expect not tab.texts(role(:tooltip)).has("Hurry on to autumn") and tab.is_focused("Autumn")
}

import test_tabs { BrowserTab, css, wait }
import ./looking { color_at, is_green, look, open_orchard }
import ./rules/field { Point }

with test_tabs

fn date(tab: BrowserTab) -> List<Text> { tab.texts(css(".year, [aria-current]")) }

test "the year can be paused, sped up and hurried on" {
  set_time_limit(8m)
  tab = open_orchard()
  tab.click("Summer")
  wait(10s)
  expect date(tab) == ["Year 1", "Summer"]
  tab.click("Pause")
  wait(10s)
  expect date(tab) == ["Year 1", "Summer"]
  tab.click("Fast")
  wait(2s)
  expect date(tab) == ["Year 1", "Autumn"]
  tab.click("Spring")
  wait(8s)
  expect date(tab) == ["Year 2", "Spring"]
}

test "a bare field has only grass where the trees and hives were" {
  set_time_limit(8m)
  tab = open_orchard()
  wait(1s)
  tab.click("New orchard")
  tab.click("A bare field")
  look(tab, after: 3s)
  expect is_green(color_at(tab, Point(760, 470)))
  for column in 0..plans.columns { expect is_green(color_at(tab, plans.trunk_at(1, column))) }
}

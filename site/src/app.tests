import test_tabs { open_tab }
import ./looking { color_at, is_green, is_pale, look, open_orchard }
import ./rules/field { Point }

with test_tabs

const alley = Point(1850, 950)

test "a browser with no GPU is told what it needs" {
  expect open_tab("/").is_visible("This page needs a browser that has WebGPU.")
}

test "the grass is green in spring, lies under snow in winter, and is green again" {
  set_time_limit(120s)
  tab = open_orchard()
  look(tab)
  expect is_green(color_at(tab, alley))
  look(tab, after: 89s)
  expect is_pale(color_at(tab, alley))
  look(tab, after: 5s)
  expect is_green(color_at(tab, alley))
}

test "in winter a tree's trunk is dark against the snow, and its shadow falls to the lower right" {
  set_time_limit(120s)
  tab = open_orchard()
  look(tab, after: 89s)
  expect color_at(tab, Point(1685, 710)).b < 130
  shadow = color_at(tab, Point(1739, 777))
  expect shadow.b > shadow.r + 25 and not is_pale(shadow)
}

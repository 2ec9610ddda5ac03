import shading { direction }
import test_tabs { BrowserTab, css, wait }
import ./looking {
  Lens, close_in_on, color_at, is_pale, look, open_orchard, pause_in, point_at, twin_at,
}
import ./rules/field { Point }

with test_tabs

fn is_ringed(tab: BrowserTab, lens: Lens, at: Point) -> Bool {
  around = List.filled_by(6, k => color_at(tab, at, lens: lens, offset: direction(F32(k)) * 12))
  around.count(is_pale) >= 3
}

test "pointing at a tree counts its family, and rings the apples that it fathered" {
  set_time_limit(8m)
  (tab, orchard) = (open_orchard(), twin_at(3000).orchard)
  lens = close_in_on(tab, Point(1850, 710))
  wait(58s)
  point_at(tab, Point(1950, 710), lens: lens)
  look(tab)

  // That's the sixth tree of the second row.
  borne = orchard.seeds[15 * 220..16 * 220].count(seed => seed is not none)
  fathered = List.filled_by(8800, id => id).filter(id => orchard.father_of(id) == 15)
  expect tab.texts(css(".caption p"))
    == ["A Winesap tree. It has set {borne} apples, and fathered {fathered.size} on other trees."]

  shown = fathered
    .map(id => orchard.canopy.blossoms[id].at)
    .filter(at => at.is_in_square(70, lens.center))
  expect shown.size > 3
  for at in shown { expect is_ringed(tab, lens, at) }
}

test "apples that left with a tree felled in autumn still count for their father, but have no rings" {
  set_time_limit(8m)
  (tab, orchard) = (open_orchard(), twin_at(3000).orchard)
  lens = close_in_on(tab, Point(1850, 710))
  pause_in(tab, :autumn)

  // These are the fifth and sixth trees of the second row.
  tab.click("Clear")
  point_at(tab, Point(1750, 710), lens: lens)
  tab.pointer_down()
  tab.pointer_up()
  tab.click("Follow")
  point_at(tab, Point(1950, 710), lens: lens)
  look(tab)
  expect tab.texts(css(".caption p"))
    == ["A Winesap tree. It has set 181 apples, and fathered 345 on other trees."]

  picked = List
    .filled_by(220, k => 14 * 220 + k)
    .filter(id => orchard.father_of(id) == 15)
    .map(id => orchard.canopy.blossoms[id].at)
    .filter(at => at.is_in_square(70, lens.center))
  expect picked.size > 3
  for at in picked { expect not is_ringed(tab, lens, at) }
}

import shading { direction }
import test_tabs { BrowserTab, css, open_tab, wait }
import ./helpers/looking { color_at, is_pale, look, variety_shown }
import ./helpers/pointing { Lens, close_in_on, point_at, slide_to, touch_at }
import ./helpers/reading { caption }
import ./helpers/visiting { go_to, open_orchard, open_paused }
import ./rules/field { Point }
import ./rules/worlds { old_orchard_at }

with test_tabs

fn is_ringed(tab: BrowserTab, lens: Lens, at: Point) -> Bool {
  around = List.filled_by(6, k => color_at(tab, at, lens: lens, offset: direction(F32(k)) * 12))
  around.count(is_pale) >= 3
}

test "pointing at a tree counts its family, and rings the apples that it fathered" {
  set_time_limit(8m)
  (tab, orchard) = (open_orchard(), old_orchard_at(3000).orchard)
  lens = close_in_on(tab, Point(1850, 710))
  wait(58s)
  point_at(tab, Point(1950, 710), lens: lens)
  look(tab)

  // That's the sixth tree of the second row.
  borne = orchard.seeds[15 * 220..16 * 220].count(seed => seed is not none)
  fathered = List.filled_by(8800, id => id).filter(id => orchard.father_of(id) == 15)
  expect caption(tab)
    == "A Winesap tree. It has set {borne} apples, and fathered {fathered.size} on other trees."

  shown = fathered
    .map(id => orchard.canopy.blossoms[id].at)
    .filter(at => at.is_in_square(70, lens.center))
  expect shown.size > 3
  for at in shown { expect is_ringed(tab, lens, at) }
}

test "apples that left with a tree felled in autumn still count for their father, but have no rings" {
  set_time_limit(8m)
  (tab, orchard) = (open_paused(), old_orchard_at(3000).orchard)
  lens = close_in_on(tab, Point(1850, 710))
  go_to(tab, :autumn)

  // These are the fifth and sixth trees of the second row.
  tab.click("Clear")
  point_at(tab, Point(1750, 710), lens: lens)
  tab.pointer_down()
  tab.pointer_up()
  tab.click("Follow")
  point_at(tab, Point(1950, 710), lens: lens)
  look(tab)
  expect caption(tab) == "A Winesap tree. It has set 181 apples, and fathered 345 on other trees."

  picked = List
    .filled_by(220, k => 14 * 220 + k)
    .filter(id => orchard.father_of(id) == 15)
    .map(id => orchard.canopy.blossoms[id].at)
    .filter(at => at.is_in_square(70, lens.center))
  expect picked.size > 3
  for at in picked { expect not is_ringed(tab, lens, at) }
}

// The sixth tree of the second row.
const stranger = Point(2015, 710)
const portrait = "A Winesap tree. It has set 181 apples, and fathered 345 on other trees."

const autumn_hint =
  "Each apple has the tint of the tree that fathered it. Click one to trace its grain."

fn autumn_by_touch() -> BrowserTab {
  tab = open_paused(has_touch: true)
  go_to(tab, :autumn)
  tab
}

// How much of the ring round that tree is drawn, and how many of the rings round its offspring.
fn rings_drawn(tab: BrowserTab, offspring: [Point]) -> (Int, Int) {
  look(tab)
  rim = List.filled_by(8, k => color_at(tab, stranger, offset: direction(F32(k) / 8 + 1.1) * 175))
  (
    rim.count(color => variety_shown(color) == :winesap),
    offspring.count(
      at => List.filled_by(6, k => color_at(tab, at, offset: direction(F32(k)) * 12)).count(is_pale)
        >= 2
    ),
  )
}

test "a finger that's held on a tree shows its family until it lifts, and follows no grain" {
  set_time_limit(8m)
  (tab, orchard) = (autumn_by_touch(), old_orchard_at(3000).orchard)
  offspring = harvest.offspring_of(orchard, 15)[..20].map(id => orchard.canopy.blossoms[id].at)
  tally = tab.texts(css(".tally"))
  touch_at(tab, stranger)

  // No finger keeps perfectly still.
  slide_to(tab, Point(2023, 710))
  wait(490ms)
  expect caption(tab) == autumn_hint
  wait(20ms)
  expect caption(tab) == portrait
  wait(490ms)
  (rim, ringed) = rings_drawn(tab, offspring)
  expect rim == 8 and ringed > 15

  tab.finger_up()
  expect caption(tab) == autumn_hint and not tab.is_visible("Let go")
  expect rings_drawn(tab, offspring) == (0, 0)
  wait(1s)
  expect tab.texts(css(".tally")) == tally

  touch_at(tab, stranger)
  wait(400ms)
  tab.finger_up()
  expect caption(tab).contains("it fathered an apple on a Winesap") and tab.is_visible("Let go")
}

type Interruption = drag | second_finger | incoming_call

test "a drag, a pinch or a lost touch shows no family, even if the finger then rests" {
  set_time_limit(8m)
  tab = autumn_by_touch()
  for interruption in Interruption.all {
    for is_late in [false, true] {
      touch_at(tab, stranger)
      if is_late { wait(1s) }
      expect caption(tab) == if is_late { portrait } else { autumn_hint }
      match interruption {
        :drag => slide_to(tab, Point(2345, 710))
        :second_finger => {
          touch_at(tab, Point(2345, 710), finger: 2)
          wait(1s)
          expect caption(tab) == autumn_hint
          tab.finger_up(finger: 2)
        }
        :incoming_call => tab.cancel_touch()
      }

      wait(1s)
      expect caption(tab) == autumn_hint
      if interruption is not :incoming_call { tab.finger_up() }
      expect caption(tab) == autumn_hint
    }
  }
}

fn hold_on(tab: BrowserTab, at: Point) {
  touch_at(tab, at)
  wait(1s)
}

test "a long press that asks about no tree is still a click" {
  set_time_limit(8m)
  tab = autumn_by_touch()

  // This is just beyond the crown, but near enough to an apple.
  hold_on(tab, Point(2015, 885))
  expect caption(tab) == autumn_hint
  tab.finger_up()
  story = caption(tab)
  expect story.contains("it fathered an apple")

  // While a grain is being followed, it picks another.
  tab.click("Zoom in")
  tab.click("Show all")
  hold_on(tab, Point(2345, 710))
  expect caption(tab) == story
  tab.finger_up()
  expect caption(tab).contains("it fathered an apple on a Blue Pearmain")

  tab.click("Let go")
  wait(4s)
  point_at(tab, stranger)
  tab.pointer_down()
  wait(1s)
  tab.pointer_up()
  expect caption(tab).contains("it fathered an apple on a Winesap")
}

test "asking about a tree never fells it, though a long press with Clear in hand does" {
  set_time_limit(8m)
  tab = open_paused(has_touch: true)
  hold_on(tab, stranger)
  tab.press("c")
  tab.finger_up()
  wait(1s)
  expect tab.has_text(css(".tally p"), "of 8,800 blossoms")

  hold_on(tab, stranger)
  tab.finger_up()
  wait(1s)
  expect tab.has_text(css(".tally p"), "of 8,580 blossoms")
}

test "the guide says how a finger asks about a tree" {
  tab = open_tab("/")
  tab.click("How it works")
  expect tab.has_text(css(".guide"), "hold a finger still on it")
}

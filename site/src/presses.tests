// Telling a pinch from a finger's drag.
import random
import test_tabs { BrowserTab, css, open_tab, wait }
import ./helpers/books { first_harvest, read_book }
import ./helpers/pointing { click_spot, slide_to, touch_at }
import ./helpers/saved { field_saved_by, trees_saved_by }
import ./helpers/visiting { go_to, open_paused }
import ./rules/field { Point }
import ./rules/plans { trunk_at }

with test_tabs

// The first finger is down already.
fn spread_fingers(tab: BrowserTab) {
  touch_at(tab, Point(2200, 950), finger: 2)
  tab.finger_move(css("canvas"), 800, 420, finger: 2)
  for finger in [1, 2] { tab.finger_up(finger: finger) }
  wait(1s)
  expect tab.is_enabled("Zoom out")
}

// The first finger slides 15 pixels over the fifth tree of the second row.
fn pinch_clumsily(tab: BrowserTab) {
  touch_at(tab, trunk_at(1, 4))
  slide_to(tab, Point(1745, 710))
  spread_fingers(tab)
}

test "a pinch whose first finger slides fells nothing, and leaves the stroke before it to undo" {
  set_time_limit(16m)
  tab = open_paused(has_touch: true)
  go_to(tab, :autumn)
  tab.tap("Clear")
  touch_at(tab, trunk_at(0, 0))
  tab.finger_up()
  pinch_clumsily(tab)
  expect trees_saved_by(tab) == 39
  tab.tap("Undo")
  expect trees_saved_by(tab) == 40
}

test "such a pinch doesn't spoil a spring" {
  set_time_limit(16m)
  tab = open_paused(has_touch: true)
  tab.tap(each("Clear", "Golden Noble"))
  pinch_clumsily(tab)
  expect tab.is_disabled("Undo")
  go_to(tab, :autumn)
  expect read_book(tab) == [first_harvest]
}

test "a flick clears its whole path, and a second finger that's late only ends the stroke" {
  set_time_limit(8m)
  tab = open_paused(has_touch: true)
  tab.tap("Clear")
  touch_at(tab, trunk_at(0, 0))
  slide_to(tab, trunk_at(0, 9))
  tab.finger_up()
  expect trees_saved_by(tab) == 30
  tab.tap("Undo")
  expect trees_saved_by(tab) == 40

  touch_at(tab, trunk_at(0, 0))
  slide_to(tab, trunk_at(0, 2))
  wait(1s)
  expect trees_saved_by(tab) == 37
  spread_fingers(tab)
  expect trees_saved_by(tab) == 37
  tab.tap("Undo")
  expect trees_saved_by(tab) == 40
}

type Partner = no_other | on_field | on_panel | earlier_on_panel
type Ending = first_lifts | second_lifts | incoming_call

// The `delay` is from one finger's landing to the other's.
data Touch { path: List<(F64, F64)>, partner: Partner, delay: Duration, ending: Ending }

fn Touch.trace(self, tab: BrowserTab, rest: Duration) {
  tab.finger_down(css("canvas"), 600, 324)
  wait(rest)
  for (x, y) in @path { tab.finger_move(css("canvas"), x, y) }
}

fn Touch.make(self, tab: BrowserTab) {
  if @partner is :earlier_on_panel {
    tab.finger_down(css(".tally"), 9, 9, finger: 2)
    wait(@delay)
  }

  @trace(tab, 0s)
  if @partner is not :earlier_on_panel { wait(@delay) }
  if @partner is :on_field { tab.finger_down(css("canvas"), 900, 500, finger: 2) }
  if @partner is :on_panel { tab.finger_down(css(".tally"), 9, 9, finger: 2) }
  if @ending is :incoming_call { return tab.cancel_touch() }
  for finger in if @ending is :first_lifts { [1, 2] } else { [2, 1] } {
    if finger == 1 or @partner is not :no_other { tab.finger_up(finger: finger) }
  }
}

// The twin's finger rests before it slides, and has no partner.
fn Touch.make_slowly(self, twin: BrowserTab) {
  @trace(twin, 1s)
  is_click = @ending is not :incoming_call and @partner is not :on_field
  if is_click { twin.finger_up() } else { twin.cancel_touch() }
}

test "a pinch leaves the field and Undo alone, and any other touch does all that a slow one would" {
  set_time_limit(16m)
  partner = each(Partner.all)
  (tab, twin) = (open_tab("/"), open_tab("/", browser: "another"))
  var rng = random.new(Int(partner))
  for round, delay in [0ms, 249ms, 251ms] {
    for k, tool in ["c", "2", "h"] {
      // Felling a tree of the top row leaves a stroke to undo.
      for either in [tab, twin] {
        either.press("c")
        click_spot(either, (171 + F64(round * 3 + k) * 104, 173))
        either.press(tool)
      }

      path = List.filled_by(
        if tool == "h" { 0 } else { 1 + rng.below(2) },
        _ => (100 + rng.float() * 1000, 280 + rng.float() * 360),
      )
      touch = Touch { path, partner, delay, ending: Ending.all[(round + k) % 3] }
      touch.make(tab)
      if partner is :no_other or delay > 250ms { touch.make_slowly(twin) }
      wait(1s)
      for _ in 0..2 {
        expect field_saved_by(tab) == field_saved_by(twin)
        for either in [tab, twin] { either.press("u") }
      }
    }
  }
}

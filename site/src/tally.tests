import test_tabs { BrowserTab, css, open_tab, wait }
import ./helpers/pointing { click_at, drag }
import ./helpers/reading { tally }
import ./helpers/typing { keys_to, press_each }
import ./helpers/visiting { choose_plan, go_to, open_orchard, open_paused }
import ./rules/plans { trunk_at }
import ./rules/worlds { old_orchard_at }

with test_tabs

test "the tally says where the pollen is in spring, and who fathered the apples in autumn" {
  set_time_limit(8m)
  tab = open_orchard()
  early = old_orchard_at(300).orchard.seeds.count(seed => seed is not none)
  expect tally(tab) == "{early} of 8,800 blossoms have set fruit"

  wait(25s)
  tab.click("Pause")
  wait(1s)
  census = Census.of(old_orchard_at(1800).orchard)
  expect tab.texts(css(".figure")) == [
    "{census.on_anthers.with_commas()} on anthers",
    "{census.on_bees.with_commas()} on bees",
    "{census.on_stigmas.with_commas()} on stigmas",
    "{census.in_hives.with_commas()} in hives",
  ]

  tab.click("Autumn")
  wait(8s)
  orchard = old_orchard_at(3000).orchard
  apples = orchard.seeds.count(seed => seed is not none).with_commas()
  fathered = Harvest.of(orchard).by_father.map(count => count.with_commas())
  expect tally(tab) == "{apples} of 8,800 blossoms became apples"
  expect tab.texts(css(".figure")) == [
    "{fathered[0]} Winesap",
    "{fathered[1]} Golden Noble",
    "{fathered[2]} Blue Pearmain",
    "{fathered[3]} Black Oxford",
  ]

  tab.click("Spring")
  wait(8s)
  expect tally(tab) == "0 of 8,800 blossoms have set fruit · {apples} last year"
}

fn tally_and_figures(tab: BrowserTab) -> List<Text> { tab.texts(css(".tally p, .figure")) }

const full_harvest: List<Text> = [
  "2,800 of 8,800 blossoms became apples",
  "873 Winesap",
  "825 Golden Noble",
  "632 Blue Pearmain",
  "470 Black Oxford",
]

test "replanting a row in winter leaves the harvest as it was" {
  set_time_limit(8m)
  tab = open_paused()
  go_to(tab, :winter)
  tab.click("Blue Pearmain")
  drag(tab, trunk_at(2, 0), trunk_at(2, 9))
  wait(1s)
  expect tally_and_figures(tab) == full_harvest

  go_to(tab, :spring)
  expect tally(tab) == "0 of 8,800 blossoms have set fruit · 2,800 last year"
}

test "clearing the field in winter costs next year's harvest, and not this year's" {
  set_time_limit(8m)
  tab = open_paused()
  go_to(tab, :winter)
  tab.click("Clear")
  for row in 0..plans.rows { drag(tab, trunk_at(row, 0), trunk_at(row, 9)) }
  tab.click("Play")
  wait(6800ms)
  expect tally_and_figures(tab) == full_harvest

  tab.click("Pause")
  go_to(tab, :spring)
  expect tally(tab) == "0 of 0 blossoms have set fruit · 2,800 last year"
  go_to(tab, :winter)
  go_to(tab, :spring)
  expect tally(tab) == "0 of 0 blossoms have set fruit · 0 last year"
}

test "a tree that's felled in autumn is still part of the harvest" {
  set_time_limit(8m)
  tab = open_paused()
  go_to(tab, :autumn)
  tab.click("Clear")
  click_at(tab, trunk_at(1, 5))
  wait(1s)
  expect tally_and_figures(tab) == full_harvest

  go_to(tab, :spring)
  expect tally(tab) == "0 of 8,580 blossoms have set fruit · 2,800 last year"
}

test "a tree that's felled in summer is no part of the harvest" {
  set_time_limit(8m)
  tab = open_paused()
  go_to(tab, :summer)
  tab.click("Clear")
  click_at(tab, trunk_at(1, 5))
  go_to(tab, :autumn)
  expect tally(tab) == "2,619 of 8,580 blossoms became apples"

  go_to(tab, :spring)
  expect tally(tab) == "0 of 8,580 blossoms have set fruit · 2,619 last year"
}

test "a new orchard has no harvest behind it" {
  set_time_limit(8m)
  tab = open_paused()
  go_to(tab, :winter)
  choose_plan(tab, :patchwork)
  wait(1s)
  expect tally(tab) == "0 of 8,800 blossoms have set fruit"
}

// Leaves the year playing, one frame before autumn. The tally counts on every other frame, so a
// `delay` of one frame changes which of them that is.
fn fell_as_summer_ends(tab: BrowserTab, delay: Duration) {
  go_to(tab, :summer)
  wait(delay)
  tab.click("Clear")
  tab.click("Play")
  wait(5800ms)
  expect tab.texts(css("[aria-current]")) == ["Summer"]
  click_at(tab, trunk_at(1, 5))
}

test "autumn's first tally leaves out a tree that was felled at summer's last moment" {
  set_time_limit(8m)
  tab = open_paused()
  fell_as_summer_ends(tab, each(0ms, 200ms))
  wait(200ms)
  expect tally(tab) == "2,619 of 8,580 blossoms became apples"
}

// `fresh_start` is what the tally should say early in spring, before any fruit has set.
fn has_figures_for_its_season(tab: BrowserTab, fresh_start: Str) -> Bool {
  line = tally(tab)
  match tab.texts(css("[aria-current]"))[0] {
    "Spring" => line == fresh_start
    "Summer" => line.ends_with("have set fruit")
    else => line == "2,619 of 8,580 blossoms became apples"
  }
}

test "on no frame does the tally carry its figures into the harvest, or out of it" {
  set_time_limit(8m)
  (delay, starts_over) = each((0ms, false), (200ms, false), (200ms, true))
  fresh_start = if starts_over {
    "0 of 8,800 blossoms have set fruit"
  } else {
    "0 of 8,580 blossoms have set fruit · 2,619 last year"
  }

  tab = open_paused()
  fell_as_summer_ends(tab, delay)
  always(
    () => has_figures_for_its_season(tab, fresh_start),
    () => {
      tab.click("Pause")
      go_to(tab, :winter)
      if starts_over {
        choose_plan(tab, :patchwork)
        tab.click("Start over")
      } else {
        go_to(tab, :spring)
      }
    },
  )

  expect tally(tab) == fresh_start
}

test "the pollen of a tree that's felled is lost, and no longer on anthers" {
  tab = open_tab("/")
  choose_plan(tab, :patchwork)
  press_each(tab, keys_to(trunk_at(1, 5)) + "ce")
  wait(1s)
  expect tally_and_figures(tab)[1..]
    == ["137,280 on anthers", "0 on bees", "0 on stigmas", "0 in hives", "3,520 lost"]
}

test "the tally fits a phone, with its lost grains too" {
  set_time_limit(8m)
  tab = open_tab("/")
  tab.resize(360, 640)
  press_each(tab, keys_to(trunk_at(1, 5)) + "ce")
  wait(1s)
  boxes = tab.bounding_boxes(css(".figure"))
  expect boxes.size == 5 and boxes.all(box => box.x + box.width <= 350)
}

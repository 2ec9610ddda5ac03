import test_tabs { css, wait }
import ./looking { open_orchard, twin_at }

with test_tabs

test "the tally says where the pollen is in spring, and who fathered the apples in autumn" {
  set_time_limit(8m)
  tab = open_orchard()
  early = twin_at(300).orchard.seeds.count(seed => seed is not none)
  expect tab.texts(css(".tally p")) == ["{early} of 8,800 blossoms have set fruit"]

  wait(25s)
  tab.click("Pause")
  wait(1s)
  census = twin_at(1800).orchard.pollen.census()
  expect tab.texts(css(".figure")) == [
    "{census.on_anthers.with_commas()} on anthers",
    "{census.on_bees.with_commas()} on bees",
    "{census.on_stigmas.with_commas()} on stigmas",
    "{census.in_hives.with_commas()} in hives",
  ]

  tab.click("Autumn")
  wait(8s)
  orchard = twin_at(3000).orchard
  crop = orchard.seeds.count(seed => seed is not none).with_commas()
  fathered = Harvest.of(orchard).by_father.map(count => count.with_commas())
  expect tab.texts(css(".tally p")) == ["{crop} of 8,800 blossoms became apples"]
  expect tab.texts(css(".figure")) == [
    "{fathered[0]} Winesap",
    "{fathered[1]} Golden Noble",
    "{fathered[2]} Blue Pearmain",
    "{fathered[3]} Black Oxford",
  ]

  tab.click("Spring")
  wait(8s)
  expect tab.texts(css(".tally p")) == ["0 of 8,800 blossoms have set fruit · {crop} last year"]
}

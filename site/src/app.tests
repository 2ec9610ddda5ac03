import test_tabs { open_tab }
import ./looking { color_at, is_green, is_pale, look, open_orchard, twin_at, variety_shown }
import ./rules/field { Point }

with test_tabs

const alley = Point(1850, 950)

test "a browser with no GPU is told what it needs" {
  expect open_tab("/").is_visible("This page needs a browser that has WebGPU.")
}

test "the grass is green in spring, lies under snow in winter, and is green again" {
  set_time_limit(8m)
  tab = open_orchard()
  look(tab)
  expect is_green(color_at(tab, alley))
  look(tab, after: 89s)
  expect is_pale(color_at(tab, alley))
  look(tab, after: 5s)
  expect is_green(color_at(tab, alley))
}

test "in winter a tree's trunk is dark against the snow, and its shadow falls to the lower right" {
  set_time_limit(8m)
  tab = open_orchard()
  look(tab, after: 89s)
  expect color_at(tab, Point(1685, 710)).b < 130
  shadow = color_at(tab, Point(1739, 777))
  expect shadow.b > shadow.r + 25 and not is_pale(shadow)
}

test "blossoms have their own variety's color" {
  set_time_limit(8m)
  (tab, canopy) = (open_orchard(), twin_at(0).orchard.canopy)
  look(tab, after: 1800ms)
  for id, tree in canopy.trees {
    sample = canopy.blossoms[id * 220 + 215..id * 220 + 220]
    expect sample.count(blossom => variety_shown(color_at(tab, blossom.at)) == tree.variety) >= 3
  }
}

// A neighbor may overlap an apple or a bare stalk, so these go by most of them and not by all.
test "autumn shows an apple wherever fruit set, in its father's color, and none elsewhere" {
  set_time_limit(8m)
  (tab, orchard) = (open_orchard(), twin_at(3000).orchard)
  look(tab, after: 63s)
  var are_tinted = List<Bool>(), are_bare = List<Bool>()
  for blossom in 0..orchard.seeds.size by 29 {
    shown = variety_shown(color_at(tab, orchard.canopy.blossoms[blossom].at))
    match orchard.father_of(blossom) {
      some(father) => are_tinted.push(shown == orchard.canopy.trees[father].variety)
      none => are_bare.push(shown is none)
    }
  }

  expect are_tinted.count(is_so => is_so) > are_tinted.size * 8 / 10
  expect are_bare.count(is_so => is_so) > are_bare.size * 9 / 10
}

// Each variety has a range of colors, and each tree has its own tint from that range. Its pollen
// has that tint, and so do the apples that it fathers.
import shading { Rgb, fract, srgb }
import ../rules/tree { Tree, Variety }

table range_of(variety: Variety) -> (Rgb, Rgb) {
  :winesap       => (srgb(0xee1458), srgb(0xff4430))
  :golden_noble  => (srgb(0xffb414), srgb(0xf6ee46))
  :blue_pearmain => (srgb(0x2f7dff), srgb(0x35d0f5))
  :black_oxford  => (srgb(0x9a4dff), srgb(0xe85cf0))
}

pub fn of_tree(tree: Tree) -> Rgb {
  (from, to) = range_of(tree.variety)

  // Steps of the golden ratio keep trees that were planted one after another from looking alike.
  from.mix(to, fract(F32(tree.seed) * 0.618))
}

pub fn of_variety(variety: Variety) -> Rgb {
  (from, to) = range_of(variety)
  from.mix(to, 0.5)
}

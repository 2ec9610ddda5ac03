// Each variety has a range of colors, and each tree has its own tint from that range. Its pollen
// has that tint, and so do the apples that it fathers.
import shading { Rgb, srgb }
import ../rules/tree { Tree, Variety, shade_of, shades }

table hex_range(variety: Variety) -> (u32, u32) {
  :winesap       => (0xee1458, 0xff4430)
  :golden_noble  => (0xffb414, 0xf6ee46)
  :blue_pearmain => (0x2f7dff, 0x35d0f5)
  :black_oxford  => (0x9a4dff, 0xe85cf0)
}

const ranges = Variety.all.map(hex_range).map(((from, to)) => (srgb(from), srgb(to)))

pub fn of_tree(tree: Tree) -> Rgb {
  (from, to) = ranges[Int(tree.variety)]
  from.mix(to, F32(shade_of(tree.seed)) / shades)
}

pub fn of_variety(variety: Variety) -> Rgb {
  (from, to) = ranges[Int(variety)]
  from.mix(to, 0.5)
}

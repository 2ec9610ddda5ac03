// Looking at the picture.
import shading { Vec2 }
import test_tabs { BrowserTab, TestColor, css, wait }
import ../rules/field { Point }
import ../rules/tree { Variety }
import ./pointing { Lens, in_window, whole_field }

const frame = 200ms

// Lets some time pass, and draws only the last frame of it.
pub fn look(tab: BrowserTab, after: Duration = frame) {
  wait(after - frame)
  tab.set_gpu_drawing(true)
  wait(frame)
  tab.set_gpu_drawing(false)
}

// Saves a picture in tmp/screenshots. It's for use in `stet eval`.
pub fn photograph(tab: BrowserTab, name: Str, after: Duration = frame) {
  wait(after - frame)
  tab.set_gpu_drawing(true)
  wait(frame)
  tab.screenshot(name)
  tab.set_gpu_drawing(false)
}

// `offset` is for places between one whole centimeter and the next.
pub fn color_at(
  tab: BrowserTab,
  at: Point,
  lens: Lens = whole_field,
  offset: Vec2 = Vec2.zero(),
) -> TestColor {
  (x, y) = in_window(at, lens)
  tab.color_at(css("canvas"), x + F64(offset.x) * lens.scale, y + F64(offset.y) * lens.scale)
}

pub fn is_dark(color: TestColor) -> Bool { max(color.r, max(color.g, color.b)) < 90 }

pub fn is_green(color: TestColor) -> Bool { color.g > color.r + 15 and color.g > color.b + 10 }

pub fn is_pale(color: TestColor) -> Bool { min(color.r, min(color.g, color.b)) > 170 }

// The variety whose range of tints has this hue. Leaves, bark and shadows belong to none.
pub fn variety_shown(color: TestColor) -> Variety? {
  TestColor { r, g, b, .. } = color
  if max(r, b) < 140 { return none }
  if b > r + 10 and g > r { return :blue_pearmain }
  if b > g + 20 and r > g and b > r - 20 { return :black_oxford }
  if r <= b + 20 or r < g { return none }
  if g - b > (r - b) / 3 { :golden_noble } else { :winesap }
}

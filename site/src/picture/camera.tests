test "zooming keeps the same place under the pointer" {
  var camera = Camera()
  pointer = vec2(300, 250)
  before = camera.to_field(pointer)
  camera.move(pointer, Vec2.zero(), 5)
  expect camera.zoom == 5 and (camera.to_field(pointer) - before).length() < 0.1
}

test "the field can't be dragged out of sight" (moves: List<(i16, i16, u8)>) {
  var camera = Camera()
  for (x, y, scale) in moves {
    camera.move(vec2(9, 9), vec2(F32(x), F32(y)), F32(scale) / 8)
  }

  expect -121 < camera.center.x < 3821 and -81 < camera.center.y < 1981
}

test "at rest or with all on show, the rows lie between the bars, however tall those are" (
  width: u16,
  gap: u16,
  top: u8,
  bottom: u8,
) {
  var camera = Camera()
  camera.bars = Bars { top: F32(top), bottom: F32(bottom) }
  camera.window = vec2(F32(width % 4000) + 100, F32(gap % 3000) + 20 + F32(top) + F32(bottom))
  for zoom in [camera.resting_zoom(), 1] {
    camera.zoom_toward(zoom, 1)

    // The rows' leaves run from 20 to 1,880 cm down the field.
    expect camera.to_field(vec2(0, F32(top))).y < 20.5
    expect camera.to_field(vec2(0, camera.window.y - F32(bottom))).y > 1879.5
  }

  shown = camera.shown()
  expect shown.top_left.x < 0 and shown.top_left.x + shown.size.x > 3700
}

test "bars that the rows already clear don't move or shrink them" (wider: u16, taller: u16) {
  var bare = Camera()
  bare.window = vec2(985 + F32(wider % 3000), 700 + F32(taller % 2000))

  // These are a large window's panels, with a mouse.
  barred = Camera { ..bare, bars: Bars { top: 80, bottom: 92 } }
  expect barred.shown() == bare.shown() and barred.resting_zoom() == bare.resting_zoom()
  expect barred.middle() == bare.window / 2
}

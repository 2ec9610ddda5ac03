test "zooming keeps the same place under the pointer" {
  var camera = Camera()
  pointer = vec2(300, 250)
  before = camera.to_field(pointer)
  camera.move(pointer, Vec2.zero(), 5)
  expect camera.zoom == 5 and (camera.to_field(pointer) - before).length() < 0.1
}

test "the field can't be dragged out of sight" (moves: List<(i16, i16, u8)>) {
  var camera = Camera()
  for (x, y, scale) in moves {
    camera.move(vec2(9, 9), vec2(F32(x), F32(y)), F32(scale) / 8)
  }

  expect -121 < camera.center.x < 3821 and -81 < camera.center.y < 1981
}

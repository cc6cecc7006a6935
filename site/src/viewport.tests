import shading { vec2 }

const desktop = vec2(1200, 700)

test "zooming keeps the place under the pointer where it is" {
  var viewport = Viewport()
  pointer = vec2(300, 500)
  before = viewport.locate(pointer, desktop)
  viewport.follow(pointer, pointer, 3, desktop)
  expect (viewport.locate(pointer, desktop) - before).length() < 0.01
  expect (viewport.camera(desktop).size.x - 127).abs() < 0.01
}

test "no gesture shows anything beyond the face" (moves: List<(i8, i8, u8)>, is_phone: Bool) {
  window = if is_phone { vec2(390, 800) } else { desktop }
  var viewport = Viewport()
  for (across, down, scale) in moves {
    viewport.follow(vec2(99, 99), vec2(F32(across), F32(down)) * 20, F32(scale) / 16, window)
    camera = viewport.camera(window)
    room = (camera.top_left - places.top_left).min(
      places.top_left + places.size - camera.top_left - camera.size
    )
    expect room.x > -0.01 and room.y > -0.01
  }
}

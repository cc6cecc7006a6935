type Thousandths = Int where 0 <= it <= 1000

fn shown_at(across: Thousandths, down: Thousandths) -> Vec2 {
  top_left + size * vec2(F32(across), F32(down)) / 1000
}

test "a touch lands on the nearest row's nearest site and spot" (
  across: Thousandths,
  down: Thousandths,
) {
  at = shown_at(across, down)
  (to_site, to_spot) = ((of_site(site_near(at)) - at).abs(), (of_spot(spot_near(at)) - at).abs())
  expect to_site.x < 0.501 and to_site.y < 0.434
  expect to_spot.x < 0.251 and to_spot.y < 0.434
}

test "a corner of a loop is on the face, wherever it's drawn" (x: i32, y: i32) {
  expect site_near(vec2(F32(x), F32(y))).is_on(extent)
}

import shading { vec2 }

test "a defect that's pinned on another's hillside gets a hill of its own" {
  set_time_limit(5m)
  var layout = Layout()
  layout.pin(places.spot_near(vec2(150, 110)), :right)
  var world = World.new(layout)
  for _ in 0..150 { world.step(4) }

  layout.pin(places.spot_near(vec2(150, 130)), :right)
  world.follow(layout)
  for _ in 0..120 { world.step(4) }

  held = census.combined(world.census_of_rows().items()).held
  expect held[0] > held[1] > 1000
}

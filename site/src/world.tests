import shading { vec2 }
import ./rules/face

test "a defect that's pinned on another's hillside gets a hill of its own" {
  set_time_limit(5m)
  var layout = Layout()
  layout.pin(places.spot_near(vec2(150, 110)), :right)
  var world = World.new(layout)
  for _ in 0..150 { world.step(4) }

  layout.pin(places.spot_near(vec2(150, 130)), :right)
  world.follow(layout)
  for _ in 0..120 { world.step(4) }

  held = census.combined(world.census_of_rows().items()).held
  expect held[0] > held[1] > 1000
}

// The vapor that the next step will offer the cell that's here.
fn offered_at(world: World, at: Vec2) -> Int {
  var later = copy world
  later.step(1)
  face.cell_at(later.weather.offered, places.site_near(at))
}

test "a defect gets a puff when it's new or its twist changes, and at no other time" {
  set_time_limit(5m)
  at = vec2(100, 100)
  (spot, elsewhere) = (places.spot_near(at), places.spot_near(vec2(300, 200)))
  var layout = Layout()
  for k in 0..15 {
    layout.pin(places.spot_near(vec2(20 + 20 * F32(k), 10)), :right)
  }

  layout.pin(spot, :right)
  calm = offered_at(World.new(layout), at)

  var twisted = layout, replaced = layout, dirtied = layout
  twisted.pin(spot, :right)
  dirtied.drop_speck(elsewhere)

  // With 16 defects, the new one has the very same place, twist and tint.
  replaced.erase(spot)
  replaced.pin(spot, :right)
  for (changed, is_puffed) in [(twisted, true), (replaced, true), (dirtied, false)] {
    var world = World.new(layout)
    world.follow(changed)
    extra = offered_at(world, at) - calm
    expect if is_puffed { extra > 80_000 } else { extra == 0 }
  }
}

test "the slider sets the vapor that's offered" {
  var layout = Layout(), world = World.new(Layout())
  usual = offered_at(world, vec2(100, 100))
  layout.supply = 200
  world.follow(layout)
  expect (offered_at(world, vec2(100, 100)) - 2 * usual).abs() <= 1
}

test "hurrying speeds up the crystal and its weather alike" {
  set_time_limit(5m)
  var layout = Layout()
  layout.pin(places.spot_near(vec2(150, 110)), :right)
  var steady = World.new(layout), hurried = World.new(layout)
  for _ in 0..24 { steady.step(1) }
  for _ in 0..6 { hurried.step(4) }
  expect steady.weather.offered.cells.items() == hurried.weather.offered.cells.items()

  (slow, fast) = (atoms_added(steady), atoms_added(hurried))
  expect slow > 0 and 20 * (fast - slow).abs() < slow
}

fn atoms_added(world: World) -> Int {
  census.combined(world.census_of_rows().items()).atoms.in_crystal
}

import shading { vec2 }
import ./rules/face
import ./scenes { Scene }

test "a defect that's pinned on another's hillside gets a hill of its own" {
  set_time_limit(5m)
  var layout = Layout()
  layout.pin(places.spot_near(vec2(150, 110)), :right)
  var world = World.new(layout)
  for _ in 0..150 { world.step(4) }

  layout.pin(places.spot_near(vec2(150, 130)), :right)
  world.follow(layout)
  for _ in 0..120 { world.step(4) }

  held = census.combined(world.census_of_rows().items()).held
  expect held[0] > held[1] > 1000
}

// The vapor that the next step will offer the cell that's here.
fn offered_at(world: World, at: Vec2) -> Int {
  var later = copy world
  later.step(1)
  face.cell_at(later.weather.offered, places.site_near(at))
}

test "a defect gets a puff when it's new or its twist changes, and at no other time" {
  set_time_limit(5m)
  at = vec2(100, 100)
  (spot, elsewhere) = (places.spot_near(at), places.spot_near(vec2(300, 200)))
  var layout = Layout()
  for k in 0..15 {
    layout.pin(places.spot_near(vec2(20 + 20 * F32(k), 10)), :right)
  }

  layout.pin(spot, :right)
  calm = offered_at(World.new(layout), at)

  var twisted = layout, replaced = layout, dirtied = layout
  twisted.pin(spot, :right)
  dirtied.drop_speck(elsewhere)

  // With 16 defects, the new one has the very same place, twist and tint.
  replaced.erase(spot)
  replaced.pin(spot, :right)
  for (changed, is_puffed) in [(twisted, true), (replaced, true), (dirtied, false)] {
    var world = World.new(layout)
    world.follow(changed)
    extra = offered_at(world, at) - calm
    expect if is_puffed { extra > 80_000 } else { extra == 0 }
  }
}

test "a defect that comes back gets a puff, whether or not the world saw it go" {
  set_time_limit(5m)
  (at, beside) = (vec2(100, 100), vec2(300, 200))
  var layout = Layout()
  for place in [at, beside] { layout.pin(places.spot_near(place), :right) }
  calm = World.new(layout)
  for saw_it_go in [true, false] {
    var world = World.new(layout), changed = copy layout
    changed.erase(places.spot_near(at))
    if saw_it_go { world.follow(changed) }
    changed.restore(layout)
    world.follow(changed)
    expect offered_at(world, at) - offered_at(calm, at) > 80_000
    expect offered_at(world, beside) == offered_at(calm, beside)
  }
}

test "the slider sets the vapor that's offered" {
  var layout = Layout(), world = World.new(Layout())
  usual = offered_at(world, vec2(100, 100))
  layout.supply = 200
  world.follow(layout)
  expect (offered_at(world, vec2(100, 100)) - 2 * usual).abs() <= 1
}

test "the switch takes effect in the very next step, and so does the slider without clouds" {
  var layout = Layout(), world = World.new(Layout()), at = vec2(100, 100)
  world.step(1)
  cloudy = offered_at(world, at)
  expect cloudy != 100_000

  for supply in [Int(100), 55, 200, 100] {
    layout.supply = supply
    world.follow(layout)
    world.set_clouds(false)
    expect offered_at(world, at) == 1000 * supply
  }

  world.set_clouds(true)
  expect offered_at(world, at) == cloudy
}

test "a world knows when its next step will have the slider's vapor" {
  var layout = Layout(), world = World.new(Layout())
  world.step(1)
  layout.supply = 200
  world.follow(layout)
  for _ in 0..8 {
    expect world.offers_its_supply() == (offered_at(world, vec2(100, 100)) >= 160_000)
    world.step(1)
  }

  expect world.offers_its_supply()
}

test "hurrying speeds up the crystal and its weather alike" {
  set_time_limit(5m)
  var layout = Layout()
  layout.pin(places.spot_near(vec2(150, 110)), :right)
  var steady = World.new(layout), hurried = World.new(layout)
  for _ in 0..24 { steady.step(1) }
  for _ in 0..6 { hurried.step(4) }
  expect steady.weather.offered.cells.items() == hurried.weather.offered.cells.items()

  (slow, fast) = (atoms_added(steady), atoms_added(hurried))
  expect slow > 0 and 20 * (fast - slow).abs() < slow
}

fn atoms_added(world: World) -> Int {
  census.combined(world.census_of_rows().items()).atoms.in_crystal
}

// ## A defect on a thread

fn held_percent(world: World, tint: Int) -> Int {
  totals = census.combined(world.census_of_rows().items())
  100 * Int(totals.held[tint]) / totals.cells
}

// The specks are 12 cells apart, and the defect that's pinned here is midway between them.
fn drop_specks_around(edit layout: Layout, at: Vec2) {
  for across in [F32(-6), 6] { layout.drop_speck(places.spot_near(at + vec2(across, 0))) }
}

test "a defect holds its hill though a thread is laid over it" {
  set_time_limit(20m)
  var layout = Layout(), world = World.new(Layout())
  layout.pin(places.spot_near(vec2(100, 110)), :right)
  world.follow(layout)
  drop_specks_around(edit layout, vec2(100, 110))
  world.follow(layout)
  for _ in 0..1800 { world.step(4) }

  expect atoms_added(world) == 6_431_072_245
  expect held_percent(world, 0) > 50
}

test "a defect on a thread builds in its own tint on an erased one's hill" {
  set_time_limit(20m)
  var layout = Scene.single.layout(), world = World.new(Scene.single.layout())
  for _ in 0..360 { world.step(4) }

  layout.erase(places.spot_near(vec2(192, 110)))
  layout.supply = 100
  drop_specks_around(edit layout, vec2(150, 110))
  layout.pin(places.spot_near(vec2(150, 110)), :right)
  world.follow(layout)
  for _ in 0..1800 { world.step(4) }

  expect layout.defects.map(defect => defect.tint) == [1] and held_percent(world, 1) > 25
}

test "a defect on a thread gets no credit for the steps of a free one that overruns it" {
  set_time_limit(20m)
  var layout = Layout(), world = World.new(Layout())
  drop_specks_around(edit layout, vec2(100, 110))
  for x in [F32(100), 160] { layout.pin(places.spot_near(vec2(x, 110)), :right) }
  world.follow(layout)
  for _ in 0..1800 { world.step(4) }

  expect held_percent(world, 0) == 0 and held_percent(world, 1) >= 99
}

import ./defects { Tint }
import ./fixtures { defect_at, even_sky, grow_for, grown_face, small }
import ./lattice { Spot }
import ./layout { Habit, Hand, layout_with }
import ./loops { Loop }

// For tests of a crystal that couldn't be grown, or would take too long.
pub fn face_with(face: Face, take cells: Grid<Cell>) -> Face { Face { ..face, cells } }

fn held_by(face: Face, tint: Tint) -> Int {
  face.cells.cells.items().count(cell => cell.builder == tint)
}

fn layer_at(face: Face, column: Int, row: Int) -> Int { face.cells.at(column, row).atoms.layer() }

test "a perfect face never grows" {
  face = grown_face(layout_with(supply: 200), 20)
  expect face.cells.cells.items().all(cell => cell.atoms.in_crystal == 0)
}

test "a defect builds a hill in its own tint, and its step never runs out" {
  var face = grown_face(layout_with(defects: [defect_at(36, 17, 1, tint: 5)]), 150)
  summit = layer_at(face, 16, 17)
  expect summit >= 5 and summit - layer_at(face, 1, 17) >= 2
  expect held_by(face, 5) == 36 * 36

  grow_for(edit face, 150)
  expect layer_at(face, 16, 17) >= summit + 5
}

// A cell that a source offers nothing has only the vapor that it began with.
test "with the source off, growth uses up the vapor and stops" {
  var face = Face.new(layout_with(defects: [defect_at(36, 17, 3)]), small)
  for _ in 0..400 { face.grow(even_sky(0), 4) }

  counts = face.cells.cells.items().map(cell => cell.atoms)
  expect counts.any(count => count.in_crystal > atoms.per_layer)
  expect counts.all(count => count.in_vapor < 16 and count.supplied < 100_000)
}

test "a growing hill leaves its vapor leaner than the supply, and flat ground doesn't" {
  face = grown_face(layout_with(defects: [defect_at(10, 30, 1)]), 20)
  expect face.cells.at(5, 29).atoms.in_vapor < 99_000
  expect face.cells.at(30, 2).atoms == Atoms.new(100_000)
}

test "both hands build equally fast, in every habit" {
  for habit in Habit.all {
    summits = Hand.all.map(hand => {
      var layout = layout_with(habit: habit)
      layout.pin(Spot { x: 36, y: 17 }, hand)
      layer_at(grown_face(layout, 300), 16, 17)
    })

    expect summits[0] >= 12 and (summits[0] - summits[1]).abs() <= 1
  }
}

test "an island spreads to a corner in each direction that its habit has one" {
  for (habit, corners) in [
    (Habit.hexagon, "east northeast northwest west southwest southeast"),
    (:triangle, "northeast west southeast"),
    (:rectangle, "northeast northwest southwest southeast"),
  ] {
    var face = Face.new(layout_with(habit: habit), small)
    face.cells.update((column, row, edit cell) => {
      if column == 18 and row == 18 { cell.atoms = atoms.atoms_with(atoms.per_layer, 0) }
    })

    grow_for(edit face, 6)
    reached = Direction.all.filter(way => {
      cell_at(face.cells, Site { x: 36 + 6 * way.dx, y: 18 + 6 * way.dy }).atoms.in_crystal > 0
    })

    expect reached.map(way => way.name).join(" ") == corners
  }
}

test "a straight step moves a twelfth of a cell in a tick, times the vapor and the pace" {
  for (supply, pace, gain) in [(100, 1, 834), (50, 1, 417), (200, 1, 1667), (100, 4, 3334)] {
    var face = Face.new(layout_with(defects: [defect_at(2, 17, 1)], supply: supply), small)
    face.grow(even_sky(0), pace)
    expect [17, 18].map(row => face.cells.at(30, row).atoms.in_crystal) == [0, gain]
  }
}

test "twice the supply builds well over twice as fast" {
  defects = [defect_at(36, 17, 1)]
  lean = layer_at(grown_face(layout_with(defects: defects, supply: 70), 200), 16, 17)
  rich = layer_at(grown_face(layout_with(defects: defects, supply: 140), 200), 16, 17)
  expect lean >= 3 and rich >= 3 * lean
}

test "a double twist overruns a single one, and takes its ground" {
  face = grown_face(layout_with(defects: [defect_at(20, 9, 2, tint: 1), defect_at(50, 25, 1)]), 400)
  expect held_by(face, 1) == 36 * 36
}

test "steps cancel where they meet, so the face goes flat once its defects are gone" {
  var face = grown_face(layout_with(defects: [defect_at(20, 9, 1), defect_at(50, 24, -1, 1)]), 80)
  expect face.cells.at(10, 9).builder == 0 and face.cells.at(25, 25).builder == 1

  face.rearrange(Layout())
  grow_for(edit face, 200)
  top = layer_at(face, 0, 0)
  expect top > 0 and face.cells.cells.items().all(cell => cell.atoms.layer() == top)
}

// Its gaps are 10 cells wide, and take a supply of 140.
fn pen() -> List<Spot> {
  [(30, 14), (50, 14), (60, 24), (50, 34), (30, 34), (20, 24)].map(((x, y)) => Spot { x, y })
}

test "a ring of specks keeps steps out until the supply is rich enough for its gaps" {
  var layout = layout_with(defects: [defect_at(10, 5, 1)], specks: pen(), supply: 139)
  var face = grown_face(layout, 150)
  expect layer_at(face, 20, 12) >= 5 and face.cells.at(20, 24).atoms.in_crystal == 0

  layout.supply = 140
  face.rearrange(layout)
  grow_for(edit face, 60)
  expect layer_at(face, 20, 24) >= 5
}

test "a lone speck holds steps back, but they close up behind it" {
  defects = [defect_at(10, 17, 1)]
  clean = grown_face(layout_with(defects: defects), 200)
  dirty = grown_face(layout_with(defects: defects, specks: [Spot { x: 36, y: 9 }]), 200)
  expect layer_at(dirty, 18, 9) <= layer_at(clean, 18, 9) - 2
  expect layer_at(dirty, 33, 3) >= layer_at(clean, 33, 3) - 1
}

test "a walk around a growing spiral meets just one more step up than down" {
  face = grown_face(layout_with(defects: [defect_at(36, 17, 1)]), 150)
  corners = [(15, 14), (15, 33), (33, 33), (33, 14)].map(((x, y)) => Site.of_cell(x, y))
  walk = Loop.through(corners) else panic("it has corners")
  layers = walk.sites.map(site => face.cells.at(site.column(), site.y).atoms.layer())
  tally = walk.count_steps(layers, face.layout.defects)
  expect tally.down >= 2 and tally.up == tally.down + 1
}

// A defect's first step is untinted, and takes it a good 20 ticks to wind.
test "a defect that's pinned beside another's summit isn't credited with that one's steps" {
  (summit, beside) = (Spot { x: 30, y: 17 }, Spot { x: 42, y: 17 })
  for is_erased in [true, false] {
    var layout = Layout()
    layout.pin(summit, :right)
    var face = grown_face(layout, 100)
    layout.pin(beside, :left)
    if is_erased { layout.erase(summit) }
    face.rearrange(layout)
    grow_for(edit face, 20)
    expect held_by(face, 1) == 0
  }
}

test "two defects whose cores overlap each get a share of their hill" {
  for hand in Hand.all {
    var layout = Layout()
    layout.pin(Spot { x: 30, y: 15 }, :right)
    layout.pin(Spot { x: 44, y: 15 }, hand)
    face = grown_face(layout, 200)
    held = [0, 1].map(tint => held_by(face, tint))
    expect held.sum() == 36 * 36 and held.all(cells => cells > 400)
  }
}

// On a triangular crystal, such steps take a long way through the weaker one's core.
test "a defect that's been overrun takes no credit for the steps that sweep past it" {
  for (supply, x, y, ticks) in [(173, 34, 2, 150), (108, 61, 3, 300)] {
    var layout = layout_with(supply: supply, habit: :triangle)
    layout.pin(Spot { x: 36, y: 17 }, :right)
    for _ in 0..3 { layout.pin(Spot { x, y }, :right) }

    var face = grown_face(layout, 50)
    expect held_by(face, 0) > 100

    grow_for(edit face, ticks - 50)
    expect held_by(face, 0) == 0
  }
}

// In lean vapor, the quickest way for a step to wind is around both of them at once.
test "a rival gets no credit for a hill that two close defects wind together" {
  set_time_limit(2m)
  var layout = layout_with(supply: 50)
  layout.pin(Spot { x: 8, y: 4 }, :right)
  var face = grown_face(layout, 300)
  for x in [43, 53] {
    for _ in 0..3 { layout.pin(Spot { x, y: 23 }, :right) }
  }

  face.rearrange(layout)
  grow_for(edit face, 900)
  expect layer_at(face, 24, 23) > layer_at(face, 4, 4) + 3
  expect held_by(face, 0) == 0
}

// These are the shortest ways from one defect to another that a tap doesn't take for the first.
const close_by = [(11, 0), (6, 5), (0, 6), (-6, 5), (-11, 0), (-6, -5), (0, -6), (6, -5)]

type Way = Int where 0 <= it < 8
type Taps = Int where 1 <= it <= 3
type Group = List<(Way, Taps)> where 1 <= it.size <= 5

fn is_held_by_its_defects(face: Face) -> Bool {
  face.cells.cells.items()
    .all(cell => face.layout.defects.any(defect => cell.builder == defect.tint))
}

// This knows nothing of laps. With no one else to build it, all the ground has to become theirs.
test "any group of defects tints all that it builds" (habit: Habit, hand: Hand, group: Group) {
  set_time_limit(10m)
  for supply in [50, 60, 100] {
    var layout = layout_with(supply: supply, habit: habit), spot = Spot { x: 36, y: 18 }
    for _ in 0..3 { layout.pin(spot, hand) }
    for (way, taps) in group {
      (across, down) = close_by[way]
      spot = Spot { x: (spot.x + across).clamp(10, 60), y: (spot.y + down).clamp(5, 30) }
      for _ in 0..taps {
        layout.pin(spot, hand) catch _ {}
      }
    }

    var face = Face.new(layout, small)
    for _ in 0..40 {
      if not is_held_by_its_defects(face) { grow_for(edit face, 50) }
    }

    expect is_held_by_its_defects(face)
  }
}

// On a rectangular crystal, the way around these leaves all of their cores.
test "a ring of close defects tints its hill" {
  set_time_limit(2m)
  var layout = layout_with(supply: 50, habit: :rectangle)
  for (x, y, taps) in [(36, 18, 3), (47, 18, 2), (53, 23, 1), (47, 28, 2), (41, 23, 3)] {
    for _ in 0..taps { layout.pin(Spot { x, y }, :right) }
  }

  expect is_held_by_its_defects(grown_face(layout, 1200))
}

// ## Defects in the dirt

test "a defect on a thread tints all that it builds, and builds no faster for it" {
  set_time_limit(5m)
  var added = List<Int>()
  for habit in Habit.all {
    for (hand, taps) in [(Hand.right, 1), (:left, 1), (:right, 3)] {
      var layout = layout_with(specks: [Spot { x: 24, y: 17 }, Spot { x: 48, y: 17 }], habit: habit)
      for _ in 0..taps { layout.pin(Spot { x: 36, y: 17 }, hand) }
      face = grown_face(layout, 2400)
      expect held_by(face, 0) == 36 * 36
      added.push(face.cells.cells.items().sum(cell => Int(cell.atoms.in_crystal)))
    }
  }

  expect added == [
    143_467_318, 143_466_062, 414_773_447, 107_494_869, 107_615_209, 311_874_614, 102_122_497,
    102_122_003, 296_653_554,
  ]
}

// For each cell that's growing, the one that its step is coming from.
fn feeders(face: Face) -> Map<Site, Site> {
  var found = Map<Site, Site>()
  for k in 0..36 * 36 {
    site = Site.of_cell(k % 36, k / 36)
    uphill = highest_feeder(face.cells, face.ground, site)
    if uphill.rise > 0 {
      found[site] = site.neighbor(uphill.direction, small) else continue
    }
  }

  found
}

// A step that never runs out can be followed uphill until it comes around in a ring. These are the
// tints of the defects inside such a ring whose twist is driving it.
fn builders_of(face: Face) -> Set<Tint> {
  fed_from = feeders(face)
  var seen = Set<Site>(), tints = Set<Tint>()
  for start, _ in fed_from {
    var way = List<Site>(), site = start
    while not seen.has(site) {
      seen.add(site)
      way.push(site)
      site = fed_from.get(site) else break
    }

    ring = Loop.through(way[(way.find(site) else continue)..]) else continue
    for defect in face.layout.defects {
      if ring.twist_inside([defect]) > 0 { tints.add(defect.tint) }
    }
  }

  tints
}

fn is_held_by_its_builders(face: Face) -> Bool {
  tints = builders_of(face)
  tints.size > 0 and feeders(face).all((site, _) => {
    cell_at(face.cells, site).builder is some(tint) and tints.has(tint)
  })
}

// A fence wanders from speck to speck. Each defect is midway between two of them, or anywhere.
type Wander = List<Way> where 1 <= it.size <= 6
type Column = Int where 4 <= it < 68
type Row = Int where 2 <= it < 34
type Seat = on_thread(Way) | at(Column, Row)
type Pins = List<(Seat, Hand, Taps)> where 1 <= it.size <= 3

fn dirty_layout(habit: Habit, supply: atoms.Supply, fence: Wander, pins: Pins) -> Layout {
  var layout = layout_with(supply: supply, habit: habit)
  var posts: List<Spot> = [Spot { x: 28, y: 17 }]
  for way in fence {
    ((across, down), last) = (close_by[way], posts[posts.size - 1])
    posts.push(Spot { x: (last.x + 2 * across).clamp(8, 62), y: (last.y + 2 * down).clamp(5, 29) })
  }

  for post in posts { layout.drop_speck(post) }
  for (seat, hand, taps) in pins {
    spot = match seat {
      :on_thread(k) => {
        (from, to) = (posts[k % fence.size], posts[k % fence.size + 1])
        Spot { x: (from.x + to.x) / 2, y: (from.y + to.y) / 2 }
      }
      :at(x, y) => Spot { x, y }
    }

    for _ in 0..taps {
      layout.pin(spot, hand) catch _ {}
    }
  }

  layout
}

// This knows nothing of laps or cores. Twists that cancel on one fence build nothing.
test "wherever the dirt lies, growing ground takes the tint of a defect that's building" (
  habit: Habit,
  supply: atoms.Supply,
  fence: Wander,
  pins: Pins,
) {
  set_time_limit(20m)
  var face = grown_face(dirty_layout(habit, supply, fence, pins), 600)
  for _ in 0..60 {
    if is_held_by_its_builders(face) or feeders(face).is_empty() { break }
    grow_for(edit face, 100)
  }

  expect is_held_by_its_builders(face) or builders_of(face).size == 0
}

test "a defect tints its hill from a long fence, beside a speck and outside its own pit" {
  set_time_limit(5m)
  fence = List.filled_by(5, k => Spot { x: 12 + 12 * k, y: 9 + 4 * k })
  for (specks, x, y, supply) in [
    (fence, 30, 15, 200),
    (fence[2..3], 37, 17, 50),
    (pen(), 40, 24, 100),
  ] {
    face =
      grown_face(layout_with(defects: [defect_at(x, y, 1)], specks: specks, supply: supply), 2400)
    expect held_by(face, 0) == 36 * 36
  }
}

test "only a defect's first few layers are plain, however long its fence is" {
  set_time_limit(5m)
  for length in [2, 4, 5] {
    specks = List.filled_by(length, k => Spot { x: 12 + 12 * k, y: 17 })
    var face = Face.new(layout_with(defects: [defect_at(18, 17, 1)], specks: specks), small)
    while layer_at(face, 0, 0) < 6 {
      grow_for(edit face, 20)
      expect face.cells.cells.items().all(cell => cell.atoms.layer() <= 4 or cell.builder == 0)
    }
  }
}

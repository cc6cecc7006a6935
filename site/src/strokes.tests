import math { tau }
import shading { direction, vec2 }
import ./rules/dirt
import ./rules/fencing { Fence }
import ./rules/lattice { Direction, Site }
import ./rules/layout { Layout }
import ./rules/loops { Loop }

const middle = vec2(100, 100)

// The pointer's places as it goes around a circle, with 60 to a turn.
fn circle(center: Vec2, radius: F32, start: Int, count: Size) -> List<Vec2> {
  List.filled_by(count, k => center + direction(F32(start + k) * tau / 60) * radius)
}

// Whether a step could get from the middle to this far off, without crossing a thread.
fn leaks(layout: Layout, distance: F32) -> Bool {
  threads = dirt.narrow_gaps(layout.specks, layout.supply)
  var pending: List<Site> = [places.site_near(middle)], reached = Set<Site>()
  while pending.pop() is some(site) {
    if (places.of_site(site) - middle).length() > distance { return true }
    for way in Direction.all {
      other = site.neighbor(way, places.extent) else continue
      if reached.has(other) or threads.any(gap => gap.is_crossed_by(site, other)) { continue }
      reached.add(other)
      pending.push(other)
    }
  }

  false
}

// Does what the dirt tool does with a drag.
fn drag_through(edit layout: Layout, path: [Vec2]) {
  layout.drop_speck(places.spot_near(path[0]))
  var fence = Fence()
  for k in 1..path.size {
    for spot in spots(path[k - 1], path[k]) { fence.extend(edit layout, spot) }
  }
}

test "a circle that's drawn as two halves is closed, if they meet or go a little too far" {
  set_time_limit(5m)
  var open = List<(Int, Int)>()
  for radius in 15..=64 {
    for degrees in [180, 183] {
      var layout = Layout()
      for way in [1, -1] {
        angles = List.filled_by(degrees / 3 + 1, k => F32(way * 3 * k - 90) * tau / 360)
        drag_through(edit layout, angles.map(angle => middle + direction(angle) * F32(radius)))
      }

      if leaks(layout, F32(radius) + 7) { open.push((radius, degrees)) }
    }
  }

  expect open == []
}

type Bearing = Int where 0 <= it < 60
type Tenths = Int where 150 <= it <= 300
type Aside = Int where -6 <= it <= 6
type Litter = List<(Bearing, Aside)> where it.size <= 12

test "a dragged ring holds in the usual vapor, whatever dirt it runs into" (
  tenths: Tenths,
  start: Bearing,
  litter: Litter,
) {
  set_time_limit(5m)
  radius = F32(tenths) / 10
  var layout = Layout()
  for (bearing, aside) in litter {
    layout.drop_speck(places.spot_near(circle(middle, radius + F32(aside), bearing, 1)[0]))
  }

  drag_through(edit layout, circle(middle, radius, start, 68))
  expect not leaks(layout, radius + 7)
}

test "half a ring doesn't" {
  var layout = Layout()
  drag_through(edit layout, circle(middle, 20, 0, 30))
  expect layout.specks.size == 6 and leaks(layout, 27)
}

type Far = Int where 15 <= it <= 45
type Moves = Int where 1 <= it <= 12
type Overlap = Int where 0 <= it <= 15

// A drag may end at any corner of an outline, or go on some cells past it.
data Corner { far: Far, ends_drag: Bool, overlap: Overlap, is_backward: Bool, is_early: Bool }

// The pointer's places as it goes from one to another in a number of moves.
fn leg(from: Vec2, to: Vec2, moves: Moves) -> List<Vec2> {
  List.filled_by(moves, k => from.mix(to, F32(k + 1) / F32(moves)))
}

// Its corners are at any distance from the middle, so it may have spikes.
test "any outline is closed, however it's split into drags and whatever dirt was there" (
  corners: [Corner; 10],
  start: Bearing,
  moves: Moves,
  litter: List<(Bearing, Aside, Aside)>,
) {
  set_time_limit(5m)
  outline = List.filled_by(12, k => circle(middle, F32(corners[k % 10].far), start + 6 * k, 1)[0])
  var layout = Layout()
  for (along, across, down) in litter[..min(litter.size, 30)] {
    near = outline[along / 6].mix(outline[along / 6 + 1], F32(along % 6) / 6)
    layout.drop_speck(places.spot_near(near + vec2(F32(across), F32(down))))
  }

  var drags = Deque<List<Vec2>>(), path: List<Vec2> = [outline[0]]
  for k, corner in corners {
    path += leg(outline[k], outline[k + 1], moves)
    if not corner.ends_drag and k < 9 { continue }
    onward = (outline[k + 2] - outline[k + 1]).normalize_or_zero()
    path.push(outline[k + 1] + onward * F32(corner.overlap))
    if corner.is_backward { path.reverse() }
    if corner.is_early { drags.push_front(path) } else { drags.push_back(path) }
    path = [outline[k + 1]]
  }

  while drags.pop_front() is some(next) { drag_through(edit layout, next) }

  expect not leaks(layout, 60)
}

// Each end of a drag may be moved by half a cell, to the nearest spot.
test "a gap of over 15 cells that's left between two drags stays open" (
  start: Bearing,
  gap: Tenths,
  lengths: [Far; 2],
  are_backward: [Bool; 2],
  moves: Moves,
) {
  var layout = Layout(), counts = List<Size>()
  for side in 0..2 {
    outward = direction(F32(start + 30 * side) * tau / 60)
    near = middle + outward * (F32(gap + 1) / 20)
    path = [near] + leg(near, near + outward * F32(lengths[side]), moves)
    drag_through(edit layout, if are_backward[side] { path.reversed() } else { path })
    counts.push(layout.specks.size)
  }

  first = layout.specks[..counts[0]]
  expect 2 <= counts[0] <= counts[1] - 2
  expect dirt.narrow_gaps(layout.specks, 100)
    .all(thread => first.has(thread.from) == first.has(thread.to))
}

test "a straight fence has a speck about every 11 cells, however slowly it's dragged" (
  way: Bearing,
  moves: Moves,
) {
  var layout = Layout()
  end = circle(middle, 90, way, 1)[0]
  drag_through(
    edit layout,
    List.filled_by(20 * moves + 1, k => middle.mix(end, F32(k) / F32(20 * moves))),
  )
  posts = layout.specks.map(places.of_spot)
  for k in 1..posts.size - 1 { expect 10 < (posts[k] - posts[k - 1]).length() < 12.5 }
  expect (posts[0] - middle).length() < 0.51 and (posts[posts.size - 1] - end).length() < 6.5
}

test "going over a fence again, within two cells of it, adds no speck" {
  var layout = Layout()
  drag_through(edit layout, [vec2(100, 100), vec2(150, 100)])
  before = copy layout
  drag_through(edit layout, [vec2(150, 101.7), vec2(100, 101.7)])
  expect layout == before
}

test "a fence goes over a spot that's within 0.7 cells of each place on the pointer's way" (
  across: i8,
  down: i8,
  part: u8,
) {
  (from, to) = (vec2(190, 117), vec2(190, 117) + vec2(F32(across), F32(down)) * 0.9)
  at = from.mix(to, F32(part) / 255)
  expect spots(from, to).any(spot => (places.of_spot(spot) - at).length() < 0.71)
}

test "a fence is refused once the face is full, and keeps the specks that fitted" {
  var layout = Layout()
  for row in 0..4 {
    y = 20 + 20 * F32(row)
    drag_through(edit layout, [vec2(1, y), vec2(382, y)])
  }

  expect drag_through(edit layout, [vec2(1, 200), vec2(382, 200)]) fails _
  expect layout.specks.size == 150
}

fn dabs_along(path: [Vec2]) -> List<Vec2> {
  var all: List<Vec2> = [path[0]]
  for at in path { all += dabs(all[all.size - 1], at) }

  all
}

// A defect's bead is a cell and a quarter in radius.
type Snug = Int where 13 <= it <= 60
type Nudge = Int where 0 <= it < 4

test "a loop that's drawn around a defect's bead has that defect inside" (
  tenths: Snug,
  start: Bearing,
  across: Nudge,
  down: Nudge,
  is_clockwise: Bool,
) {
  var layout = Layout()
  layout.pin(Spot { x: 200 + across, y: 100 + down }, :right)
  path = circle(places.of_spot(layout.defects[0].spot), F32(tenths) / 10, start, 61)
  corners = dabs_along(if is_clockwise { path } else { path.reversed() }).map(places.site_near)
  expect Loop.counterclockwise_through(corners)?.twist_inside(layout.defects) == 1
}

test "a drag is never a cell behind the pointer" (moves: List<(i8, i8)>) {
  var pointer = middle, last = middle
  for (across, down) in moves {
    pointer += vec2(F32(across), F32(down)) / 16
    last = dabs(last, pointer).last() else last
    expect (pointer - last).length() < 1.001
  }
}

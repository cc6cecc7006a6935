import ./fixtures { defect_at }

type Near = Int where 0 <= it < 12

// This goes counterclockwise, since y runs down.
fn box(left: Int, top: Int, right: Int, bottom: Int) -> List<Site> {
  [(left, top), (left, bottom), (right, bottom), (right, top)].map(((x, y)) => Site.of_cell(x, y))
}

fn loop_through(corners: [Site]) -> Loop { Loop.through(corners) else panic("no corners") }

test "only the defects inside a loop count, even if another's seam runs through it" {
  around = loop_through(box(10, 10, 20, 20))
  expect around.twist_inside([defect_at(30, 15, 1)]) == 1
  expect around.twist_inside([defect_at(30, 15, 1), defect_at(26, 12, -3)]) == -2
  for (x, y) in [(4, 15), (60, 15), (30, 4), (30, 24)] {
    expect around.twist_inside([defect_at(x, y, 1)]) == 0
  }
}

test "a clockwise loop counts against the twist, and a double loop counts twice" {
  (corners, inside) = (box(10, 10, 20, 20), [defect_at(30, 15, 1)])
  expect loop_through(corners.reversed()).twist_inside(inside) == -1
  expect loop_through(corners + corners).twist_inside(inside) == 2
}

test "a loop that's drawn either way can be walked counterclockwise" {
  (corners, inside) = (box(10, 10, 20, 20), [defect_at(30, 15, 1)])
  expect Loop.counterclockwise_through(corners)?.twist_inside(inside) == 1
  expect Loop.counterclockwise_through(corners.reversed())?.twist_inside(inside) == 1
}

test "so can one that's just a cell across" {
  (corners, inside) = (box(10, 10, 11, 11), [defect_at(21, 10, 1)])
  expect Loop.counterclockwise_through(corners)?.twist_inside(inside) == 1
  expect Loop.counterclockwise_through(corners.reversed())?.twist_inside(inside) == 1
}

test "a walk over a terrace and a seam counts each step that it takes" {
  around = loop_through(box(10, 10, 20, 20))
  layers = around.sites.map(site => Size(if site.x > 30 { 7 } else { 5 }))
  expect around.count_steps(layers, [defect_at(30, 15, -1)]) == Tally { up: 2, down: 3 }
}

test "a loop visits every corner" (corners: List<Site>) {
  around = Loop.through(corners) else return
  expect corners.all(corner => around.sites.has(corner))
}

// The textbook's way to count turns is to add up the angles that the strides span.
fn turns_by_angles(sites: [Site], spot: Spot) -> Int {
  var angle = 0.0
  for i in 1..sites.size {
    (x0, y0) = (F64(sites[i - 1].x - spot.x), F64(spot.y - sites[i - 1].y) + 0.5)
    (x1, y1) = (F64(sites[i].x - spot.x), F64(spot.y - sites[i].y) + 0.5)
    angle += (x0 * y1 - y0 * x1).atan2(x0 * x1 + y0 * y1)
  }

  (angle / 6.283185307).round().to_int_clamped()
}

test "inside means what it does in geometry, for any loop" (corners: List<(Near, Near)>) {
  around = Loop.through(corners.map(((column, row)) => Site.of_cell(column, row))) else return
  for x in 8..14 {
    for y in 4..7 {
      spot = Spot { x, y }
      expect turns_around(around.sites, spot) == turns_by_angles(around.sites, spot)
    }
  }
}

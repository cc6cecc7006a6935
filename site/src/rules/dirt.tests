import ../places
import ./loops { Loop }

fn level_gap(cells: Int) -> Gap {
  Gap { from: Spot { x: 20, y: 10 }, to: Spot { x: 20 + 2 * cells, y: 10 } }
}

test "twice the supply gets through half the gap" {
  for (supply, narrowest) in [(50, 28), (100, 14), (200, 7)] {
    expect level_gap(narrowest).is_wide_enough(supply)
    expect not level_gap(narrowest - 1).is_wide_enough(supply)
  }
}

test "an upright gap is measured in cells, and not in rows" {
  top = Spot { x: 20, y: 10 }
  expect not Gap { from: top, to: Spot { x: 20, y: 26 } }.is_wide_enough(100)
  expect Gap { from: top, to: Spot { x: 20, y: 27 } }.is_wide_enough(100)
}

type Offset = Int where -60 <= it <= 60

test "a gap is shut when it looks narrower than the panel says" (
  across: Offset,
  down: Offset,
  supply: Supply,
) {
  gap = Gap { from: Spot { x: 400, y: 130 }, to: Spot { x: 400 + across, y: 130 + down } }
  spare = (places.of_spot(gap.to) - places.of_spot(gap.from)).length() - narrowest_gap(supply)
  if spare.abs() > 0.001 { expect gap.is_wide_enough(supply) == (spare > 0) }
}

test "a stride crosses a gap between its specks, but not beside or beyond them" {
  gap = level_gap(5)
  expect gap.is_crossed_by(Site { x: 24, y: 10 }, Site { x: 25, y: 11 })
  expect not gap.is_crossed_by(Site { x: 24, y: 10 }, Site { x: 26, y: 10 })
  expect not gap.is_crossed_by(Site { x: 30, y: 10 }, Site { x: 31, y: 11 })
  expect not gap.is_crossed_by(Site { x: 20, y: 10 }, Site { x: 19, y: 11 })
}

type Near = Int where 0 <= it < 12

// A walk that went into a ring has to come out, so a leak would show as an odd number of crossings.
fn expect_no_leaks(specks: [Spot], corners: [Site]) {
  walk = Loop.through(corners) else return
  var crossings = 0
  for k, speck in specks {
    gap = Gap { from: speck, to: specks[(k + 1) % specks.size] }
    for i in 1..walk.sites.size {
      if gap.is_crossed_by(walk.sites[i - 1], walk.sites[i]) { crossings += 1 }
    }
  }

  expect crossings % 2 == 0
}

// In a small corner, cells often lie right on a gap's line.
test "a ring of gaps has no leaks" (ring: List<(Near, Near)>, corners: List<(Near, Near)>) {
  expect_no_leaks(
    ring.map(((x, y)) => Spot { x: 2 * x + y / 6, y }),
    corners.map(((x, y)) => Site.of_cell(x, y)),
  )
}

test "nor has one of any size, anywhere on the lattice" (ring: List<Spot>, corners: List<Site>) {
  expect_no_leaks(ring, corners)
}

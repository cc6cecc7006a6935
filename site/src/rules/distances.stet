// How far apart things are on the lattice. Distances are squared to keep them whole, and each name
// gives its unit. x is in half cells, and rows are √3 half cells apart.
import ./lattice { Site, Spot }

pub fn squared_half_cells(a: Spot, b: Spot) -> Int {
  (across, down) = (a.x - b.x, a.y - b.y)
  across * across + 3 * down * down
}

pub fn are_closer_than(half_cells: Int, a: Spot, b: Spot) -> Bool {
  squared_half_cells(a, b) < half_cells * half_cells
}

// A spot is half a row from the nearest site, so this takes a finer unit.
pub fn squared_quarter_cells(site: Site, spot: Spot) -> Size {
  claim result == true_squared_quarter_cells(site, spot)

  (across, down) = (site.x - spot.x, 2 * site.y - 2 * spot.y - 1)
  4 * across * across + 3 * down * down
}

// ## For claims

// These are kept apart from the code above, so that one slip can't change both.
pub spec fn true_squared_half_cells(a: Spot, b: Spot) -> Int {
  (a.x - b.x) * (a.x - b.x) + 3 * (a.y - b.y) * (a.y - b.y)
}

pub spec fn true_squared_quarter_cells(site: Site, spot: Spot) -> Int {
  opaque

  (across, down) = (2 * (site.x - spot.x), 2 * (site.y - spot.y) - 1)
  across * across + 3 * down * down
}

// Where the lattice's whole numbers fall on the plane. Positions are in cells, with y running down.
import shading { Vec2, vec2 }
import ./rules/lattice { Direction, Extent, Site, Spot }

pub const row_height: F32 = 0.8660254

// The size of the face that the page shows.
pub const extent = Extent { columns: 384, rows: 272 }

// The outermost cells make a ragged edge, so only what's inside this rectangle is ever shown.
pub const top_left = vec2(1, 1)
pub const size = vec2(F32(extent.columns - 3), F32(extent.rows - 4) * row_height)

pub fn of_site(site: Site) -> Vec2 { vec2(F32(site.x) / 2, F32(site.y) * row_height) }

pub fn of_spot(spot: Spot) -> Vec2 { vec2(F32(spot.x) / 2, (F32(spot.y) + 0.5) * row_height) }

pub fn of_direction(direction: Direction) -> Vec2 {
  vec2(F32(direction.dx) / 2, F32(direction.dy) * row_height)
}

// A site that's next to this position, or on the edge of the face if it's beyond that.
pub fn site_near(at: Vec2) -> Site {
  row = (at.y / row_height).round().to_int_clamped(0, extent.rows - 1)
  column = (at.x - F32(row % 2) / 2).round().to_int_clamped(0, extent.columns - 1)
  Site.of_cell(column, row)
}

pub fn spot_near(at: Vec2) -> Spot {
  Spot {
    x: (at.x * 2).round().to_int_clamped(2, 2 * extent.columns - 3),
    y: (at.y / row_height).floor().to_int_clamped(0, extent.rows - 2),
  }
}

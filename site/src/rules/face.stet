// The whole face of the crystal, which is kept and grown on the GPU.
import graphics { Grid }
import ./atoms { Atoms, Vapor }
import ./cell { Cell, Pace }
import ./dirt
import ./ground { Ground, Plan }
import ./lattice { Direction, Extent, Site }
import ./layout { Layout }

// Each tick works out the new cells from the old, so `cells` and `spare` take turns.
pub type Face {
  pub readonly extent: Extent,
  pub readonly layout: Layout,
  pub readonly ground: Grid<Ground>,
  pub readonly cells: Grid<Cell>,
  spare: Grid<Cell>,
}

// A flat face, under the vapor that the layout supplies.
pub fn Face.new(extent: Extent, layout: Layout) -> Face {
  bare = Cell { atoms: Atoms.new(layout.supply * atoms.per_percent) }
  cells = Grid.filled(extent.columns, extent.rows, bare)
  Face { extent, layout, ground: lay_ground(extent, layout), cells, spare: cells }
}

// Changes the layout, and leaves every atom where it is. A new defect's seam lifts one side of a
// line above the other, which makes a fresh step from there to the edge of the face.
pub fn Face.rearrange(edit self, layout: Layout) {
  @ground = lay_ground(@extent, layout)
  @layout = layout
}

fn lay_ground(extent: Extent, layout: Layout) -> Grid<Ground> {
  gaps = dirt.narrow_gaps(layout.specks, layout.supply)
  plan = Plan { defects: layout.defects, specks: layout.specks, gaps, habit: layout.habit, extent }
  var ground = Grid.filled(extent.columns, extent.rows, Ground {})
  ground.update((column, row, edit here) => { here = plan.ground_at(Site.of_cell(column, row)) })
  ground
}

// Grows for one tick. `offered` is the vapor that the source is bringing to each cell.
pub fn Face.grow(edit self, offered: Grid<Vapor>, pace: Pace) {
  @spare.update((column, row, edit cell) => {
    cell = grown(@cells, @ground.at(column, row), Site.of_cell(column, row), pace)
    cell.breathe(offered.at(column, row), pace)
  })

  swap(edit @cells, edit @spare)
}

fn grown(cells: Grid<Cell>, ground: Ground, site: Site, pace: Pace) -> Cell {
  var cell = cells.at(site.column(), site.y)
  var uphill = cell, steepest = 0
  for direction in Direction.all {
    link = ground.links[Int(direction)]
    other = cell_toward(cells, site, direction)
    rise = cell.rise_to(other, link)
    if link.is_open and rise > steepest { (uphill, steepest) = (other, rise) }
  }

  if steepest > 0 { cell.climb(uphill, steepest, ground, pace) }
  cell
}

// Past the edge of the face, this is the nearest cell inside.
pub fn cell_toward<T: Plain>(grid: Grid<T>, site: Site, direction: Direction) -> T {
  grid.at((site.x + direction.dx) >> 1, site.y + direction.dy)
}

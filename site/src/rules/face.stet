// The whole face of the crystal, which is kept and grown on the GPU.
import gpu
import graphics { Grid }
import ./atoms { Atoms, Vapor }
import ./builders
import ./cell { Cell, Pace }
import ./defects { Defect, max_defects, total_shear }
import ./ground { Ground, Link, true_link }
import ./laps { Descent }
import ./lattice { Direction, Extent, Site }
import ./layout { Layout }
import ./loops { Loop }

// Each tick works out the new cells from the old, so `cells` and `spare` take turns.
pub type Face {
  pub readonly extent: Extent,
  pub readonly layout: Layout,
  pub readonly ground: Ground,
  pub readonly cells: Grid<Cell>,
  spare: Grid<Cell>,
}
  claim @cells.width == @spare.width == @extent.columns
  claim @cells.height == @spare.height == @extent.rows

// A flat face, under the vapor that the layout supplies.
pub fn Face.new(layout: Layout, extent: Extent) -> Face {
  claim result.layout == layout and result.extent == extent and result.is_laid()
  claim every site: Site {
    cell = cell_at(result.cells, site)
    cell.atoms.in_crystal == 0
      and cell.atoms.in_vapor == layout.supply * atoms.per_percent
      and cell == Cell { atoms: cell.atoms }
  }

  bare = Cell { atoms: Atoms.new(layout.supply * atoms.per_percent) }
  cells = Grid.filled(extent.columns, extent.rows, bare)
  Face { extent, layout, ground: Ground.new(layout, extent), cells, spare: cells }
}

// Changes the layout, and leaves every atom where it is. A new defect's seam lifts one side of a
// line above the other, which makes a fresh step from there to the edge of the face. Its tint is
// wiped from the cells, so that it inherits nothing from the last defect that had it.
pub fn Face.rearrange(edit self, layout: Layout) {
  claim @layout == layout and @is_laid() and @extent == old @extent
  claim every site: Site {
    builders.is_wiped(cell_at(old @cells, site), cell_at(@cells, site), old @layout, layout)
  }

  var is_given = [false; max_defects]
  for tint in 0..max_defects { is_given[tint] = layout.has_given_since(@layout, tint) }

  @cells.update((_, _, edit cell) => {
    if cell.builder is some(tint) and is_given[tint] { cell.builder = none }
    cell.laps.forget(is_given)
  })

  @ground = Ground.new(layout, @extent)
  @layout = layout
}

// Grows for one tick. `offered` is the vapor that the source is bringing to each cell.
pub fn Face.grow(edit self, offered: Grid<Vapor>, pace: Pace) {
  proved require @is_laid()
  claim identical(self, Face { ..old self, cells: @cells, spare: @spare })
  claim every site: Site {
    if site.is_on(@extent) {
      (old self).keeps_the_rules(site, cell_at(@cells, site), cell_at(offered, site), pace)
    }
  } by {
    grown_cells_keep_the_rules(old self, site, cell_at(offered, site), pace)
  }

  @spare.update((column, row, edit cell) => {
    site = Site.of_cell(column, row)
    cell = grown(@cells, @ground, @layout.defects, @extent, site, offered.at(column, row), pace)
  })

  swap(edit @cells, edit @spare)
}

fn grown(
  cells: Grid<Cell>,
  ground: Ground,
  defects: [Defect],
  extent: Extent,
  site: Site,
  offered: Vapor,
  pace: Pace,
) -> Cell {
  var cell = cell_at(cells, site)
  uphill = highest_feeder(cells, ground, site)
  if uphill.rise > 0 {
    (hold, link) = (ground.hold(site), ground.link(site, uphill.direction))
    from = site.neighbor(uphill.direction, extent) else site
    way = Descent { uphill: from, site, core: hold.core?.tint, crosses_seam: link.crosses_seam }
    laps = uphill.cell.laps.after(way, defects)
    tint = laps.tint(way, defects, uphill.cell.builder)
    cell.climb(uphill.rise, laps, tint, hold.leeway, pace)
  }

  cell.breathe(offered, pace)
  cell
}

// `rise` is 0 if no step is coming.
data Feeder { cell: Cell, direction: Direction, rise: Int }

fn highest_feeder(cells: Grid<Cell>, ground: Ground, site: Site) -> Feeder {
  spec here = cell_at(cells, site)
  claim every direction: Direction {
    link = ground.link(site, direction)
    if link.is_open {
      here.rise_to(cell_toward(cells, site, direction), link) <= result.rise
    }
  }

  claim if result.rise != 0 {
    link = ground.link(site, result.direction)
    link.is_open
      and result.cell == cell_toward(cells, site, result.direction)
      and 0 < result.rise == here.rise_to(result.cell, link)
  }

  cell = cell_at(cells, site)
  var highest = Feeder { cell, direction: :east, rise: 0 }
  for direction in Direction.all {
    link = ground.link(site, direction)
    other = cell_toward(cells, site, direction)
    rise = cell.rise_to(other, link)
    if link.is_open and rise > highest.rise { highest = Feeder { cell: other, direction, rise } }
  }

  highest
}

// ## Reading the steps

// The steps that a stride goes up, or down if it's negative. The loop's marks show these.
pub fn Face.steps_between(self, from: Site, to: Site) -> Int {
  claim result == loops.true_climb(from, to, @layer_at(from), @layer_at(to), @layout.defects)

  @layer_at(to) - @layer_at(from) + total_shear(@layout.defects, from, to)
}

// The top layer at each of a walk's sites. Counting from these meets the very steps that are
// marked.
pub fn Face.layers_along(self, walk: Loop) -> gpu.Buffer<Size> {
  claim result.items() == walk.sites.map(site => @layer_at(site))
  claim every i in 1..walk.sites.size {
    walk.climb_to(i, result.items(), @layout.defects)
      == @steps_between(walk.sites[i - 1], walk.sites[i])
  }

  gpu.Buffer.filled_by(walk.sites.size, k => @layer_at(walk.sites[k]))
}

fn Face.layer_at(self, site: Site) -> Size { cell_at(@cells, site).atoms.layer() }

// The same steps, without looking through the defects.
pub fn Face.steps_toward(self, site: Site, direction: Direction) -> Int {
  claim if @is_laid() and site.is_on(@extent) and site.neighbor(direction, @extent) is some(other) {
    result == @steps_between(site, other)
  }

  (here, there) = (cell_at(@cells, site), cell_toward(@cells, site, direction))
  there.atoms.layer() - here.atoms.layer() + @ground.link(site, direction).shear
}

pub fn cell_at<T: Plain>(grid: Grid<T>, site: Site) -> T { grid.at(site.column(), site.y) }

// Past the edge of the face, this is the nearest cell inside.
pub fn cell_toward<T: Plain>(grid: Grid<T>, site: Site, direction: Direction) -> T {
  grid.at((site.x + direction.dx) >> 1, site.y + direction.dy)
}

// ## What's proved

// This can't be a claim on the type, since it reads the GPU's memory. So `new` and `rearrange` each
// claim to make it true, and whoever calls `grow` has to prove that it still is.
pub spec fn Face.is_laid(self) -> Bool { @ground.is_laid_for(@layout, @extent) }

// All that has to hold of a cell after a tick.
spec fn Face.keeps_the_rules(self, site: Site, after: Cell, offered: Vapor, pace: Pace) -> Bool {
  opaque

  before = cell_at(@cells, site).atoms
  @may_become(site, after)
    and is_paid_for(before, after.atoms, offered, pace)
    and depletes_vapor(before, after.atoms, offered)
    and builders.may_mark(self, site, after)
    and builders.has_a_source(self, site, after)
}

proof fn grown_cells_keep_the_rules(face: Face, site: Site, offered: Vapor, pace: Pace) {
  require face.is_laid() and site.is_on(face.extent)

  spec after = grown(face.cells, face.ground, face.layout.defects, face.extent, site, offered, pace)
  claim face.keeps_the_rules(site, after, offered, pace)

  // Taken one at a time, these are each quick to prove.
  prove is_paid_for(cell_at(face.cells, site).atoms, after.atoms, offered, pace)
  prove depletes_vapor(cell_at(face.cells, site).atoms, after.atoms, offered)
  prove face.may_become(site, after)
  prove builders.may_mark(face, site, after)
  prove builders.has_a_source(face, site, after)
}

// A cell gains atoms exactly when it has vapor and a step is coming to it by an open way. It never
// loses any, and never rises above the neighbor that the step came from.
spec fn Face.may_become(self, site: Site, after: Cell) -> Bool {
  before = cell_at(@cells, site).atoms
  gain = after.atoms.in_crystal - before.in_crystal
  if gain == 0 {
    before.in_vapor == 0 or every direction: Direction { @open_rise(site, direction) <= 0 }
  } else {
    gain <= before.in_vapor and any direction: Direction { 0 < gain <= @open_rise(site, direction) }
  }
}

// What a cell gains comes out of its vapor. The source then makes up a 64th of the difference
// between what's left and what it offers, for each unit of pace, until it reaches its limit.
spec fn is_paid_for(before: Atoms, after: Atoms, offered: Vapor, pace: Pace) -> Bool {
  left = before.in_vapor - (after.in_crystal - before.in_crystal)
  sent = min((offered - left) * pace / 64, atoms.max_supplied - before.supplied)
  after.in_vapor == left + sent and after.supplied == before.supplied + sent
}

// The harm would be a source that quietly put back what was taken, since the counts would still
// agree. So unless it's offering more than is there, the vapor is poorer by nearly all of the gain.
spec fn depletes_vapor(before: Atoms, after: Atoms, offered: Vapor) -> Bool {
  (gain, loss) = (after.in_crystal - before.in_crystal, before.in_vapor - after.in_vapor)
  if offered <= before.in_vapor { 16 * loss >= 15 * gain } else { after.in_vapor <= offered }
}

// How far a neighbor stands above a site, or 0 if no step can come from there.
pub spec fn Face.open_rise(self, site: Site, direction: Direction) -> Int {
  link = true_link(site, direction, @layout, @extent)
  if not link.is_open { return 0 }
  cell_at(@cells, site).rise_to(cell_toward(@cells, site, direction), link)
}

// The claims above share two helpers with the code that they judge, so this says what those mean.
pub proof fn rises_are_to_neighbors(face: Face, site: Site, direction: Direction, link: Link) {
  spec here = cell_at(face.cells, site)
  claim if site.neighbor(direction, face.extent) is some(other) {
    here.rise_to(cell_toward(face.cells, site, direction), link)
      == cell_at(face.cells, other).atoms.in_crystal
        + link.shear * atoms.per_layer
        - here.atoms.in_crystal
  }
}

// The picture draws a step wherever a cell's progress and its rise to a neighbor pass a whole
// layer.
pub proof fn drawn_steps_are_counted(face: Face, site: Site, direction: Direction) {
  spec here = cell_at(face.cells, site)
  spec rise =
    here.rise_to(cell_toward(face.cells, site, direction), face.ground.link(site, direction))
  claim (here.atoms.progress() + rise).floor_div(atoms.per_layer)
    == face.steps_toward(site, direction)
}

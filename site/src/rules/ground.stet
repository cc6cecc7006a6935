// What the layout means for each cell. It's worked out whenever the layout changes, so that growing
// never has to look through the specks, or through the defects unless it's at a seam.
import graphics { Grid }
import ./defects { Defect, Shear, total_shear }
import ./dirt { Gap }
import ./distances { squared_quarter_cells, true_squared_quarter_cells }
import ./lattice { Direction, Extent, Site, Spot }
import ./layout { Layout, feeds }

// The way to a neighbor. Steps only come along it if it's open. It may cross seams whose shears
// cancel.
pub data Link { is_open: Bool = false, crosses_seam: Bool = false, shear: Shear = 0 }

// How far a cell is from anything that holds on to a step, in 64ths of a cell.
pub const max_leeway = 1024
pub type Leeway = Int where 0 <= it <= max_leeway

// A defect's core is six cells in radius.
const core_quarter_cells = 6 * 4

// A speck holds on to steps six times as far off as a defect does. That's half of the narrowest
// gap, so the steps between two specks are slowed more and more until the gap shuts.
const speck_hold_ratio = 6

// `core` is the nearest defect, if the cell is close to one.
pub data Hold { leeway: Leeway = max_leeway, core: Defect? = none }

// A row of `links` has six for each cell, in the order of the directions.
pub type Ground { links: Grid<Link>, holds: Grid<Hold> }

pub fn Ground.new(layout: Layout, extent: Extent) -> Ground {
  claim result.is_laid_for(layout, extent)

  // A square root counts as using floats, so the leeways are kept out of the loops that are proved.
  var leeways = Grid.filled(extent.columns, extent.rows, Leeway(0))
  leeways.update((column, row, edit leeway) => {
    leeway = leeway_at(Site.of_cell(column, row), layout.defects, layout.specks)
  })

  Ground { links: lay_links(layout, extent), holds: lay_holds(layout, extent, leeways) }
}

pub fn Ground.link(self, site: Site, direction: Direction) -> Link {
  @links.at(6 * site.column() + Int(direction), site.y)
}

pub fn Ground.hold(self, site: Site) -> Hold { @holds.at(site.column(), site.y) }

// ## Links

// What a link has to be: it's open unless it leaves the face, goes against the crystal's habit or
// passes between two specks that are too close.
pub spec fn true_link(site: Site, direction: Direction, layout: Layout, extent: Extent) -> Link {
  other = site.neighbor(direction, extent) else return Link {}
  Link {
    is_open: feeds(layout.habit, direction)
      and not dirt.is_barred(layout.specks, layout.supply, site, other),
    crosses_seam: layout.defects.any(defect => defect.shear(site, other) != 0),
    shear: total_shear(layout.defects, site, other),
  }
}

pub spec fn Ground.is_laid_for(self, layout: Layout, extent: Extent) -> Bool {
  has_links = every site: Site, direction: Direction {
    if site.is_on(extent) {
      @link(site, direction) == true_link(site, direction, layout, extent)
    }
  }

  has_links and every site: Site {
    if site.is_on(extent) { is_true_core(@hold(site).core, site, layout.defects) }
  }
}

fn lay_links(layout: Layout, extent: Extent) -> Grid<Link> {
  claim every site: Site, direction: Direction {
    if site.is_on(extent) {
      result.at(6 * site.column() + Int(direction), site.y)
        == true_link(site, direction, layout, extent)
    }
  }

  gaps = dirt.narrow_gaps(layout.specks, layout.supply)
  prove every from: Site, to: Site {
    if from.is_next_to(to) and dirt.is_barred(layout.specks, layout.supply, from, to) {
      dirt.is_near_a_speck(layout.specks, from)
    }
  } by {
    dirt.only_barred_near_specks(layout.specks, layout.supply, from, to)
  }

  var links = Grid.filled(6 * extent.columns, extent.rows, Link {})
  links.update((slot, row, edit link) => {
    (site, direction) = (Site.of_cell(slot / 6, row), Direction.all[slot % 6])
    other = site.neighbor(direction, extent) else return
    is_barred =
      dirt.is_near_a_speck(layout.specks, site) and gaps.any(gap => gap.is_crossed_by(site, other))
    link.is_open = feeds(layout.habit, direction) and not is_barred
    link.crosses_seam = layout.defects.any(defect => defect.shear(site, other) != 0)
    link.shear = total_shear(layout.defects, site, other)
  })

  links
}

// ## Holds

// A cell is in the core of the nearest defect, if that's within six cells.
spec fn is_true_core(core: Defect?, site: Site, defects: [Defect]) -> Bool {
  opaque
  nearest = core else return every defect in defects { not is_in_core(site, defect) }
  defects.has(nearest) and is_in_core(site, nearest) and every defect in defects {
    true_squared_quarter_cells(site, nearest.spot) <= true_squared_quarter_cells(site, defect.spot)
  }
}

pub spec fn is_in_core(site: Site, defect: Defect) -> Bool {
  true_squared_quarter_cells(site, defect.spot) < 24 * 24
}

fn lay_holds(layout: Layout, extent: Extent, leeways: Grid<Leeway>) -> Grid<Hold> {
  claim every site: Site {
    if site.is_on(extent) {
      is_true_core(result.at(site.column(), site.y).core, site, layout.defects)
    }
  }

  var holds = Grid.filled(extent.columns, extent.rows, Hold {})
  holds.update((column, row, edit hold) => {
    hold.leeway = leeways.at(column, row)
    hold.core = core_at(Site.of_cell(column, row), layout.defects)
  })

  holds
}

fn core_at(site: Site, defects: [Defect]) -> Defect? {
  claim is_true_core(result, site, defects)
  claim never panics

  var core: Defect? = none, nearest = core_quarter_cells * core_quarter_cells
  for defect in defects {
    invariant nearest
      == if core is some(found) { true_squared_quarter_cells(site, found.spot) } else { 24 * 24 }

    away = squared_quarter_cells(site, defect.spot)
    if away < nearest { (core, nearest) = (defect, away) }
  }

  core
}

fn leeway_at(site: Site, defects: [Defect], specks: [Spot]) -> Leeway {
  var leeway: Leeway = max_leeway
  for defect in defects { leeway = min(leeway, distance_in_64ths(site, defect.spot)) }
  for speck in specks {
    leeway = min(leeway, distance_in_64ths(site, speck) / speck_hold_ratio)
  }

  leeway
}

// Anything that's too far off to matter gets the same large answer.
fn distance_in_64ths(site: Site, spot: Spot) -> Size {
  (farthest, squared) = (max_leeway * speck_hold_ratio, squared_quarter_cells(site, spot))
  if squared >= farthest * farthest / 256 { farthest } else { (squared * 256).isqrt() }
}

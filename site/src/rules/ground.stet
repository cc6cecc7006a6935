// What the layout means for each cell. It's worked out whenever the layout changes, so that growing
// never has to look through the defects or the specks.
import graphics { Grid }
import ./defects { Defect, Shear, total_shear }
import ./dirt { Gap }
import ./lattice { Direction, Extent, Site, Spot }
import ./layout { Layout, feeds }

// The way to a neighbor. Steps only come along it if it's open.
pub data Link { is_open: Bool = false, shear: Shear = 0 }

// How far a cell is from anything that holds on to a step, in 64ths of a cell.
pub const max_leeway = 1024
pub type Leeway = Int where 0 <= it <= max_leeway

// A defect's core reaches this far, in the same units.
const core_radius = 6 * 64

// A speck drags on steps six times as far off as a defect does. That's half of the narrowest gap,
// so the steps between two specks are slowed more and more until the gap shuts.
const speck_reach = 6

// `core` is the nearest defect, if the cell is close to one.
pub data Hold { leeway: Leeway = max_leeway, core: Defect? = none }

// A row of `links` has six for each cell, in the order of the directions.
pub type Ground { links: Grid<Link>, holds: Grid<Hold> }

pub fn Ground.new(layout: Layout, extent: Extent) -> Ground {
  claim result.is_laid_for(layout, extent)

  var holds = Grid.filled(extent.columns, extent.rows, Hold {})
  holds.update((column, row, edit hold) => {
    hold = hold_at(Site.of_cell(column, row), layout.defects, layout.specks)
  })

  Ground { links: lay_links(layout, extent), holds }
}

pub fn Ground.link(self, site: Site, direction: Direction) -> Link {
  @links.at(6 * site.column() + Int(direction), site.y)
}

pub fn Ground.hold(self, site: Site) -> Hold { @holds.at(site.column(), site.y) }

// ## Links

// What a link has to be: it's open unless it leaves the face, goes against the crystal's habit or
// passes between two specks that are too close.
pub spec fn true_link(site: Site, direction: Direction, layout: Layout, extent: Extent) -> Link {
  other = site.neighbor(direction, extent) else return Link {}
  Link {
    is_open: feeds(layout.habit, direction)
      and not dirt.is_barred(layout.specks, layout.supply, site, other),
    shear: total_shear(layout.defects, site, other),
  }
}

pub spec fn Ground.is_laid_for(self, layout: Layout, extent: Extent) -> Bool {
  every site: Site, direction: Direction {
    if site.is_on(extent) {
      @link(site, direction) == true_link(site, direction, layout, extent)
    }
  }
}

fn lay_links(layout: Layout, extent: Extent) -> Grid<Link> {
  claim every site: Site, direction: Direction {
    if site.is_on(extent) {
      result.at(6 * site.column() + Int(direction), site.y)
        == true_link(site, direction, layout, extent)
    }
  }

  gaps = dirt.narrow_gaps(layout.specks, layout.supply)
  prove every from: Site, to: Site {
    if from.is_next_to(to) and dirt.is_barred(layout.specks, layout.supply, from, to) {
      dirt.is_near_a_speck(layout.specks, from)
    }
  } by {
    dirt.only_barred_near_specks(layout.specks, layout.supply, from, to)
  }

  var links = Grid.filled(6 * extent.columns, extent.rows, Link {})
  links.update((slot, row, edit link) => {
    (site, direction) = (Site.of_cell(slot / 6, row), Direction.all[slot % 6])
    other = site.neighbor(direction, extent) else return
    is_barred =
      dirt.is_near_a_speck(layout.specks, site) and gaps.any(gap => gap.is_crossed_by(site, other))
    link.is_open = feeds(layout.habit, direction) and not is_barred
    link.shear = total_shear(layout.defects, site, other)
  })

  links
}

// ## Holds

fn hold_at(site: Site, defects: [Defect], specks: [Spot]) -> Hold {
  var hold = Hold {}
  for defect in defects {
    away = distance(site, defect.spot)
    if away < hold.leeway {
      hold = Hold { leeway: away, core: if away < core_radius { defect } else { none } }
    }
  }

  for speck in specks {
    hold.leeway = min(hold.leeway, distance(site, speck) / speck_reach)
  }

  hold
}

// This is in 64ths of a cell. Anything that's too far off to matter gets the same large answer.
fn distance(site: Site, spot: Spot) -> Size {
  (across, down) = ((site.x - spot.x).abs(), (2 * site.y - 2 * spot.y - 1).abs())
  if across > 200 or down > 200 { return max_leeway * speck_reach }
  ((4 * across * across + 3 * down * down) * 256).isqrt()
}

// What the layout means for one cell. It's worked out whenever the layout changes, so that growing
// never has to look through the defects or the specks.
import ./defects { Defect, Shear, Tint, max_defects, total_shear }
import ./dirt { Gap }
import ./lattice { Direction, Extent, Site, Spot }
import ./layout { Habit }

// The way to a neighbor. Steps only come along it if it's open.
pub data Link { is_open: Bool = false, shear: Shear = 0 }

// How far the cell is from anything that holds the end of a step, in 64ths of a cell.
pub const max_leeway = 1024
pub type Leeway = Int where 0 <= it <= max_leeway

// A defect's core reaches this far, in the same units.
const core_radius = 6 * 64

// A speck drags on steps five times as far off as a defect does. That's half of the narrowest gap,
// so the steps between two specks are slowed more and more until the gap shuts.
const speck_reach = 5

// There's a link for each direction. `core` is the tint of a defect that the cell is close to.
pub data Ground { links: [Link; 6] = [Link {}; 6], leeway: Leeway = max_leeway, core: Tint? = none }

// The layout in the form that the GPU reads. `gaps` has just those that are too narrow.
pub data Plan { defects: [Defect], specks: [Spot], gaps: [Gap], habit: Habit, extent: Extent }
  where defects.size <= max_defects

pub fn Plan.ground_at(self, site: Site) -> Ground {
  claim every direction: Direction { result.links[Int(direction)] == @link(site, direction) }

  var ground = Ground {}, nearest = core_radius
  for direction in Direction.all { ground.links[Int(direction)] = @link(site, direction) }
  for defect in @defects {
    away = distance(site, defect.spot)
    ground.leeway = min(ground.leeway, away)
    if away < nearest { (nearest, ground.core) = (away, defect.tint) }
  }

  for speck in @specks {
    ground.leeway = min(ground.leeway, distance(site, speck) / speck_reach)
  }

  ground
}

pub fn Plan.link(self, site: Site, direction: Direction) -> Link {
  other = site.neighbor(direction, @extent) else return Link {}
  is_barred = @gaps.any(gap => gap.is_crossed_by(site, other))
  Link {
    is_open: layout.feeds(@habit, direction) and not is_barred,
    shear: total_shear(@defects, site, other),
  }
}

// This is in 64ths of a cell. Anything that's too far off to matter gets the same large answer.
fn distance(site: Site, spot: Spot) -> Size {
  (across, down) = ((site.x - spot.x).abs(), (2 * site.y - 2 * spot.y - 1).abs())
  if across > 200 or down > 200 { return max_leeway * speck_reach }
  ((4 * across * across + 3 * down * down) * 256).isqrt()
}

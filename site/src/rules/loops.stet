// Closed walks over the face, and the first rule: around any loop, the steps up minus the steps
// down equal the net twist of the defects inside.
import ./defects { Defect, max_defects, total_shear }
import ./lattice { Extent, Site, Spot }

// A walk from neighbor to neighbor that ends where it began. It may cross itself.
pub type Loop { pub readonly sites: List<Site> }
  claim @sites.size > 0 and @sites[0] == @sites[@sites.size - 1]
  claim every i in 1..@sites.size { @sites[i - 1].is_next_to(@sites[i]) }

// The loop that visits these corners in order, and then returns to the first.
pub fn Loop.through(corners: [Site]) -> Loop? {
  claim (result is none) == corners.is_empty()
  claim every extent: Extent {
    if result is some(walk) and corners.all(corner => corner.is_on(extent)) {
      walk.sites.all(site => site.is_on(extent))
    }
  }

  start = try corners.first()
  var sites: List<Site> = [start]
  for corner in corners { walk_on(edit sites, corner) }
  walk_on(edit sites, start)
  Loop { sites }
}

// The same, but backward if the corners mostly go clockwise.
pub fn Loop.counterclockwise_through(corners: [Site]) -> Loop? {
  var area = 0
  for k, corner in corners {
    next = corners[(k + 1) % corners.size]
    area += next.x * corner.y - corner.x * next.y
  }

  if area >= 0 { Loop.through(corners) } else { Loop.through(corners.reversed()) }
}

fn walk_on(edit sites: List<Site>, goal: Site) {
  proved require sites.size > 0
  proved require every i in 1..sites.size { sites[i - 1].is_next_to(sites[i]) }
  claim sites.size > 0 and sites[0] == (old sites)[0] and sites[sites.size - 1] == goal
  claim every i in 1..sites.size { sites[i - 1].is_next_to(sites[i]) }
  claim every extent: Extent {
    if goal.is_on(extent) and (old sites).all(site => site.is_on(extent)) {
      sites.all(site => site.is_on(extent))
    }
  }

  while sites[sites.size - 1] != goal {
    decreases sites[sites.size - 1].strides_to(goal)

    sites.push(sites[sites.size - 1].stride_toward(goal))
  }
}

// ## What's inside

// How many times a walk goes counterclockwise around a spot, by counting how often it passes due
// north of it. Seams run east, so this knows nothing of them.
fn turns_around(sites: [Site], spot: Spot) -> Int {
  claim result == range_list(1, sites.size).sum(i => passes_north(sites[i - 1], sites[i], spot))

  var turns = 0
  for i in 1..sites.size { turns += passes_north(sites[i - 1], sites[i], spot) }

  turns
}

// This is 1 for a stride that passes north of a spot going west, and -1 for one that goes east.
fn passes_north(from: Site, to: Site, spot: Spot) -> Int {
  if to.x <= spot.x < from.x and to.y <= spot.y { return 1 }
  if from.x <= spot.x < to.x and from.y <= spot.y { return -1 }
  0
}

// A defect counts once for each time that the loop goes around it, and against the total if that's
// clockwise.
pub fn Loop.twist_inside(self, defects: [Defect]) -> Int {
  defects.sum(defect => defect.twist * turns_around(@sites, defect.spot))
}

// ## Counting steps

pub data Tally { up: Size = 0, down: Size = 0 }

// The steps that a stride goes up, or down if it's negative, given the top layer at each end.
pub spec fn true_climb(from: Site, to: Site, start: Int, end: Int, defects: [Defect]) -> Int {
  end - start + defects.sum(defect => defect.shear(from, to))
}

// The same, for the stride that ends at the loop's site `i`.
pub spec fn Loop.climb_to(self, i: Int, layers: [Size], defects: [Defect]) -> Int {
  if not (1 <= i < @sites.size and i < layers.size) { return 0 }
  true_climb(@sites[i - 1], @sites[i], layers[i - 1], layers[i], defects)
}

// Walks the loop, where `layers` has the number of the top layer at each of its sites.
pub fn Loop.count_steps(self, layers: [Size], defects: [Defect]) -> Tally {
  proved require defects.size <= max_defects
  require layers.size == @sites.size and layers[0] == layers[layers.size - 1]
  claim result.up - result.down == @twist_inside(defects)

  // Every step is counted, and not just the ones that are left over.
  claim result.up == range_list(1, @sites.size).sum(i => max(@climb_to(i, layers, defects), 0))
  claim result.down == range_list(1, @sites.size).sum(i => max(-@climb_to(i, layers, defects), 0))

  var tally = Tally {}
  for i in 1..@sites.size {
    // The layers cancel out on the way around, which leaves only the seams.
    invariant tally.up - tally.down
      == layers[i - 1] - layers[0] + defects.sum(defect => shear_along(@sites, i, defect))

    proof one_more_stride(@sites, i, defects)

    climb = layers[i] - layers[i - 1] + total_shear(defects, @sites[i - 1], @sites[i])
    if climb > 0 { tally.up += climb } else { tally.down -= climb }
  }

  prove every defect in defects {
    shear_along(@sites, @sites.size, defect) == defect.twist * turns_around(@sites, defect.spot)
  } by {
    shear_follows_turns(@sites, @sites.size, defect)
  }

  tally
}

// What one defect's seam adds to a walk through the first `count` sites.
spec fn shear_along(sites: [Site], count: Int, defect: Defect) -> Int {
  require count <= sites.size

  if count <= 1 { return 0 }
  shear_along(sites, count - 1, defect) + defect.shear(sites[count - 2], sites[count - 1])
}

proof fn one_more_stride(sites: [Site], i: Int, defects: [Defect]) {
  require 1 <= i < sites.size
  claim defects.sum(defect => shear_along(sites, i + 1, defect))
    == defects.sum(defect => shear_along(sites, i, defect))
      + defects.sum(defect => defect.shear(sites[i - 1], sites[i]))

  if defects.size > 0 { one_more_stride(sites, i, defects[..defects.size - 1]) }
}

spec fn in_northeast(site: Site, spot: Spot) -> Int {
  if site.x > spot.x and site.y <= spot.y { 1 } else { 0 }
}

// The seam and the line due north are the two sides of the quarter that's northeast of a defect. A
// walk that enters it by one side has to leave by one, or else be there still.
proof fn shear_follows_turns(sites: [Site], count: Int, defect: Defect) {
  require 1 <= count <= sites.size
  require every i in 1..sites.size { sites[i - 1].is_next_to(sites[i]) }

  spec turns = range_list(1, count).sum(i => passes_north(sites[i - 1], sites[i], defect.spot))
  spec entries = in_northeast(sites[count - 1], defect.spot) - in_northeast(sites[0], defect.spot)
  claim shear_along(sites, count, defect) == defect.twist * (turns + entries)

  if count > 1 { shear_follows_turns(sites, count - 1, defect) }
}

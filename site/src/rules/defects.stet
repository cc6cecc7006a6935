// Screw defects. Each one shears the crystal along a seam, which runs east from its spot to the
// edge of the face. There the layers on one side are joined to higher layers on the other, like the
// floors of a parking garage, and that's why the step that it makes can never run out.
import ./lattice { Site, Spot }

pub const max_defects = 16
pub const max_twist = 3

// How many layers a counterclockwise walk around a defect climbs. It's positive for a right-handed
// defect, and negative for a left-handed one.
pub type Twist = Int where -max_twist <= it <= max_twist

// Each defect on the face has a different tint, which marks what it builds.
pub type Tint = Int where 0 <= it < max_defects

pub data Defect { spot: Spot, twist: Twist, tint: Tint }

pub type Defects = List<Defect> where it.size <= max_defects

// The layers that a stride to a neighbor gains by crossing this defect's seam.
pub fn Defect.shear(self, from: Site, to: Site) -> Twist {
  if from.x + to.x <= 2 * @spot.x { return 0 }
  if from.y == @spot.y + 1 and to.y == @spot.y { return @twist }
  if from.y == @spot.y and to.y == @spot.y + 1 { return -@twist }
  0
}

// A step makes a lap of a defect each time that it comes down over its seam. One that crosses back
// undoes a lap, so the only way to make several is to go around.
pub type Lap = Int where -1 <= it <= 1

pub fn Defect.lap(self, site: Site, uphill: Site) -> Lap { @shear(site, uphill).clamp(-1, 1) }

pub type Shear = Int where -max_twist * max_defects <= it <= max_twist * max_defects

// The layers that a stride gains from all the seams that it crosses.
pub fn total_shear(defects: [Defect], from: Site, to: Site) -> Shear {
  require defects.size <= max_defects
  claim result == defects.sum(defect => defect.shear(from, to))

  var total = 0
  for defect in defects { total += defect.shear(from, to) }

  total
}

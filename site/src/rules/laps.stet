// How a step comes to be a defect's own. It carries a count of its laps of each defect. They're
// counted all along the seams, so it doesn't matter how far around the dirt has made it go.
import ./builders
import ./defects { Defect, Tint, max_defects }
import ./lattice { Site }

// A step that has made this many laps of a defect takes its tint anywhere in its core.
const full_circuit = 8

// One that's kept out of the core takes it at the seam, after two laps more. It can't be one more,
// since a step that has left the core may cross the seam once on its way downhill.
const wide_circuit = full_circuit + 2

// Each tint's count takes four bits, since every cell has them all.
type Count = Int where 0 <= it < 16
pub type Laps { counts: u64 }

pub fn Laps.new() -> Laps {
  claim every tint: Tint { result.of(tint) == 0 }

  Laps { counts: 0 }
}

pub fn Laps.of(self, tint: Tint) -> Count { Int((@counts >> (4 * tint)) & 15) }

fn Laps.set(edit self, tint: Tint, count: Count) {
  claim every other: Tint {
    @of(other) == if other == tint { count } else { old @of(other) }
  }

  @counts = (@counts & ~(u64(15) << (4 * tint))) | (u64(count) << (4 * tint))
}

pub fn Laps.forget(edit self, is_forgotten: [Bool; max_defects]) {
  claim every tint: Tint {
    @of(tint) == if is_forgotten[tint] { 0 } else { old @of(tint) }
  }

  for tint in 0..max_defects {
    if is_forgotten[tint] { @set(tint, 0) }
  }
}

// A step's way down to a cell. `core` is the tint of the defect whose core that cell is in. Few
// ways cross a seam, and the others needn't look through the defects.
pub data Descent { uphill: Site, site: Site, core: Tint?, crosses_seam: Bool }

// A lap beyond a full count shows that the step is still winding around that defect, so it forgets
// the others. Any that it's winding around as well then never catch up, and their hill has one
// tint.
pub fn Laps.after(self, way: Descent, defects: [Defect]) -> Laps {
  claim if way.fits(defects) { builders.counts_laps(way, defects, self, result) }

  if not way.crosses_seam { return self }
  var laps = self
  for defect in defects {
    lap = defect.lap(way.site, way.uphill)
    count = @of(defect.tint) + lap
    most = if way.core == defect.tint { full_circuit } else { wide_circuit }
    if lap > 0 and count > most {
      laps = Laps()
      laps.set(defect.tint, most)
      return laps
    }

    laps.set(defect.tint, max(count, 0))
  }

  laps
}

// The tint that a step has once it's down, given its laps there and the tint that it came with. A
// defect that another's steps are sweeping past isn't building anything, and leaves no mark.
pub fn Laps.tint(self, way: Descent, defects: [Defect], came_with: Tint?) -> Tint? {
  claim if way.fits(defects) { builders.is_credited(way, defects, self, came_with, result) }

  if way.core is some(tint) and @of(tint) >= full_circuit { return tint }
  if not way.crosses_seam { return came_with }
  for defect in defects {
    if defect.lap(way.site, way.uphill) > 0 and @of(defect.tint) >= wide_circuit {
      return defect.tint
    }
  }

  came_with
}

// The way knows whether it crosses a seam of these defects, and each has its own count.
pub spec fn Descent.fits(self, defects: [Defect]) -> Bool {
  @crosses_seam == defects.any(defect => defect.shear(@site, @uphill) != 0)
    and every later in 0..defects.size {
      every earlier in 0..later { defects[earlier].tint != defects[later].tint }
    }
}

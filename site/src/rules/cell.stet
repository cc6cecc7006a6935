// How one cell grows. It rises toward the highest neighbor that can feed it, so a slope slides
// downhill without changing shape, and the steps on it advance. Nothing grows on a flat terrace, so
// two steps that meet are both gone.
import ./atoms { Atoms, Vapor, max_vapor, per_layer }
import ./defects { Tint }
import ./ground { Leeway, Link }
import ./laps { Laps }

// How many times faster than usual the crystal grows.
pub type Pace = Int where 1 <= it <= 4

// In the usual vapor, a step moves a twelfth of a cell in each tick.
const usual_vapor = 100 * atoms.per_percent
const ticks_per_cell = 12

// In the usual vapor, a step slows down where it has less leeway than this.
const usual_bend = 75

// In each tick, the source makes up this fraction of what the vapor lacks.
const refill_ticks = 64

// `builder` is the tint of the defect that the top layer came from, and `laps` are those of the
// step that last reached the cell.
pub data Cell { atoms: Atoms, builder: Tint? = none, laps: Laps = Laps() }

// How far a neighbor stands above this cell, in atoms.
pub fn Cell.rise_to(self, other: Cell, link: Link) -> Int {
  other.atoms.in_crystal - @atoms.in_crystal + link.shear * per_layer
}

// Grows for one tick toward a neighbor that's higher by `rise`. The step comes with these laps and
// this tint.
pub fn Cell.climb(edit self, rise: Int, laps: Laps, tint: Tint?, leeway: Leeway, pace: Pace) {
  require rise > 0
  spec before = old @atoms
  claim before.in_crystal <= @atoms.in_crystal <= before.in_crystal + rise
  claim (@atoms.in_crystal > before.in_crystal) == (before.in_vapor > 0)
  claim @atoms.in_crystal - before.in_crystal == before.in_vapor - @atoms.in_vapor

  layer = @atoms.layer()
  share = speed(@atoms.in_vapor, leeway, pace)
  wanted = min(rise, 1 << 30) * share / full_speed + 1
  @atoms.deposit(min(min(wanted, rise), max_vapor))

  @laps = laps
  if @atoms.layer() != layer { @builder = tint }
}

const full_speed = 1 << 16
type Speed = Int where 0 <= it <= full_speed

// How far a step moves in one tick, where full speed is one cell. Rich vapor pushes it faster, and
// also bends it more tightly where it's held. So it winds a tighter spiral that turns much faster.
fn speed(vapor: Vapor, leeway: Leeway, pace: Pace) -> Speed {
  freedom = min(256, leeway * vapor / (usual_bend * usual_vapor / 256))
  min(full_speed, pace * vapor * freedom / (ticks_per_cell * usual_vapor / 256))
}

// Moves the vapor part of the way toward what the source offers here. Growth keeps it below that,
// so a hill that grows quickly starves itself a little.
pub fn Cell.breathe(edit self, offered: Vapor, pace: Pace) {
  claim @atoms.in_crystal == old @atoms.in_crystal

  @atoms.refill(@atoms.in_vapor + (offered - @atoms.in_vapor) * pace / refill_ticks)
}

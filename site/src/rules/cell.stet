// How one cell grows. It rises toward the highest neighbor that can feed it, so a slope slides
// downhill without changing shape, and the steps on it advance. Nothing grows on a flat terrace, so
// two steps that meet are both gone.
import ./atoms { Atoms, Vapor, max_vapor, per_layer }
import ./defects { Lap, Tint }
import ./ground { Hold, Leeway, Link }

// How many times faster than usual the crystal grows.
pub type Pace = Int where 1 <= it <= 4

// In the usual vapor, a step moves a twelfth of a cell in each tick.
const usual_vapor = 100 * atoms.per_percent
const ticks_per_cell = 12

// In the usual vapor, a step slows down where it has less leeway than this.
const usual_bend = 75

// In each tick, the source makes up this fraction of what the vapor lacks.
const refill_ticks = 64

// A step that has made this many laps of a defect, each through its core, is that defect's own.
const full_circuit = 8
type Circuit = Int where 0 <= it <= full_circuit

// `builder` is the tint of the defect that the top layer came from. The step that last reached the
// cell had made `circuit` laps of the defect whose tint is `core`. `passed` has a bit for the tint
// of each other defect that it had lapped since the last of those.
pub data Cell {
  atoms: Atoms,
  builder: Tint? = none,
  core: Tint? = none,
  circuit: Circuit = 0,
  passed: u32 = 0,
}

// How far a neighbor stands above this cell, in atoms.
pub fn Cell.rise_to(self, other: Cell, link: Link) -> Int {
  other.atoms.in_crystal - @atoms.in_crystal + link.shear * per_layer
}

// Grows for one tick toward a neighbor that's higher by `rise`. The step makes `lap` on its way
// here.
pub fn Cell.climb(edit self, uphill: Cell, rise: Int, lap: Lap, hold: Hold, pace: Pace) {
  require rise > 0
  spec before = old @atoms
  claim before.in_crystal <= @atoms.in_crystal <= before.in_crystal + rise
  claim (@atoms.in_crystal > before.in_crystal) == (before.in_vapor > 0)
  claim @atoms.in_crystal - before.in_crystal == before.in_vapor - @atoms.in_vapor

  layer = @atoms.layer()
  share = speed(@atoms.in_vapor, hold.leeway, pace)
  wanted = min(rise, 1 << 30) * share / full_speed + 1
  @atoms.deposit(min(min(wanted, rise), max_vapor))

  // A defect that another's steps are sweeping past isn't building anything, and leaves no mark.
  nearest = hold.core?.tint
  (@core, @circuit, @passed) = laps_after(uphill, nearest, lap)
  if @atoms.layer() != layer {
    is_wound = nearest is not none and @core == nearest and @circuit == full_circuit
    @builder = if is_wound { nearest } else { uphill.builder }
  }
}

// A step can wind around several close defects at once, so it keeps its count when it leaves a
// core. It starts again if it laps another twice in between, since then it's winding around that.
fn laps_after(uphill: Cell, nearest: Tint?, lap: Lap) -> (Tint?, Circuit, u32) {
  tint = nearest else return (uphill.core, uphill.circuit, uphill.passed)
  if uphill.core == tint {
    circuit = if uphill.circuit == full_circuit {
      full_circuit
    } else {
      max(uphill.circuit + lap, 0)
    }

    return (tint, circuit, if lap > 0 { 0 } else { uphill.passed })
  }

  lapped: u32 = if lap > 0 { 1 << tint } else { 0 }
  if uphill.core is none or uphill.circuit == 0 or uphill.passed & lapped != 0 {
    return (tint, max(lap, 0), 0)
  }

  (uphill.core, uphill.circuit, uphill.passed | lapped)
}

const full_speed = 1 << 16
type Speed = Int where 0 <= it <= full_speed

// How far a step moves in one tick, where full speed is one cell. Rich vapor pushes it faster, and
// also bends it more tightly where it's held. So it winds a tighter spiral that turns much faster.
fn speed(vapor: Vapor, leeway: Leeway, pace: Pace) -> Speed {
  freedom = min(256, leeway * vapor / (usual_bend * usual_vapor / 256))
  min(full_speed, pace * vapor * freedom / (ticks_per_cell * usual_vapor / 256))
}

// Moves the vapor part of the way toward what the source offers here. Growth keeps it below that,
// so a hill that grows quickly starves itself a little.
pub fn Cell.breathe(edit self, offered: Vapor, pace: Pace) {
  claim @atoms.in_crystal == old @atoms.in_crystal

  @atoms.refill(@atoms.in_vapor + (offered - @atoms.in_vapor) * pace / refill_ticks)
}

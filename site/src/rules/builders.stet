// Who built what. This has no code: it's what the claims in face.stet say of a cell's marks.
import ./cell { Cell }
import ./defects { Defect, Tint }
import ./face { Face, cell_at, cell_toward }
import ./ground
import ./lattice { Direction, Site }
import ./layout { Layout }

// A mark is wiped when its tint goes to a new defect.
pub spec fn unless_given_away(mark: Tint?, earlier: Layout, layout: Layout) -> Tint? {
  if mark is some(tint) and layout.has_given_since(earlier, tint) { none } else { mark }
}

// In a tick, a cell takes its marks from the highest neighbor that can feed it, or else keeps them.
pub spec fn may_mark(face: Face, site: Site, after: Cell) -> Bool {
  if every direction: Direction { face.open_rise(site, direction) <= 0 } {
    return after == Cell { ..cell_at(face.cells, site), atoms: after.atoms }
  }

  any direction: Direction {
    face.open_rise(site, direction) > 0
      and every other: Direction {
        face.open_rise(site, other) <= face.open_rise(site, direction)
      }
      and is_marked_from(face, site, direction, after)
  }
}

// Only a new layer changes the tint. It's that of the core's defect if the step has made eight laps
// of it, and otherwise it's the one that the step came with.
spec fn is_marked_from(face: Face, site: Site, direction: Direction, after: Cell) -> Bool {
  from = site.neighbor(direction, face.extent) else return false
  (before, uphill) = (cell_at(face.cells, site), cell_at(face.cells, from))
  core = face.ground.hold(site).core
  is_counted = if core is some(defect) {
    counts_laps(defect, uphill, defect.shear(site, from), after)
  } else {
    after.core == uphill.core and after.circuit == uphill.circuit and after.passed == uphill.passed
  }

  is_wound = core is some(nearest) and after.core == nearest.tint and after.circuit == 8
  credited = if is_wound { after.core } else { uphill.builder }
  is_new_layer = after.atoms.layer() != before.atoms.layer()
  is_counted and after.builder == if is_new_layer { credited } else { before.builder }
}

// `lift` is what the nearest defect's own seam adds to the way uphill. A step that has laps of
// another keeps them, until it laps this one for a second time.
spec fn counts_laps(nearest: Defect, uphill: Cell, lift: Int, after: Cell) -> Bool {
  bit: u32 = if lift > 0 { 1 << nearest.tint } else { 0 }
  is_same = uphill.core == nearest.tint
  if not is_same and uphill.core is not none and uphill.circuit > 0 and uphill.passed & bit == 0 {
    return after.core == uphill.core
      and after.circuit == uphill.circuit
      and after.passed == uphill.passed | bit
  }

  after.core == nearest.tint
    and after.circuit == laps_from(if is_same { uphill.circuit } else { 0 }, lift)
    and after.passed == if is_same and lift <= 0 { uphill.passed } else { 0 }
}

spec fn laps_from(so_far: Int, lift: Int) -> Int {
  if so_far == 8 or lift == 0 { return so_far }
  if lift > 0 { so_far + 1 } else { max(so_far - 1, 0) }
}

// The harm would be a tint that turned up on another's hill. So one that's new to a cell has come
// down from a neighbor by an open way, or else its own defect is within six cells.
pub spec fn has_a_source(face: Face, site: Site, builder: Tint?) -> Bool {
  builder == cell_at(face.cells, site).builder
    or any direction: Direction {
      face.open_rise(site, direction) > 0
        and cell_toward(face.cells, site, direction).builder == builder
    }
    or any defect in face.layout.defects {
      builder == defect.tint and ground.is_in_core(site, defect)
    }
}

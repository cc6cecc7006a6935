// Who built what. This has no code: it's what the claims in face.stet say of a cell's marks.
import ./cell { Cell }
import ./defects { Defect, Tint }
import ./face { Face, cell_at, cell_toward }
import ./ground
import ./lattice { Direction, Site }
import ./layout { Layout }

// A mark is wiped when its tint goes to a new defect.
pub spec fn unless_given_away(mark: Tint?, earlier: Layout, layout: Layout) -> Tint? {
  if mark is some(tint) and layout.has_given_since(earlier, tint) { none } else { mark }
}

// In a tick, a cell takes its marks from the highest neighbor that can feed it, or else keeps them.
pub spec fn may_mark(face: Face, site: Site, after: Cell) -> Bool {
  if every direction: Direction { face.open_rise(site, direction) <= 0 } {
    return after == Cell { ..cell_at(face.cells, site), atoms: after.atoms }
  }

  any direction: Direction {
    face.open_rise(site, direction) > 0
      and every other: Direction {
        face.open_rise(site, other) <= face.open_rise(site, direction)
      }
      and is_marked_from(face, site, direction, after)
  }
}

// Only a new layer changes the tint. It's that of the core's defect if the step has made eight laps
// of it, and otherwise it's the one that the step came with.
spec fn is_marked_from(face: Face, site: Site, direction: Direction, after: Cell) -> Bool {
  from = site.neighbor(direction, face.extent) else return false
  (before, uphill) = (cell_at(face.cells, site), cell_at(face.cells, from))
  core = face.ground.hold(site).core
  laps = if core is some(defect) { laps_of(defect, uphill, defect.shear(site, from)) } else { 0 }
  credited = if laps == 8 { core?.tint } else { uphill.builder }
  is_new_layer = after.atoms.layer() != before.atoms.layer()
  after.core == core?.tint
    and after.circuit == laps
    and after.builder == if is_new_layer { credited } else { before.builder }
}

// `lift` is what the defect's own seam adds to the way uphill.
spec fn laps_of(defect: Defect, uphill: Cell, lift: Int) -> Int {
  so_far = if uphill.core == defect.tint { uphill.circuit } else { 0 }
  if so_far == 8 or lift == 0 { return so_far }
  if lift > 0 { so_far + 1 } else { max(so_far - 1, 0) }
}

// The harm would be a tint that turned up on another's hill. So one that's new to a cell has come
// down from a neighbor by an open way, or else its own defect is within six cells.
pub spec fn has_a_source(face: Face, site: Site, builder: Tint?) -> Bool {
  builder == cell_at(face.cells, site).builder
    or any direction: Direction {
      face.open_rise(site, direction) > 0
        and cell_toward(face.cells, site, direction).builder == builder
    }
    or any defect in face.layout.defects {
      builder == defect.tint and ground.is_in_core(site, defect)
    }
}

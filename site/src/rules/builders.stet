// Who built what. This has no code: it's what the claims in face.stet say of a cell's marks.
import ./cell { Cell }
import ./defects { Defect, Tint }
import ./face { Face, cell_at, cell_toward }
import ./ground
import ./laps { Descent, Laps }
import ./lattice { Direction, Site }
import ./layout { Layout }

// A cell's marks are wiped of each tint that has gone to a new defect, and nothing else changes.
pub spec fn is_wiped(before: Cell, after: Cell, earlier: Layout, layout: Layout) -> Bool {
  is_given = before.builder is some(builder) and layout.has_given_since(earlier, builder)
  after
      == Cell { ..before, builder: if is_given { none } else { before.builder }, laps: after.laps }
    and every tint: Tint {
      after.laps.of(tint)
        == if layout.has_given_since(earlier, tint) { 0 } else { before.laps.of(tint) }
    }
}

// In a tick, a cell takes its marks from the highest neighbor that can feed it, or else keeps them.
pub spec fn may_mark(face: Face, site: Site, after: Cell) -> Bool {
  if every direction: Direction { face.open_rise(site, direction) <= 0 } {
    return after == Cell { ..cell_at(face.cells, site), atoms: after.atoms }
  }

  any direction: Direction {
    face.open_rise(site, direction) > 0
      and every other: Direction {
        face.open_rise(site, other) <= face.open_rise(site, direction)
      }
      and is_marked_from(face, site, direction, after)
  }
}

// Only a new layer changes the tint.
spec fn is_marked_from(face: Face, site: Site, direction: Direction, after: Cell) -> Bool {
  from = site.neighbor(direction, face.extent) else return false
  (before, uphill) = (cell_at(face.cells, site), cell_at(face.cells, from))
  (hold, link) = (face.ground.hold(site), face.ground.link(site, direction))
  way = Descent { uphill: from, site, core: hold.core?.tint, crosses_seam: link.crosses_seam }
  counts_laps(way, face.layout.defects, uphill.laps, after.laps)
    and if after.atoms.layer() == before.atoms.layer() {
      after.builder == before.builder
    } else {
      is_credited(way, face.layout.defects, after.laps, uphill.builder, after.builder)
    }
}

// A step laps a defect where it comes down over its seam, however far off that is.
spec fn is_lap_of(defect: Defect, way: Descent) -> Bool { defect.shear(way.site, way.uphill) > 0 }

// A defect's count stops at eight in its core, and at ten elsewhere.
spec fn most_laps(defect: Defect, way: Descent) -> Int {
  if way.core == defect.tint { 8 } else { 10 }
}

spec fn overflows(defect: Defect, way: Descent, before: Laps) -> Bool {
  is_lap_of(defect, way) and before.of(defect.tint) >= most_laps(defect, way)
}

// A lap adds one to a count, and going back over the seam takes one off. A lap that a count has no
// room for clears all the others.
pub spec fn counts_laps(way: Descent, defects: [Defect], before: Laps, after: Laps) -> Bool {
  opaque

  if any defect in defects { overflows(defect, way, before) } {
    return any defect in defects {
      overflows(defect, way, before) and every tint: Tint {
        after.of(tint) == if tint == defect.tint { most_laps(defect, way) } else { 0 }
      }
    }
  }

  is_counted = every defect in defects {
    (lift, so_far) = (defect.shear(way.site, way.uphill), before.of(defect.tint))
    after.of(defect.tint)
      == if lift > 0 { so_far + 1 } else if lift < 0 { max(so_far - 1, 0) } else { so_far }
  }

  is_counted and every tint: Tint {
    after.of(tint) == before.of(tint) or any defect in defects { defect.tint == tint }
  }
}

// A layer has the tint of the core's defect if the step has made eight laps of it, or else of a
// defect that it's lapping for the tenth time or more. Otherwise it's the one that the step came
// with.
pub spec fn is_credited(
  way: Descent,
  defects: [Defect],
  laps: Laps,
  came_with: Tint?,
  builder: Tint?,
) -> Bool {
  if way.core is some(tint) and laps.of(tint) >= 8 { return builder == tint }
  if every defect in defects { not is_wound_wide(defect, way, laps) } {
    return builder == came_with
  }

  any defect in defects { is_wound_wide(defect, way, laps) and builder == defect.tint }
}

spec fn is_wound_wide(defect: Defect, way: Descent, laps: Laps) -> Bool {
  is_lap_of(defect, way) and laps.of(defect.tint) >= 10
}

// The harm would be a tint that turned up on another's hill. So one that's new to a cell has come
// down from a neighbor by an open way. Or else the step has made eight laps of its defect, and the
// cell is within six cells of that or on the line due east of it.
pub spec fn has_a_source(face: Face, site: Site, after: Cell) -> Bool {
  after.builder == cell_at(face.cells, site).builder
    or any direction: Direction {
      face.open_rise(site, direction) > 0
        and cell_toward(face.cells, site, direction).builder == after.builder
    }
    or any defect in face.layout.defects {
      is_due_east = site.x >= defect.spot.x and defect.spot.y <= site.y <= defect.spot.y + 1
      after.builder == defect.tint
        and after.laps.of(defect.tint) >= 8
        and (ground.is_in_core(site, defect) or is_due_east)
    }
}

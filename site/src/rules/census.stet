// Adds up the face: its atoms, and the ground that each defect holds. The GPU does each row, so
// that only a little has to be read back.
import gpu
import ./atoms { Total }
import ./defects { Defect, Tint, max_defects }
import ./face { Face }
import ./layout { Layout }

// `held` has the number of cells for each tint.
pub data Census { atoms: Total, cells: i32 = 0, held: [i32; max_defects] = [0; max_defects] }

pub fn of_each_row(face: Face) -> gpu.Buffer<Census> {
  claim result.items() == range_list(0, face.extent.rows).map(row => of_row(face, row))

  gpu.Buffer.filled_by(face.extent.rows, row => of_row(face, row))
}

fn of_row(face: Face, row: Int) -> Census {
  claim result.is_of(face, row, face.extent.columns)
  claim never panics

  var census = Census { atoms: Total() }
  for column in 0..face.extent.columns {
    invariant census.is_of(face, row, column)
    invariant 0 <= census.atoms.in_crystal <= column * atoms.max_supplied
    invariant 0 <= census.atoms.in_vapor <= column * atoms.max_vapor
    invariant every tint: Tint { 0 <= census.held[tint] <= column }

    cell = face.cells.at(column, row)
    census.atoms.add(Total.of(cell.atoms))
    census.cells += 1
    if cell.builder is some(tint) { census.held[tint] += 1 }
  }

  census
}

// Each of a row's first cells is counted once. Totals that left some out would still balance.
spec fn Census.is_of(self, face: Face, row: Int, count: Int) -> Bool {
  columns = range_list(0, count)
  @cells == count
    and @atoms.in_crystal == columns.sum(column => face.cells.at(column, row).atoms.in_crystal)
    and @atoms.in_vapor == columns.sum(column => face.cells.at(column, row).atoms.in_vapor)
    and every tint: Tint {
      @held[tint] == columns.count(column => face.cells.at(column, row).builder == tint)
    }
}

// The cells that a defect of today's layout holds, going by a census of an earlier one. A defect
// that has been pinned since then holds none, whatever had its tint.
pub fn Census.held_by(self, defect: Defect, layout: Layout, surveyed: Layout) -> i32 {
  if layout.has_given_since(surveyed, defect.tint) { 0 } else { @held[defect.tint] }
}

pub fn combined(rows: [Census]) -> Census {
  claim result.atoms.in_crystal == rows.sum(row => row.atoms.in_crystal)
  claim result.atoms.in_vapor == rows.sum(row => row.atoms.in_vapor)
  claim result.cells == rows.sum(row => Int(row.cells))
  claim every tint: Tint { result.held[tint] == rows.sum(row => Int(row.held[tint])) }

  var whole = Census { atoms: Total() }
  for row in rows {
    whole.atoms.add(row.atoms)
    whole.cells += row.cells
    for tint, count in row.held { whole.held[tint] += count }
  }

  whole
}

// Adds up the face: its atoms, and the ground that each defect holds. The GPU does each row, so
// that only a little has to be read back.
import gpu
import ./atoms { Total }
import ./defects { Defect, max_defects }
import ./face { Face }
import ./layout { Layout }

// `held` has the number of cells for each tint.
pub data Census { atoms: Total, cells: i32 = 0, held: [i32; max_defects] = [0; max_defects] }

pub fn of_each_row(face: Face) -> gpu.Buffer<Census> {
  gpu.Buffer.filled_by(face.extent.rows, row => {
    var census = Census { atoms: Total() }
    for column in 0..face.extent.columns {
      cell = face.cells.at(column, row)
      census.atoms.add(Total.of(cell.atoms))
      census.cells += 1
      if cell.builder is some(tint) { census.held[tint] += 1 }
    }

    census
  })
}

// The cells that a defect of today's layout holds, going by a census of an earlier one. A defect
// that has been pinned since then holds none, whatever had its tint.
pub fn Census.held_by(self, defect: Defect, layout: Layout, surveyed: Layout) -> i32 {
  if layout.has_given_since(surveyed, defect.tint) { 0 } else { @held[defect.tint] }
}

pub fn combined(rows: [Census]) -> Census {
  var whole = Census { atoms: Total() }
  for row in rows {
    whole.atoms.add(row.atoms)
    whole.cells += row.cells
    for tint, count in row.held { whole.held[tint] += count }
  }

  whole
}

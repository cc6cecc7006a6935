// Adds up the face: its atoms, and the ground that each defect holds. The GPU does each row, so
// that only a little has to be read back.
import gpu
import ./atoms { Total }
import ./defects { max_defects }
import ./face { Face }

// `held` has the number of cells for each tint.
pub data Census { atoms: Total, cells: i32 = 0, held: [i32; max_defects] = [0; max_defects] }

pub fn of_each_row(face: Face) -> gpu.Buffer<Census> {
  gpu.Buffer.filled_by(face.extent.rows, row => {
    var census = Census { atoms: Total() }
    for column in 0..face.extent.columns {
      cell = face.cells.at(column, row)
      census.atoms.add(Total.of(cell.atoms))
      census.cells += 1
      if cell.builder is some(tint) { census.held[tint] += 1 }
    }

    census
  })
}

pub fn combined(rows: [Census]) -> Census {
  var whole = Census { atoms: Total() }
  for row in rows {
    whole.atoms.add(row.atoms)
    whole.cells += row.cells
    for tint, count in row.held { whole.held[tint] += count }
  }

  whole
}

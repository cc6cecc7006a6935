// The results of the recordings.
import csv
import ./atoms { Supply }
import ./layout { Habit }
import ./rates { Rate }

pub const max_rows = 50

// The length and the spacing are in cells.
pub data Row {
  vapor: Supply,
  shape: Habit,
  has_clouds: Bool,
  length: F32,
  rate: Rate,
  spacing: F32?,
}

// The oldest row comes first.
pub type Notebook { pub readonly rows: List<Row> = [] }
  claim @rows.size <= 50

pub fn Notebook.new() -> Notebook { Notebook {} }

pub fn Notebook.is_full(self) -> Bool { @rows.size == max_rows }

pub fn Notebook.add(edit self, row: Row) {
  require not @is_full()
  claim identical(@rows, old @rows + [row])

  @rows.push(row)
}

pub fn Notebook.remove(edit self, index: Size) {
  require index < @rows.size
  claim identical(@rows, (old @rows).without(index))

  _ = @rows.remove(index)
}

pub fn Notebook.to_csv(self) -> Text {
  var out = csv.Writer.for_programs(',', line_ending: :lf)
  out.write_row([
    "vapor_percent", "shape", "clouds", "length_cells", "rate_layers_per_s", "spacing_cells",
  ])

  for row in @rows { out.write_row(row.fields()) }

  out.take_text()
}

// A row's six fields, with the digits that are shown. A spacing that's missing is empty.
pub fn Row.fields(self) -> List<Text> {
  [
    "{@vapor}",
    @shape.name,
    if @has_clouds { "on" } else { "off" },
    @length.to_fixed(1),
    "{@rate}",
    @spacing?.to_fixed(1) else "",
  ]
}

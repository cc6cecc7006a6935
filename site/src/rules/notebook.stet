// The results of the recordings.
import csv
import ./atoms { Supply }
import ./layout { Habit }
import ./rates { Rate }

pub const max_rows = 50

// The length and the spacing are in cells.
pub data Row {
  vapor: Supply,
  shape: Habit,
  has_clouds: Bool,
  length: F32,
  rate: Rate,
  spacing: F32?,
}

// The oldest row comes first.
pub type Notebook { pub readonly rows: List<Row> = [] }
  claim @rows.size <= 50

pub fn Notebook.new() -> Notebook { Notebook {} }

pub fn Notebook.is_full(self) -> Bool { @rows.size == max_rows }

pub fn Notebook.add(edit self, row: Row) {
  require not @is_full()
  claim identical(@rows, old @rows + [row])

  @rows.push(row)
}

pub fn Notebook.remove(edit self, index: Size) {
  require index < @rows.size
  claim identical(@rows, (old @rows).without(index))

  _ = @rows.remove(index)
}

// ## As a table

// `title` is for the page, and `csv_name` for the download.
pub table Column | title: Str       | csv_name: Str       | is_number: Bool {
  vapor          | "Vapor, %"       | "vapor_percent"     | true
  shape          | "Shape"          | "shape"             | false
  clouds         | "Clouds"         | "clouds"            | false
  length         | "Length, cells"  | "length_cells"      | true
  rate           | "Rate, layers/s" | "rate_layers_per_s" | true
  spacing        | "Spacing, cells" | "spacing_cells"     | true
}

// The page and the download have the same digits. A spacing that's missing is empty.
pub fn Row.text_in(self, column: Column) -> Text {
  match column {
    :vapor => "{@vapor}"
    :shape => @shape.name
    :clouds => if @has_clouds { "on" } else { "off" }
    :length => @length.to_fixed(1)
    :rate => "{@rate}"
    :spacing => @spacing?.to_fixed(1) else ""
  }
}

pub fn Notebook.to_csv(self) -> Text {
  var out = csv.Writer.for_programs(',', line_ending: :lf)
  out.write_row(Column.all.map(column => column.csv_name))
  for row in @rows { out.write_row(Column.all.map(column => row.text_in(column))) }

  out.take_text()
}

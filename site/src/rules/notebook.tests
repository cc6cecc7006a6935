const heading = "vapor_percent,shape,clouds,length_cells,rate_layers_per_s,spacing_cells\n"

fn row_at(vapor: Supply) -> Row {
  Row { vapor, shape: :triangle, has_clouds: false, length: 29.445, rate: 2.4, spacing: 11.96 }
}

test "the table has a line for each row, with the digits that are shown" {
  var book = Notebook()
  expect book.to_csv() == heading

  book.add(row_at(80))
  book.add(Row { ..row_at(200), shape: :rectangle, has_clouds: true, rate: 0, spacing: none })
  expect book.to_csv()
    == heading + "80,triangle,off,29.4,2.400,12.0\n200,rectangle,on,29.4,0.000,\n"
}

test "the fiftieth row fills the notebook, and removing one makes room and keeps the order" {
  var book = Notebook()
  for vapor in 101..=150 {
    expect not book.is_full()
    book.add(row_at(vapor))
  }

  expect book.is_full()
  book.remove(1)
  book.add(row_at(151))
  expect book.rows.map(row => Int(row.vapor)) == [101] + List.filled_by(49, k => 103 + k)
}

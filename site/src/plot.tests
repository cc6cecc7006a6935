fn row_at(rate: Rate) -> Row {
  Row { vapor: 100, shape: :hexagon, has_clouds: false, length: 1, rate, spacing: none }
}

test "the rates' axis starts at zero, and has a few round labels that reach every row" (
  thousandths: List<u16>,
) {
  rows = thousandths.map(units => row_at(Rate.units(units)))
  labeled = rates_for(rows)
  expect labeled[0] == 0 and y_of(0, labeled) == bottom and 2 <= labeled.size <= 6
  expect rows.all(row => top <= y_of(row.rate, labeled) <= bottom)
  if thousandths.any(units => units > 10) {
    expect rows.any(row => y_of(row.rate, labeled) < (top + bottom) / 2.0)
  }
}

expect rates_for([row_at(0.183), row_at(2.414)]) == [0, 0.5, 1, 1.5, 2, 2.5]

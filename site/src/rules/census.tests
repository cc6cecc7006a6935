import ./fixtures { even_sky }
import ./lattice { Extent, Spot }
import ./layout { Layout }

test "a census agrees with a count of every cell" {
  var layout = Layout()
  layout.pin(Spot { x: 14, y: 9 }, :right)
  layout.pin(Spot { x: 60, y: 12 }, :left)
  var face = Face.new(layout, Extent { columns: 50, rows: 20 })
  for _ in 0..60 { face.grow(even_sky(120_000), 4) }

  (cells, whole) = (face.cells.cells.items(), combined(of_each_row(face).items()))
  expect whole.cells == 1000
  expect whole.atoms.in_crystal == cells.sum(cell => cell.atoms.in_crystal) > 0
  expect whole.atoms.in_vapor == cells.sum(cell => cell.atoms.in_vapor)
  for tint in 0..2 {
    expect whole.held[tint] == cells.count(cell => cell.builder == tint) > 100
  }
}

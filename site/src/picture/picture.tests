import ../rules/lattice { Spot }
import ../rules/layout { layout_with }

test "there's a thread across just the gaps that the current supply can't get through" {
  (west, middle, east) = (Spot { x: 10, y: 9 }, Spot { x: 30, y: 9 }, Spot { x: 56, y: 9 })
  var layout = layout_with(specks: [west, middle, east])
  var picture = Picture.new(layout, Extent { columns: 36, rows: 36 })
  for (supply, widths) in [(100, "10 13"), (110, "10"), (140, "")] {
    layout.supply = supply
    picture.rearrange(layout)
    expect picture.shut_gaps.items().map(gap => "{(gap.to.x - gap.from.x) / 2}").join(" ") == widths
  }
}

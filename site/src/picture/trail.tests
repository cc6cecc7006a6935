import ../rules/face { busy_face, defect_at, grown_face }
import ../rules/layout { layout_with }
import ../rules/loops { Tally }

type Place = Int where 0 <= it < 36

test "a loop's marks are the steps that the panel counts" (corners: List<(Place, Place)>) {
  set_time_limit(2m)
  face = busy_face()
  walk = Loop.through(corners.map(((column, row)) => Site.of_cell(column, row))) else return
  climbs = Trail.new(walk, face).strides.items().map(stride => stride.climb.to_int_clamped())
  marked = Tally {
    up: climbs.sum(climb => max(climb, 0)),
    down: climbs.sum(climb => max(-climb, 0)),
  }

  expect marked == walk.count_steps(face.layers_along(walk).items(), face.layout.defects)
}

test "a mark sits where its step is halfway across the cell" {
  face = grown_face(layout_with(defects: [defect_at(2, 17, 1)]), 1)
  (top, bottom) = (Site.of_cell(30, 12), Site.of_cell(30, 24))
  walk = Loop.through([top, bottom]) else panic("it has corners")
  marked = Trail.new(walk, face).strides.items().filter(stride => stride.climb != 0)
  expect marked.map(stride => stride.climb) == [-1, 1]

  // The cell below the seam has grown a third of a layer, so the step is three quarters of the way
  // to it.
  along = marked.map(stride => (stride.crossing.y - stride.from.y) / (stride.to.y - stride.from.y))
  expect (along[0] - 0.75).abs() < 0.01 and (along[1] - 0.25).abs() < 0.01
}

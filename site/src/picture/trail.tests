import ../rules/face { busy_face }
import ../rules/loops { Tally }

type Place = Int where 0 <= it < 36

test "a loop's marks are the steps that the panel counts" (corners: List<(Place, Place)>) {
  set_time_limit(2m)
  face = busy_face()
  walk = Loop.through(corners.map(((column, row)) => Site.of_cell(column, row))) else return
  climbs = Trail.new(walk, face).strides.items().map(stride => stride.climb.to_int_clamped())
  marked = Tally {
    up: climbs.sum(climb => max(climb, 0)),
    down: climbs.sum(climb => max(-climb, 0)),
  }

  expect marked == walk.count_steps(face.layers_along(walk).items(), face.layout.defects)
}

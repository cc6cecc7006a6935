import shading { vec2 }
import ../rules/face { busy_face, defect_at, face_with_wall, grown_face }
import ../rules/layout { layout_with }
import ../rules/loops { Tally }
import ./eye { Seen, Shade }

const window = Camera2d { top_left: vec2(-999, -999), size: vec2(2000, 2000) }

type Place = Int where 0 <= it < 36

test "a loop's marks are the steps that the panel counts" (corners: List<(Place, Place)>) {
  set_time_limit(2m)
  face = busy_face()
  walk = Loop.through(corners.map(((column, row)) => Site.of_cell(column, row))) else return

  // A mark counts as the number on its tag, or as one if it has none.
  tags = Trail.new(walk, face, 4, window).tags.items()
  climbs = tags.map(tag => Int(if tag.reach.x > 0 { tag.climb } else { tag.climb.clamp(-1, 1) }))
  marked = Tally {
    up: climbs.sum(climb => max(climb, 0)),
    down: climbs.sum(climb => max(-climb, 0)),
  }

  expect marked == walk.count_steps(face.layers_along(walk).items(), face.layout.defects)
}

test "a mark sits where its step is halfway across the cell" {
  face = grown_face(layout_with(defects: [defect_at(2, 17, 1)]), 1)
  (top, bottom) = (Site.of_cell(30, 12), Site.of_cell(30, 24))
  walk = Loop.through([top, bottom]) else panic("it has corners")
  marked = strides_of(walk, face).items().filter(stride => stride.climb != 0)
  expect marked.map(stride => stride.climb) == [-1, 1]

  // The cell below the seam has grown a third of a layer, so the step is three quarters of the way
  // to it.
  along = marked.map(stride => (stride.crossing.y - stride.from.y) / (stride.to.y - stride.from.y))
  expect (along[0] - 0.75).abs() < 0.01 and (along[1] - 0.25).abs() < 0.01
}

// ## Reading the marks

// A cell is a pixel here, and a mark has the size that it has in a window 700 pixels high.
fn painted(strides: [Stride], k: Size, at: Vec2, ground: Rgb) -> Rgb {
  (stride, tag) = (strides[k], Tag.new(strides, k, 11, window))
  var color = ground
  for layer in [
    tag.tie(at, 11, 1),
    mark((at - stride.crossing) / 5, stride.climb, 0.2),
    tag.face(at, 11, 1),
  ] {
    color = color.mix(layer.rgb(), layer.a)
  }

  color
}

// What a person would make of the mark on a loop's stride `k`, if it had no others near it.
fn read_mark(strides: [Stride], k: Size, ground: Rgb) -> Seen {
  corner = strides[k].crossing.map(F32.floor) - vec2(62, 32)
  eye.read_marks(List.filled_by(64, y => List.filled_by(124, x => {
    color = painted(strides, k, corner + vec2(F32(x), F32(y)), ground).to_srgb() * 255
    Shade { r: color.r.to_int_clamped(), g: color.g.to_int_clamped(), b: color.b.to_int_clamped() }
  })))
}

fn mark_of(steps: Int) -> Seen {
  Seen {
    ups: if steps > 0 { 1 } else { 0 },
    downs: if steps < 0 { 1 } else { 0 },
    numbers: if steps.abs() > 1 { [steps] } else { [] },
  }
}

// The loop goes up the wall on its south side, and comes down on its north.
fn expect_marks_at_wall(layers: Size, ground: Rgb) {
  corners = [(10, 10), (10, 26), (26, 26), (26, 10)].map(((x, y)) => Site.of_cell(x, y))
  walk = Loop.through(corners) else panic("it has corners")
  strides = strides_of(walk, face_with_wall(layers)).items()
  marked = List.filled_by(strides.size, k => k).filter(k => strides[k].climb != 0)
  expect marked.map(k => read_mark(strides, k, ground)) == [mark_of(layers), mark_of(-layers)]
}

test "the mark at a wall shows every digit of its height" {
  for layers in [1, 2, 12, 105, 1000, 1_234_567_890] { expect_marks_at_wall(layers, black) }
}

// No cell can hold more layers than this.
type Layers = Int where 1 <= it <= 1_759_218_603
type Cut = Int where 0 <= it <= 9

// Cutting digits off a height makes short numbers as likely as long ones.
test "a mark reads as the steps that it stands for, on any ground" (
  layers: Layers,
  cut: Cut,
  lightness: u8,
) {
  set_time_limit(10m)
  expect_marks_at_wall(max(layers / 10.pow(cut), 1), gray(F32(lightness) / 255))
}

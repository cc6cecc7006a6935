import math { tau }
import shading { Rgb, direction, gray }
import ../rules/fixtures { SmallIndex, busy_face, face_with_wall }
import ../rules/lattice { Site }
import ../rules/loops { Loop, Tally }
import ./eye { Seen, Shade }
import ./trail { Trail }

const window = Camera2d { top_left: vec2(-500, -500), size: vec2(1000, 1000) }

// A straight piece of a line, whose marks are a cell apart and climb these many steps.
fn marks_along(start: Vec2, degrees: Int, climbs: [i32]) -> List<Mark> {
  way = direction(F32(degrees) * tau / 360)
  List.filled_by(climbs.size + 8, k => {
    climb = if 4 <= k < climbs.size + 4 { climbs[k - 4] } else { 0 }
    Mark { at: start + way * F32(k), climb, heading: way }
  })
}

fn tags_of(marks: [Mark]) -> List<Tag> {
  List.filled_by(marks.size, k => Tag.new(marks, k, 4, window)).filter(tag => tag.reach.x > 0)
}

fn Tag.meets(self, center: Vec2, reach: Vec2) -> Bool {
  gap = (center - @center).map(abs) - @reach - reach
  gap.x < 0 and gap.y < 0
}

type Climb = i32 where -2000 <= it <= 2000
type Climbs = List<Climb> where it.size <= 6

test "six marks side by side each have their own tag, clear of the rest" (
  degrees: u16,
  crowd: Climbs,
) {
  marks = marks_along(Vec2.zero(), degrees, crowd.map(climb => i32(climb)))
  tags = tags_of(marks)
  expect tags.map(tag => tag.climb)
    == crowd.filter(climb => climb.abs() > 1).map(climb => i32(climb))
  for k, tag in tags {
    expect not tags[..k].any(other => tag.meets(other.center, other.reach))
    expect not marks.any(mark => tag.meets(mark.at, vec2(1, 1)))
  }
}

test "a mark at the window's edge has its whole tag inside, and one well beyond it has none there" {
  for x in [F32(499), 501] {
    inner = tags_of(marks_along(vec2(x, 0), 270, [105]))[0]
    expect inner.center.x + inner.reach.x < 500.01
  }

  outer = tags_of(marks_along(vec2(505, 0), 270, [105]))[0]
  expect outer.center.x - outer.reach.x > 500
}

test "a loop's marks are the steps that the panel counts" (
  corners: List<(SmallIndex, SmallIndex)>,
) {
  set_time_limit(2m)
  face = busy_face()
  walk = Loop.through(corners.map(((column, row)) => Site.of_cell(column, row))) else return

  // A mark counts as the number on its tag, or as one if it has none.
  tags = TaggedMarks.new(Trail.new(walk).marks_on(face), 4, window).tags.items()
  climbs = tags.map(tag => Int(if tag.reach.x > 0 { tag.climb } else { tag.climb.clamp(-1, 1) }))
  marked = Tally {
    up: climbs.sum(climb => max(climb, 0)),
    down: climbs.sum(climb => max(-climb, 0)),
  }

  expect marked == walk.count_steps(face.layers_along(walk).items(), face.layout.defects)
}

// ## Reading the marks

// A cell is a pixel here, and a mark has the size that it has in a window 700 pixels high.
fn painted(marks: [Mark], k: Size, at: Vec2, ground: Rgb) -> Rgb {
  (mark, tag) = (marks[k], Tag.new(marks, k, 11, window))
  var color = ground
  for layer in [
    tag.tie(at, 11, 1),
    triangle((at - mark.at) / 5, mark.climb, 0.2),
    tag.face(at, 11, 1),
  ] {
    color = color.mix(layer.rgb(), layer.a)
  }

  color
}

// What a person would make of the mark `k` of a line, if it had no others near it.
fn read_mark(marks: [Mark], k: Size, ground: Rgb) -> Seen {
  corner = marks[k].at.map(F32.floor) - vec2(62, 32)
  eye.read_marks(List.filled_by(64, y => List.filled_by(124, x => {
    color = painted(marks, k, corner + vec2(F32(x), F32(y)), ground).to_srgb() * 255
    Shade { r: color.r.to_int_clamped(), g: color.g.to_int_clamped(), b: color.b.to_int_clamped() }
  })))
}

fn seen_for(steps: Int) -> Seen {
  Seen {
    ups: if steps > 0 { 1 } else { 0 },
    downs: if steps < 0 { 1 } else { 0 },
    numbers: if steps.abs() > 1 { [steps] } else { [] },
  }
}

// The loop goes up the wall on its south side, and comes down on its north.
fn expect_marks_at_wall(layers: Size, ground: Rgb) {
  corners = [(10, 10), (10, 26), (26, 26), (26, 10)].map(((x, y)) => Site.of_cell(x, y))
  walk = Loop.through(corners) else panic("it has corners")
  marks = Trail.new(walk).marks_on(face_with_wall(layers)).items()
  marked = List.filled_by(marks.size, k => k).filter(k => marks[k].climb != 0)
  expect marked.map(k => read_mark(marks, k, ground)) == [seen_for(layers), seen_for(-layers)]
}

test "the mark at a wall shows every digit of its height" {
  for layers in [1, 2, 12, 105, 1000, 1_234_567_890] { expect_marks_at_wall(layers, black) }
}

// No cell can hold more layers than this.
type Layers = Int where 1 <= it <= 1_759_218_603
type Cut = Int where 0 <= it <= 9

// Cutting digits off a height makes short numbers as likely as long ones.
test "a mark reads as the steps that it stands for, on any ground" (
  layers: Layers,
  cut: Cut,
  lightness: u8,
) {
  set_time_limit(10m)
  expect_marks_at_wall(max(layers / 10.pow(cut), 1), gray(F32(lightness) / 255))
}

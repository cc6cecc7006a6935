// Draws the marks of a loop or a ruler. One that stands for several steps has their number, on a
// tag that's tied to it. Tags stand off to the side of the line, so that they leave its marks in
// view.
import gpu
import graphics { RenderPass }
import shading { Camera2d, Quad, Rgba, Vec2, abs, black, vec2 }
import ./digits
import ./marks { Mark, color_of, triangle }
import ./shapes { distance_to_line, inside }

// The marks along one line, in order. `digit_height` is in cells.
pub type TaggedMarks { tags: gpu.Buffer<Tag>, digit_height: F32 }

pub fn TaggedMarks.new(
  marks: gpu.Buffer<Mark>,
  digit_height: F32,
  camera: Camera2d,
) -> TaggedMarks {
  tags = gpu.Buffer.filled_by(marks.size, k => Tag.new(marks.items(), k, digit_height, camera))
  TaggedMarks { tags, digit_height }
}

// `unit` is the size of a triangle in cells. The ties go under them.
pub fn TaggedMarks.draw_triangles(self, edit pass: RenderPass, unit: F32, pixel_size: F32) {
  pass.draw_quads(
    @tags,
    :alpha,
    tag => Quad.stroke(tag.mark, tag.center, tag.reach.y / 2),
    (pixel, tag) => tag.tie(pixel.position_2d(), @digit_height, pixel_size),
  )
  pass.draw_quads(
    @tags,
    :alpha,
    tag => Quad.square(tag.mark, if tag.climb == 0 { 0 } else { unit * 2 }),
    (pixel, tag) => triangle((pixel.position_2d() - tag.mark) / unit, tag.climb, pixel_size / unit),
  )
}

pub fn TaggedMarks.draw_numbers(self, edit pass: RenderPass, pixel_size: F32) {
  pass.draw_quads(
    @tags,
    :alpha,
    tag => Quad.rectangle(tag.center, tag.reach * 2.2, 0),
    (pixel, tag) => tag.face(pixel.position_2d(), @digit_height, pixel_size),
  )
}

// ## One tag

// Close tags take turns on the two sides of the line, and stand up to three deep on each.
const lanes = 6

// A lane is a little over two reaches wide, so that two numbers side by side don't read as one.
const lane_width: F32 = 2.6

// These are in heights of a digit.
const margin = vec2(0.2, 0.32)
const tie_length: F32 = 0.85

// `reach` is half of its size, and is zero if the mark needs no tag.
data Tag { mark: Vec2, climb: i32, center: Vec2, reach: Vec2 }

// The tag for a line's mark `k`, with digits that are `height` cells high.
fn Tag.new(marks: [Mark], k: Size, height: F32, camera: Camera2d) -> Tag {
  (mark, climb) = (marks[k].at, marks[k].climb)
  if not needs_tag(climb) { return Tag { mark, climb, center: mark, reach: Vec2.zero() } }

  (reach, crowd) = (reach_of(climb, height), crowd_before(marks, k, height))
  var outward = side_of(marks[k])
  if outward.dot(side_of(marks[crowd.first])) < 0 { outward = -outward }
  if crowd.size % 2 == 1 { outward = -outward }

  clearance = reach + crowd.widest * (lane_width * F32(crowd.size % lanes / 2))
  center = mark + outward * (tie_length * height + outward.map(abs).dot(clearance))

  // A mark at the edge of the window has its whole tag inside, even if it only just shows itself.
  (low, high) = (camera.top_left, camera.top_left + camera.size)
  is_in_view = (mark.max(low).min(high) - mark).length() < height
  kept_inside = center.max(low + reach).min(high - reach)
  Tag { mark, climb, center: if is_in_view { kept_inside } else { center }, reach }
}

fn needs_tag(climb: i32) -> Bool { climb.abs() > 1 }

// A chain of earlier tags, each of which could get in the way of the next. `first` is the mark that
// it starts at, and `widest` is the greatest reach.
data Crowd { size: Size, first: Size, widest: Vec2 }

fn crowd_before(marks: [Mark], k: Size, height: F32) -> Crowd {
  var crowd = Crowd { size: 0, first: k, widest: reach_of(marks[k].climb, height) }
  for other in reverse 0..k {
    if not needs_tag(marks[other].climb) { continue }
    (at, widest) = (marks[other].at, crowd.widest.max(reach_of(marks[other].climb, height)))
    apart = min((at - marks[k].at).length(), (at - marks[crowd.first].at).length())
    if apart < 2 * widest.length() { crowd = Crowd { size: crowd.size + 1, first: other, widest } }
  }

  crowd
}

fn reach_of(climb: i32, height: F32) -> Vec2 {
  (vec2(digits.width(climb.abs()), 1) / 2 + margin) * height
}

// The way to the right of the line, which for a loop is the way out.
fn side_of(mark: Mark) -> Vec2 {
  along = mark.heading
  if along.length() < 0.01 { vec2(1, 0) } else { vec2(-along.y, along.x) / along.length() }
}

fn Tag.tie(self, at: Vec2, height: F32, pixel_size: F32) -> Rgba {
  away = distance_to_line(at, @mark, @center)
  black.mix(color_of(@climb), inside(away - 0.06 * height, pixel_size))
    .with_alpha(inside(away - 0.17 * height, pixel_size))
}

// The digits are on black, which sets them off from any ground.
fn Tag.face(self, at: Vec2, height: F32, pixel_size: F32) -> Rgba {
  corner = 0.35 * height
  outside =
    ((at - @center).map(abs) - @reach + vec2(corner, corner)).max(Vec2.zero()).length() - corner
  ink = inside(
    (digits.distance_to(@climb.abs(), (at - @center) / height) - 0.08) * height,
    pixel_size,
  )
  black.mix(color_of(@climb), ink).with_alpha(inside(outside, pixel_size))
}

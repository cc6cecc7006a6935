// The number of steps that a mark stands for, on a tag that's tied to it. Tags stand off to the
// side of the loop, so that they leave its marks in view.
import shading { Camera2d, Rgba, Vec2, abs, black, vec2 }
import ./digits
import ./shapes { distance_to_line, inside }
import ./trail { Stride }

// Close tags take turns on the two sides of the loop, and stand up to three deep on each.
const lanes = 6

// A lane is a little over two reaches wide, so that two numbers side by side don't read as one.
const lane_width: F32 = 2.6

// These are in heights of a digit.
const margin = vec2(0.2, 0.32)
const tie_length: F32 = 0.85

// `reach` is half of its size, and is zero if the mark needs no tag.
pub data Tag { mark: Vec2, climb: i32, center: Vec2, reach: Vec2 }

// The tag for a loop's stride `k`, with digits that are `height` cells high.
pub fn Tag.new(strides: [Stride], k: Size, height: F32, camera: Camera2d) -> Tag {
  (mark, climb) = (strides[k].crossing, strides[k].climb)
  if not needs_tag(climb) { return Tag { mark, climb, center: mark, reach: Vec2.zero() } }

  (reach, crowd) = (reach_of(climb, height), crowd_before(strides, k, height))
  var outward = side_of(strides, k)
  if outward.dot(side_of(strides, crowd.first)) < 0 { outward = -outward }
  if crowd.size % 2 == 1 { outward = -outward }

  clearance = reach + crowd.widest * (lane_width * F32(crowd.size % lanes / 2))
  center = mark + outward * (tie_length * height + outward.map(abs).dot(clearance))

  // A mark at the edge of the window has its whole tag inside, even if it only just shows itself.
  (low, high) = (camera.top_left, camera.top_left + camera.size)
  is_in_view = (mark.max(low).min(high) - mark).length() < height
  kept_inside = center.max(low + reach).min(high - reach)
  Tag { mark, climb, center: if is_in_view { kept_inside } else { center }, reach }
}

fn needs_tag(climb: i32) -> Bool { climb.abs() > 1 }

// A chain of earlier tags, each of which could get in the way of the next. `first` is the stride
// that it starts at, and `widest` is the greatest reach.
data Crowd { size: Size, first: Size, widest: Vec2 }

fn crowd_before(strides: [Stride], k: Size, height: F32) -> Crowd {
  var crowd = Crowd { size: 0, first: k, widest: reach_of(strides[k].climb, height) }
  for other in reverse 0..k {
    if not needs_tag(strides[other].climb) { continue }
    (at, widest) =
      (strides[other].crossing, crowd.widest.max(reach_of(strides[other].climb, height)))
    apart = min((at - strides[k].crossing).length(), (at - strides[crowd.first].crossing).length())
    if apart < 2 * widest.length() { crowd = Crowd { size: crowd.size + 1, first: other, widest } }
  }

  crowd
}

fn reach_of(climb: i32, height: F32) -> Vec2 {
  (vec2(digits.width(climb.abs()), 1) / 2 + margin) * height
}

// The way out of the loop. It's taken over several strides, since each one zigzags.
fn side_of(strides: [Stride], k: Size) -> Vec2 {
  along = strides[(k + 2) % strides.size].to - strides[(k - 2).floor_mod(strides.size)].from
  if along.length() < 0.01 { vec2(1, 0) } else { vec2(-along.y, along.x) / along.length() }
}

pub fn Tag.tie(self, at: Vec2, height: F32, pixel_size: F32) -> Rgba {
  away = distance_to_line(at, @mark, @center)
  black.mix(trail.color_of(@climb), inside(away - 0.06 * height, pixel_size))
    .with_alpha(inside(away - 0.17 * height, pixel_size))
}

// The digits are on black, which sets them off from any ground.
pub fn Tag.face(self, at: Vec2, height: F32, pixel_size: F32) -> Rgba {
  corner = 0.35 * height
  outside =
    ((at - @center).map(abs) - @reach + vec2(corner, corner)).max(Vec2.zero()).length() - corner
  ink = inside(
    (digits.distance_to(@climb.abs(), (at - @center) / height) - 0.08) * height,
    pixel_size,
  )
  black.mix(trail.color_of(@climb), ink).with_alpha(inside(outside, pixel_size))
}

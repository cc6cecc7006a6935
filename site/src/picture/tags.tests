import math { tau }
import shading { direction }

const window = Camera2d { top_left: vec2(-500, -500), size: vec2(1000, 1000) }

// A straight piece of a loop, whose strides are each one long and climb these many steps.
fn strides_along(start: Vec2, degrees: Int, climbs: [i32]) -> List<Stride> {
  way = direction(F32(degrees) * tau / 360)
  List.filled_by(climbs.size + 8, k => {
    from = start + way * F32(k)
    climb = if 4 <= k < climbs.size + 4 { climbs[k - 4] } else { 0 }
    Stride { from, to: from + way, index: F32(k), climb, crossing: from }
  })
}

fn tags_of(strides: [Stride]) -> List<Tag> {
  List.filled_by(strides.size, k => Tag.new(strides, k, 4, window)).filter(tag => tag.reach.x > 0)
}

fn Tag.meets(self, center: Vec2, reach: Vec2) -> Bool {
  gap = (center - @center).map(abs) - @reach - reach
  gap.x < 0 and gap.y < 0
}

type Climb = i32 where -2000 <= it <= 2000
type Climbs = List<Climb> where it.size <= 6

test "six marks side by side each have their own tag, clear of the rest" (
  degrees: u16,
  crowd: Climbs,
) {
  strides = strides_along(Vec2.zero(), degrees, crowd.map(climb => i32(climb)))
  tags = tags_of(strides)
  expect tags.map(tag => tag.climb)
    == crowd.filter(climb => climb.abs() > 1).map(climb => i32(climb))
  for k, tag in tags {
    expect not tags[..k].any(other => tag.meets(other.center, other.reach))
    expect not strides.any(stride => tag.meets(stride.crossing, vec2(1, 1)))
  }
}

test "a mark at the window's edge has its whole tag inside, and one well beyond it has none there" {
  for x in [F32(499), 501] {
    inner = tags_of(strides_along(vec2(x, 0), 270, [105]))[0]
    expect inner.center.x + inner.reach.x < 500.01
  }

  outer = tags_of(strides_along(vec2(505, 0), 270, [105]))[0]
  expect outer.center.x - outer.reach.x > 500
}

// The third rule is stated with `is_crossed_by`, so this file ties that to plain geometry, and
// shows that a fence of narrow gaps has no leaks. It has no code.
import ./dirt { Gap }
import ./ground { true_link }
import ./lattice { Direction, Extent, Site, Spot }
import ./layout { Layout }

// ## Going through a gap

// Whether the point that's `walked / whole` of the way along a stride is also `along / whole` of
// the way across a gap. A spot is half a row below its y.
spec fn meets(gap: Gap, from: Site, to: Site, walked: Int, along: Int, whole: Int) -> Bool {
  (x, y) = (from.x - gap.from.x, 2 * from.y - 2 * gap.from.y - 1)
  whole > 0
    and 0 <= walked <= whole
    and 0 <= along <= whole
    and x * whole + (to.x - from.x) * walked == (gap.to.x - gap.from.x) * along
    and y * whole + 2 * (to.y - from.y) * walked == 2 * (gap.to.y - gap.from.y) * along
}

// A stride that meets the line between two specks goes through their gap, unless it only starts or
// ends on that line.
pub proof fn meeting_is_crossing(
  gap: Gap,
  from: Site,
  to: Site,
  walked: Int,
  along: Int,
  whole: Int,
) {
  claim if from.is_next_to(to)
      and meets(gap, from, to, walked, along, whole)
      and 0 < walked < whole {
    gap.is_crossed_by(from, to)
  }

  if from.is_next_to(to) and meets(gap, from, to, walked, along, whole) and 0 < walked < whole {
    spec (start, end) = (side_of(gap, from), side_of(gap, to))
    spec (first, second) = (side_of_stride(gap.from, from, to), side_of_stride(gap.to, from, to))
    parting_is_crossing(gap, from, to)

    // The meeting point is on both lines, so each pair of ends has to be on opposite sides.
    prove first != 0 and second != 0 and second - first == start - end
    prove start * (whole - walked) + end * walked == 0
    prove first * (whole - along) + second * along == 0
  }
}

// No other stride does.
pub proof fn crossing_is_meeting(gap: Gap, from: Site, to: Site) {
  claim if from.is_next_to(to) and gap.is_crossed_by(from, to) {
    any walked: Int, along: Int, whole: Int { meets(gap, from, to, walked, along, whole) }
  }

  if from.is_next_to(to) and gap.is_crossed_by(from, to) { parting_is_meeting(gap, from, to) }
}

// The sign of this says which side of a gap's line a site is on.
spec fn side_of(gap: Gap, site: Site) -> Int {
  2 * (gap.to.y - gap.from.y) * (site.x - gap.from.x)
    - (gap.to.x - gap.from.x) * (2 * site.y - 2 * gap.from.y - 1)
}

spec fn side_of_stride(spot: Spot, from: Site, to: Site) -> Int {
  2 * (to.y - from.y) * (spot.x - from.x) - (to.x - from.x) * (2 * spot.y + 1 - 2 * from.y)
}

// A site on a gap's line counts as being east of it.
spec fn is_left_of(gap: Gap, site: Site) -> Bool {
  side_of(gap, site) > 0 or (side_of(gap, site) == 0 and gap.to.y > gap.from.y)
}

// Each one's line has the other's ends on different sides.
spec fn are_parted(gap: Gap, from: Site, to: Site) -> Bool {
  is_left_of(gap, from) != is_left_of(gap, to)
    and (side_of_stride(gap.from, from, to) > 0) != (side_of_stride(gap.to, from, to) > 0)
}

proof fn parting_is_meeting(gap: Gap, from: Site, to: Site) {
  require from.is_next_to(to) and are_parted(gap, from, to)

  spec (start, end) = (side_of(gap, from), side_of(gap, to))
  claim meets(
    gap,
    from,
    to,
    start.abs(),
    side_of_stride(gap.from, from, to).abs(),
    (start - end).abs(),
  )
}

// So the test of boxes in `is_crossed_by` never changes its answer.
proof fn parting_is_crossing(gap: Gap, from: Site, to: Site) {
  require from.is_next_to(to)
  claim gap.is_crossed_by(from, to) == are_parted(gap, from, to)

  prove side_of_stride(gap.from, from, to) != 0 and side_of_stride(gap.to, from, to) != 0

  if are_parted(gap, from, to) {
    parting_is_meeting(gap, from, to)
    spec (walked, whole) = (side_of(gap, from).abs(), (side_of(gap, from) - side_of(gap, to)).abs())
    spec along = side_of_stride(gap.from, from, to).abs()
    ranges_overlap(from.x - gap.from.x, to.x - from.x, gap.to.x - gap.from.x, walked, along, whole)
    ranges_overlap(
      2 * from.y - 2 * gap.from.y - 1,
      2 * (to.y - from.y),
      2 * (gap.to.y - gap.from.y),
      walked,
      along,
      whole,
    )
  }
}

proof fn ranges_overlap(start: Int, stride: Int, span: Int, walked: Int, along: Int, whole: Int) {
  require whole > 0 and 0 <= walked <= whole and 0 <= along <= whole
  require start * whole + stride * walked == span * along
  claim max(start, start + stride) >= min(0, span) and min(start, start + stride) <= max(0, span)
}

// ## Fences

// The harm would be a step that leaked into a fenced pit. An open way never leads from one side of
// a fence to the other, whatever its shape and wherever it is.
pub proof fn fences_have_no_leaks(
  posts: [Spot],
  layout: Layout,
  extent: Extent,
  site: Site,
  direction: Direction,
) {
  claim if is_fence(posts, layout) and true_link(site, direction, layout, extent).is_open {
    site.neighbor(direction, extent) is some(other)
      and turns_around(posts, posts.size, site) == turns_around(posts, posts.size, other)
  }

  other = site.neighbor(direction, extent) else return
  if not is_fence(posts, layout) or not true_link(site, direction, layout, extent).is_open {
    return
  }

  prove every i in 1..posts.size {
    not Gap { from: posts[i - 1], to: posts[i] }.is_crossed_by(site, other)
  } by {
    any_narrow_gap_bars(Gap { from: posts[i - 1], to: posts[i] }, layout, site, other)
  }

  first_gaps(posts, posts.size, site, other)
}

// A fence goes from speck to speck and back to the first, and all of its gaps are too narrow.
spec fn is_fence(posts: [Spot], layout: Layout) -> Bool {
  posts.size > 0
    and posts[0] == posts[posts.size - 1]
    and every post in posts { layout.specks.has(post) }
    and every i in 1..posts.size {
      not Gap { from: posts[i - 1], to: posts[i] }.is_wide_enough(layout.supply)
    }
}

// How many times a fence's first `count` posts go clockwise around a site.
spec fn turns_around(posts: [Spot], count: Int, site: Site) -> Int {
  require count <= posts.size

  if count <= 1 { return 0 }
  turns_around(posts, count - 1, site)
    + passes_east(Gap { from: posts[count - 2], to: posts[count - 1] }, site)
}

// That tells the inside from the outside, as a box shows.
pub proof fn a_box_has_an_inside(top_left: Spot, bottom_right: Spot, site: Site) {
  spec (left, top, right, bottom) = (top_left.x, top_left.y, bottom_right.x, bottom_right.y)
  spec posts = [
    top_left,
    Spot { x: right, y: top },
    bottom_right,
    Spot { x: left, y: bottom },
    top_left,
  ]
  claim if left < right and top < bottom {
    turns_around(posts, 5, site)
      == if left <= site.x < right and top < site.y <= bottom { 1 } else { 0 }
  }
}

proof fn any_narrow_gap_bars(gap: Gap, layout: Layout, from: Site, to: Site) {
  require layout.specks.has(gap.from) and layout.specks.has(gap.to)
  claim if gap.is_crossed_by(from, to) and not gap.is_wide_enough(layout.supply) {
    dirt.is_barred(layout.specks, layout.supply, from, to)
  }

  dirt.gaps_are_the_same_both_ways(gap, from, to)
}

proof fn first_gaps(posts: [Spot], count: Int, from: Site, to: Site) {
  require 1 <= count <= posts.size and from.is_next_to(to)
  require every i in 1..posts.size {
    not Gap { from: posts[i - 1], to: posts[i] }.is_crossed_by(from, to)
  }

  claim turns_around(posts, count, to) - turns_around(posts, count, from)
    == is_passed(posts[0], from, to) - is_passed(posts[count - 1], from, to)

  if count > 1 {
    first_gaps(posts, count - 1, from, to)
    one_gap(Gap { from: posts[count - 2], to: posts[count - 1] }, from, to)
  }
}

// This is 1 for a gap that passes due east of a site going down, and -1 for one that goes up.
spec fn passes_east(gap: Gap, site: Site) -> Int {
  if gap.from.y < site.y <= gap.to.y and side_of(gap, site) < 0 { return 1 }
  if gap.to.y < site.y <= gap.from.y and side_of(gap, site) > 0 { return -1 }
  0
}

// A stride that changes rows passes the row of spots between them. This counts one that's east of
// it.
spec fn is_passed(spot: Spot, from: Site, to: Site) -> Int {
  if spot.y == min(from.y, to.y) and 2 * spot.x > from.x + to.x { to.y - from.y } else { 0 }
}

// Unless a stride goes through a gap, that gap's count only changes as its ends are passed. Around
// a closed fence, each post is the end of one gap and the start of the next, so those cancel out.
proof fn one_gap(gap: Gap, from: Site, to: Site) {
  require from.is_next_to(to) and not gap.is_crossed_by(from, to)
  claim passes_east(gap, to) - passes_east(gap, from)
    == is_passed(gap.from, from, to) - is_passed(gap.to, from, to)

  parting_is_crossing(gap, from, to)
  spec (first, second) = (side_of_stride(gap.from, from, to), side_of_stride(gap.to, from, to))
  spec (start, end) = (side_of(gap, from), side_of(gap, to))
  prove first != 0 and second != 0 and second - first == start - end
  if from.y != to.y {
    spec row = min(from.y, to.y)
    spec (above, below) = (row - gap.from.y, gap.to.y - row)
    prove (from.y - to.y) * (start + end) == 2 * (first * below + second * above)
    keeps_sign(first, below)
    keeps_sign(second, above)
  }
}

proof fn keeps_sign(a: Int, times: Int) {
  claim if times > 0 {
    if a > 0 { a * times >= a } else { a * times <= a }
  }

  claim if times < 0 {
    if a > 0 { a * times <= -a } else { a * times >= -a }
  }
}

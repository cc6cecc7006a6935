// Where a drag of dirt leaves its specks. Every place that it goes over is left guarded by one, and
// the guards of places that are side by side are too close for the usual vapor. So it doesn't
// matter where drags begin, end or meet, or which specks were there first.
import ./dirt { Gap }
import ./distances { are_closer_than, true_squared_half_cells }
import ./lattice { Spot }
import ./layout { Layout, is_within_reach }

// A speck is dropped where the drag is six cells from any other, and slides on with it for about
// five more.
const guard_half_cells = 12
const slide_half_cells = 11

// The drag that's under way. `slid_over` has the places where its newest speck has been, and is
// empty once that has stopped. So the fence is always complete, and a drag can end in any way.
pub type Fence { slid_over: List<Spot> = [] }
  claim every place in @slid_over { is_near(@slid_over[@slid_over.size - 1], place) }

pub fn Fence.new() -> Fence {
  claim result.slid_over.is_empty()

  Fence {}
}

// The drag has come to a spot.
pub fn Fence.extend(edit self, edit layout: Layout, spot: Spot) {
  claim if fails { layout.specks.size == 150 } else { @guards(layout.specks, spot) }
  claim every place: Spot {
    if (old self).guards(old layout.specks, place) { @guards(layout.specks, place) }
  }

  // Only its own newest speck ever moves, and only to where the drag is.
  claim @settled(layout.specks).starts_with((old self).settled(old layout.specks))
  claim every speck in layout.specks { speck == spot or (old layout.specks).has(speck) }
  claim layout.specks.size >= old layout.specks.size
  claim layout.defects == old layout.defects

  if @can_slide(layout, spot) {
    layout.move_last_speck(spot)
    @slid_over.push(spot)
    return
  }

  @slid_over.clear()
  if layout.specks.any(speck => are_closer_than(guard_half_cells, speck, spot)) { return }

  layout.drop_speck(spot)
  @slid_over.push(spot)
}

// The newest speck goes on guarding every place where it has been, and keeps clear of the others.
fn Fence.can_slide(self, layout: Layout, spot: Spot) -> Bool {
  @is_sliding(layout.specks)
    and @slid_over.all(place => are_closer_than(slide_half_cells, place, spot))
    and not layout.specks[..layout.specks.size - 1].any(speck => is_within_reach(speck, spot))
}

// A link may open a scene in the middle of a drag, and the drag's speck is then gone.
fn Fence.is_sliding(self, specks: [Spot]) -> Bool {
  not @slid_over.is_empty() and @slid_over.last() == specks.last()
}

// ## What's proved

// The harm would be a gap in an outline, or dirt where the pointer never went. `path` has the spots
// of one drag, and this function is only for its proof.
pub fn dragged_over(before: Layout, path: [Spot]) -> Layout {
  claim result.specks.size == 150 or every place in path { is_guarded(result.specks, place) }
  claim result.specks.starts_with(before.specks)
  claim every speck in result.specks { before.specks.has(speck) or path.has(speck) }

  var layout = copy before, fence = Fence()
  for at, spot in path {
    invariant layout.specks.size == 150
      or every place in path[..at] { fence.guards(layout.specks, place) }
    invariant fence.settled(layout.specks).starts_with(before.specks)

    fence.extend(edit layout, spot) catch _ {}
  }

  layout
}

// Two places that are within two cells may be on one drag or on two. Either way, their guards have
// a gap that's shut.
pub proof fn guards_of_neighbors_are_joined(gap: Gap, here: Spot, there: Spot) {
  claim if is_near(gap.from, here)
      and true_squared_half_cells(here, there) <= 4 * 4
      and is_near(gap.to, there) {
    not gap.is_wide_enough(100)
  }

  three_legs(here.x - gap.from.x, there.x - here.x, gap.to.x - there.x)
  three_legs(here.y - gap.from.y, there.y - here.y, gap.to.y - there.y)
}

// This is the triangle inequality, for legs in the ratio 3 : 1 : 3.
proof fn three_legs(a: Int, b: Int, c: Int) {
  claim 3 * (a + b + c) * (a + b + c) <= 7 * (a * a + 3 * b * b + c * c)
}

// The specks that the drag won't move.
spec fn Fence.settled(self, specks: [Spot]) -> [Spot] {
  if @is_sliding(specks) { specks[..specks.size - 1] } else { specks }
}

// A place that stays guarded, wherever the drag goes next.
spec fn Fence.guards(self, specks: [Spot], place: Spot) -> Bool {
  is_guarded(@settled(specks), place) or (@is_sliding(specks) and @slid_over.has(place))
}

spec fn is_guarded(specks: [Spot], place: Spot) -> Bool {
  any speck in specks { is_near(speck, place) }
}

// Less than six cells apart.
spec fn is_near(a: Spot, b: Spot) -> Bool { true_squared_half_cells(a, b) < 12 * 12 }

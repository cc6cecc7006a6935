// Where a drag of dirt leaves its specks. Every place that it goes over is left guarded by one, and
// the guards of places that are side by side are too close for the usual vapor. So it doesn't
// matter where drags begin, end or meet, or which specks were there first.
import ./lattice { Spot }
import ./layout { Layout, is_within_reach, squared_distance }

// A speck is dropped where the drag is six cells from any other, and slides on with it for about
// five more. These are in half cells.
const guard_reach = 12
const slide_reach = 11

// The drag that's under way. `slid_over` has the places where its newest speck has been, and is
// empty once that has stopped. So the fence is always complete, and a drag can end in any way.
pub type Fence { slid_over: List<Spot> = [] }
  claim every place in @slid_over { is_near(@slid_over[@slid_over.size - 1], place) }

pub fn Fence.new() -> Fence {
  claim result.slid_over.is_empty()

  Fence {}
}

// The drag has come to a spot.
pub fn Fence.extend(edit self, edit layout: Layout, spot: Spot) {
  if @can_slide(layout, spot) {
    layout.move_last_speck(spot)
    @slid_over.push(spot)
    return
  }

  @slid_over.clear()
  if layout.specks.any(speck => squared_distance(speck, spot) < guard_reach * guard_reach) { return }
  layout.drop_speck(spot)
  @slid_over.push(spot)
}

// The newest speck goes on guarding every place where it has been, and keeps clear of the others.
fn Fence.can_slide(self, layout: Layout, spot: Spot) -> Bool {
  @is_sliding(layout.specks)
    and @slid_over.all(place => squared_distance(place, spot) < slide_reach * slide_reach)
    and not layout.specks[..layout.specks.size - 1].any(speck => is_within_reach(speck, spot))
}

// A link may open a scene in the middle of a drag, and the drag's speck is then gone.
fn Fence.is_sliding(self, specks: [Spot]) -> Bool {
  not @slid_over.is_empty() and @slid_over.last() == specks.last()
}

// ## What's proved

// Less than six cells apart. x is in half cells, and rows are √3 half cells apart.
spec fn is_near(a: Spot, b: Spot) -> Bool { spread(a, b) < 12 * 12 }

spec fn spread(a: Spot, b: Spot) -> Int {
  (a.x - b.x) * (a.x - b.x) + 3 * (a.y - b.y) * (a.y - b.y)
}

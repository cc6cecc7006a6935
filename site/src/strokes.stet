// Where a drag leaves its marks, however quickly the pointer moves. Positions are in cells.
import shading { Vec2 }
import ./places
import ./rules/dirt { Gap }
import ./rules/lattice { Spot }
import ./rules/layout { Layout }

// A loop or an eraser follows the pointer as closely as the lattice can, since a cell is large once
// the view is zoomed in.
const dab_spacing: F32 = 1

// The usual vapor shuts gaps of under 14 cells. A speck that's there already may be five cells
// beyond the place for the next, which only the shorter spacing leaves room for.
const speck_spacing: F32 = 11
const short_spacing: F32 = 8

// The dabs that follow the one at `from`, on the way to `to`.
pub fn dabs(from: Vec2, to: Vec2) -> List<Vec2> {
  count = ((to - from).length() / dab_spacing).floor().to_int_clamped(0, 1000)
  List.filled_by(count, k => toward(from, to, dab_spacing * F32(k + 1)))
}

// Carries a fence on from its last speck, and returns where it now ends. It goes by way of any
// speck that's already where it would drop one.
pub fn extend_fence(edit layout: Layout, from: Vec2, to: Vec2) -> Vec2 {
  var last = post_at(layout, from)
  while (to - places.of_spot(last)).length() >= speck_spacing {
    var next = post_at(layout, toward(places.of_spot(last), to, speck_spacing))
    if Gap { from: last, to: next }.is_wide_enough(100) {
      next = post_at(layout, toward(places.of_spot(last), to, short_spacing))
    }

    layout.drop_speck(next)
    last = next
  }

  places.of_spot(last)
}

fn post_at(layout: Layout, at: Vec2) -> Spot {
  spot = places.spot_near(at)
  layout.speck_at(spot) else spot
}

fn toward(from: Vec2, to: Vec2, distance: F32) -> Vec2 {
  from + (to - from).normalize_or_zero() * distance
}

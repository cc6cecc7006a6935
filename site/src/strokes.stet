// Where a drag leaves its marks, however quickly the pointer moves. Positions are in cells.
import shading { Vec2 }
import ./places
import ./rules/layout { Layout }

const dab_spacing: F32 = 3

// This is close enough to shut the gaps in the usual vapor.
const speck_spacing: F32 = 11

// The dabs that follow the one at `from`, on the way to `to`.
pub fn dabs(from: Vec2, to: Vec2) -> List<Vec2> {
  count = ((to - from).length() / dab_spacing).floor().to_int_clamped(0, 1000)
  List.filled_by(count, k => toward(from, to, dab_spacing * F32(k + 1)))
}

// Carries a fence on from its last speck, and returns where it now ends.
pub fn extend_fence(edit layout: Layout, from: Vec2, to: Vec2) -> Vec2 {
  var end = from
  while (to - end).length() >= speck_spacing {
    end = toward(end, to, speck_spacing)
    layout.drop_speck(places.spot_near(end))
  }

  end
}

fn toward(from: Vec2, to: Vec2, distance: F32) -> Vec2 {
  from + (to - from).normalize_or_zero() * distance
}

// Where a drag leaves its marks, however quickly the pointer moves. Positions are in cells.
import shading { Vec2 }
import ./places
import ./rules/lattice { Spot }

// A loop or an eraser follows the pointer as closely as the lattice can, since a cell is large once
// the view is zoomed in.
const dab_spacing: F32 = 1

// Spots are half a cell apart, and a fence shouldn't skip any.
const spot_spacing: F32 = 0.4

// The dabs that follow the one at `from`, on the way to `to`.
pub fn dabs(from: Vec2, to: Vec2) -> List<Vec2> {
  count = ((to - from).length() / dab_spacing).floor().to_int_clamped(0, 1000)
  List.filled_by(count, k => toward(from, to, dab_spacing * F32(k + 1)))
}

// The spots that a fence goes over, from one place right up to another.
pub fn spots(from: Vec2, to: Vec2) -> List<Spot> {
  legs = ((to - from).length() / spot_spacing).ceil().to_int_clamped(1, 2000)
  List.filled_by(legs + 1, k => places.spot_near(from.mix(to, F32(k) / F32(legs))))
}

fn toward(from: Vec2, to: Vec2, distance: F32) -> Vec2 {
  from + (to - from).normalize_or_zero() * distance
}

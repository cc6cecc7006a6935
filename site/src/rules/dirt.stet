// Specks of dirt, and the third rule: a step passes between two specks only when the gap is wide
// enough for the supply. A step has to bulge to get through, and leaner vapor can't bend it so far.
import ./atoms { Supply }
import ./lattice { Site, Spot }

pub const max_specks = 150
pub type Specks = List<Spot> where it.size <= max_specks

// A gap is wide enough when its width in cells, times the supply, comes to this.
pub const stiffness = 1400

pub data Gap { from: Spot, to: Spot }

// The width is squared to keep it whole. x is in half cells, and rows are √3 half cells apart.
pub fn Gap.is_wide_enough(self, supply: Supply) -> Bool {
  // The way across is so many half cells east and so many southeast. This is the law of cosines.
  spec southeast = 2 * (@to.y - @from.y)
  spec east = @to.x - @from.x - southeast / 2
  spec squared = east * east + east * southeast + southeast * southeast
  claim result == (squared * (supply * supply) >= 2800 * 2800)

  (across, down) = (@to.x - @from.x, @to.y - @from.y)
  (across * across + 3 * down * down) * (supply * supply) >= 4 * stiffness * stiffness
}

// The width in cells of the narrowest gap that a step can get through.
pub fn narrowest_gap(supply: Supply) -> F32 { F32(stiffness) / F32(supply) }

// Whether a stride goes between any two of the specks that are too close together.
pub spec fn is_barred(specks: [Spot], supply: Supply, from: Site, to: Site) -> Bool {
  any later in 0..specks.size {
    any earlier in 0..later {
      gap = Gap { from: specks[earlier], to: specks[later] }
      gap.is_crossed_by(from, to) and not gap.is_wide_enough(supply)
    }
  }
}

// Each gap between two of the specks that's too narrow for a step.
pub fn narrow_gaps(specks: [Spot], supply: Supply) -> List<Gap> {
  claim every from: Site, to: Site {
    result.any(gap => gap.is_crossed_by(from, to)) == is_barred(specks, supply, from, to)
  }

  var gaps = List<Gap>()
  for index, speck in specks {
    invariant every from: Site, to: Site {
      gaps.any(gap => gap.is_crossed_by(from, to)) == is_barred(specks[..index], supply, from, to)
    }

    candidates = specks[..index].map(earlier => Gap { from: earlier, to: speck })
    gaps.extend(candidates.filter(gap => not gap.is_wide_enough(supply)))
  }

  gaps
}

// Whether a stride goes between the two specks. It does if each pair's line parts the other pair,
// which can only happen if their boxes overlap.
pub fn Gap.is_crossed_by(self, from: Site, to: Site) -> Bool {
  (first, second) = (Point.of_spot(@from), Point.of_spot(@to))
  (start, end) = (Point.of_site(from), Point.of_site(to))
  overlap(start.x, end.x, first.x, second.x)
    and overlap(start.y, end.y, first.y, second.y)
    and start.is_left_of(first, second) != end.is_left_of(first, second)
    and first.is_left_of(start, end) != second.is_left_of(start, end)
}

fn overlap(a: Int, b: Int, c: Int, d: Int) -> Bool {
  max(a, b) >= min(c, d) and max(c, d) >= min(a, b)
}

// A scribble of dirt has thousands of narrow gaps. Most cells are far from it, and by asking this
// first they needn't look through them.
pub fn is_near_a_speck(specks: [Spot], site: Site) -> Bool {
  specks.any(speck => (speck.x - site.x).abs() <= 58 and (speck.y - site.y).abs() <= 34)
}

pub proof fn only_barred_near_specks(specks: [Spot], supply: Supply, from: Site, to: Site) {
  claim if from.is_next_to(to) and is_barred(specks, supply, from, to) {
    is_near_a_speck(specks, from)
  }

  prove every gap: Gap {
    gap.is_wide_enough(supply)
      or ((gap.to.x - gap.from.x).abs() < 56 and (gap.to.y - gap.from.y).abs() < 33)
  } by {
    richer_vapor_shuts_nothing(gap, 50, supply)
  }
}

// Here y counts half rows, so that sites and spots are both whole.
type Doubled = Int where 0 <= it < 4 * lattice.max_cells
data Point { x: Doubled, y: Doubled }

fn Point.of_site(site: Site) -> Point { Point { x: site.x, y: 2 * site.y } }

fn Point.of_spot(spot: Spot) -> Point { Point { x: spot.x, y: 2 * spot.y + 1 } }

// A point that's right on the line counts as being a hair to the east of it, or to the south of a
// level one. So a cell always belongs to one side, and two gaps never disagree about which.
fn Point.is_left_of(self, from: Point, to: Point) -> Bool {
  (across, down) = (to.x - from.x, to.y - from.y)
  leftward = down * (@x - from.x) - across * (@y - from.y)
  if leftward != 0 { leftward > 0 } else { down > 0 or (down == 0 and across < 0) }
}

// A gap that a lean supply can get through is never shut by a richer one.
pub proof fn richer_vapor_shuts_nothing(gap: Gap, lean: Supply, rich: Supply) {
  claim if lean <= rich and gap.is_wide_enough(lean) { gap.is_wide_enough(rich) }

  prove if lean <= rich { lean * lean <= rich * rich }
}

// It makes no difference which speck came first, or which way the step is going.
pub proof fn gaps_are_the_same_both_ways(gap: Gap, from: Site, to: Site) {
  claim gap.is_crossed_by(from, to) == gap.is_crossed_by(to, from)
  claim gap.is_crossed_by(from, to) == Gap { from: gap.to, to: gap.from }.is_crossed_by(from, to)
}

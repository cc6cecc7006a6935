// All that a person chooses about the experiment.
import ./atoms { Supply }
import ./defects { Defect, Defects, Tint, Twist, max_defects }
import ./dirt { Specks, max_specks }
import ./distances { are_closer_than, squared_half_cells, true_squared_half_cells }
import ./lattice { Direction, Spot }

// The shape that the crystal's hills grow into.
pub type Habit = hexagon | triangle | rectangle

// The directions from which a step can spread into a cell. Each one makes a corner of the hill.
pub table feeds(habit: Habit, from: Direction) -> Bool {
  :triangle  | :west or :northeast or :southeast => false
  :rectangle | :west or :east                    => false
  _          | _                                 => true
}

// `retired` has the tints whose defects are gone, starting with the one that's been gone longest.
// `times_given` has the number of times that each tint has gone to a defect that didn't have it
// last, and `returns` the number of times that a defect has come back with it.
pub type Layout {
  pub readonly defects: Defects = [],
  pub readonly specks: Specks = [],
  pub supply: Supply = 100,
  pub habit: Habit = :hexagon,
  retired: List<Tint> = [],
  times_given: [Int; max_defects] = [0; max_defects],
  returns: [Int; max_defects] = [0; max_defects],
}
  // No two defects on the face share a tint.
  claim every later in 0..@defects.size {
    every earlier in 0..later { @defects[earlier].tint != @defects[later].tint }
  }
  claim every defect in @defects { not @retired.has(defect.tint) }
  // A tint that has been given out is either on the face or retired.
  claim every tint: Tint {
    @times_given[tint] >= 0
      and (@times_given[tint] > 0)
        == (@retired.has(tint) or @defects.any(defect => defect.tint == tint))
  }

pub fn Layout.new() -> Layout { Layout {} }

// Whether a tint has changed hands between an earlier layout and this one. If so, whatever had that
// tint then is another defect's work.
pub fn Layout.has_given_since(self, earlier: Layout, tint: Tint) -> Bool {
  @times_given[tint] != earlier.times_given[tint]
}

// Whether the defect with this tint has come back since an earlier layout, which may have had it
// too.
pub fn Layout.has_returned_since(self, earlier: Layout, tint: Tint) -> Bool {
  @returns[tint] != earlier.returns[tint]
}

// ## Changing it

pub table Hand | twist: Twist {
  right        | 1
  left         | -1
}

pub type Refusal = too_many_defects | too_twisted | too_many_specks

// Things of a kind that are within this many cells are taken to be in the same place.
pub const reach_cells = 5
const reach_half_cells = 2 * reach_cells

pub fn is_within_reach(a: Spot, b: Spot) -> Bool { are_closer_than(reach_half_cells, a, b) }

pub fn Layout.net_twist(self) -> Int { @defects.sum(defect => defect.twist) }

// Pins a new defect, or adds to the twist of the nearest one that's there. Opposite twists cancel.
pub fn Layout.pin(edit self, spot: Spot, hand: Hand) {
  claim if fails {
    identical(self, old self)
  } else {
    @net_twist() == old @net_twist() + hand.twist and @is_pinned_from(old self, spot, hand)
  }

  // It's only refused for want of room, or for too much twist.
  claim fails
    == if old @nearest_defect(spot) is some(index) {
      (old @defects)[index].twist == 3 * hand.twist
    } else {
      (old @defects).size == 16
    }

  claim @specks == old @specks and @supply == old @supply and @habit == old @habit

  // A tint's count goes up exactly when a new defect gets it.
  claim every tint: Tint {
    is_new = @uses(tint) and not old @uses(tint)
    @times_given[tint] == old @times_given[tint] + (if is_new { 1 } else { 0 })
      and @has_given_since(old self, tint) == is_new
  }

  if @nearest_defect(spot) is some(index) {
    twist = Twist.of(@defects[index].twist + hand.twist) else fail Refusal.too_twisted
    if twist == 0 {
      @retired.push(@defects.remove(index).tint)
    } else {
      @defects[index].twist = twist
    }

    return
  }

  if @defects.size == max_defects { fail Refusal.too_many_defects }
  tint = @free_tint()
  @retired.retain(other => other != tint)
  @times_given[tint] += 1
  @defects.push(Defect { spot: seated(spot, hand), twist: hand.twist, tint })
}

// The index of the nearest defect that's within reach. Of two that are as near, it's the older.
fn Layout.nearest_defect(self, spot: Spot) -> Size? {
  claim if result is some(index) {
    index < @defects.size and is_close(@defects[index].spot, spot) and every other in @defects {
      true_squared_half_cells(@defects[index].spot, spot)
        <= true_squared_half_cells(other.spot, spot)
    }
  } else {
    every defect in @defects { not is_close(defect.spot, spot) }
  }

  var nearest: Size? = none, least = reach_half_cells * reach_half_cells
  for index, defect in @defects {
    away = squared_half_cells(defect.spot, spot)
    if away < least { (nearest, least) = (index, away) }
  }

  nearest
}

// On a triangular crystal, steps go around the lattice's upright triangles one way, and around the
// others the opposite way. Seating each hand in its own kind makes the two equally strong.
fn seated(spot: Spot, hand: Hand) -> Spot {
  is_upright = (spot.x + spot.y) % 2 == 0
  if is_upright == (hand == :right) { spot } else { Spot { x: spot.x ^ 1, y: spot.y } }
}

fn Layout.uses(self, tint: Tint) -> Bool { @defects.any(defect => defect.tint == tint) }

// Unused tints come first, so that an old hill keeps its tint for as long as it can.
fn Layout.free_tint(self) -> Tint {
  proved require @defects.size < max_defects
  claim @is_next_tint(result)
  claim never panics

  for tint in 0..max_defects {
    if not @retired.has(tint) and not @uses(tint) { return tint }
  }

  // If none were retired, 16 tints would each be on a different one of 15 defects.
  prove if @retired.is_empty() { false } by {
    pigeonhole_in_range(
      range_list(0, max_defects),
      tint => @defects.find_where(defect => defect.tint == tint) else 0,
      0,
      @defects.size,
    )
  }

  @retired.first() else panic("a face that has room for a defect has a tint to spare")
}

// Drops a speck, unless there's one there already.
pub fn Layout.drop_speck(edit self, spot: Spot) {
  spec is_taken = any speck in old @specks { is_close(speck, spot) }
  claim fails == (not is_taken and (old @specks).size == 150)
  claim @specks == if fails or is_taken { old @specks } else { old @specks + [spot] }
  claim identical(self, Layout { ..old self, specks: @specks })

  if @specks.any(speck => is_within_reach(speck, spot)) { return }
  if @specks.size == max_specks { fail Refusal.too_many_specks }
  @specks.push(spot)
}

pub fn Layout.move_last_speck(edit self, spot: Spot) {
  proved require not @specks.is_empty()
  claim @specks == (old @specks)[..(old @specks).size - 1] + [spot]
  claim identical(self, Layout { ..old self, specks: @specks })

  @specks[@specks.size - 1] = spot
}

// Takes away every defect and speck that's within reach, and nothing else.
pub fn Layout.erase(edit self, spot: Spot) {
  spec erased = (old @defects).filter(defect => is_close(defect.spot, spot))
  claim @defects == (old @defects).filter(defect => not is_close(defect.spot, spot))
  claim @specks == (old @specks).filter(speck => not is_close(speck, spot))
  claim @retired == old @retired + erased.map(defect => defect.tint)
  claim @supply == old @supply and @habit == old @habit
  claim every tint: Tint { not @has_given_since(old self, tint) }

  for defect in @defects {
    if is_within_reach(defect.spot, spot) { @retired.push(defect.tint) }
  }

  @defects.retain(defect => not is_within_reach(defect.spot, spot))
  @specks.retain(speck => not is_within_reach(speck, spot))
}

// Goes back to the defects and specks from before the last change. One change never both takes a
// defect away and pins one, so a tint that's in both layouts is on the same defect.
pub fn Layout.restore(edit self, earlier: Layout) {
  claim @defects == earlier.defects and @specks == earlier.specks
  claim @supply == old @supply and @habit == old @habit

  // The defects that go count as gone last.
  claim @retired == (old @retired + (old @defects).map(defect => defect.tint)).filter(
    tint => not earlier.uses(tint)
  )

  // A defect that comes back takes its tint afresh just if another has had it meanwhile.
  claim every tint: Tint {
    is_back = earlier.uses(tint) and not old @uses(tint)
    @has_returned_since(old self, tint) == is_back
      and @has_given_since(old self, tint) == (is_back and old @has_given_since(earlier, tint))
  }

  for tint in 0..max_defects {
    if not earlier.uses(tint) or @defects.any(defect => defect.tint == tint) { continue }
    @returns[tint] += 1
    if @times_given[tint] != earlier.times_given[tint] { @times_given[tint] += 1 }
  }

  @retired = (@retired + @defects.map(defect => defect.tint)).filter(tint => not earlier.uses(tint))
  (@defects, @specks) = (earlier.defects, earlier.specks)
}

// ## What's proved

// Two spots are close if they're less than five cells apart.
spec fn is_close(a: Spot, b: Spot) -> Bool { true_squared_half_cells(a, b) < 10 * 10 }

// One defect is added, changed or cancelled, and the others stay as they were.
spec fn Layout.is_pinned_from(self, before: Layout, spot: Spot, hand: Hand) -> Bool {
  if before.nearest_defect(spot) is some(index) {
    tapped = before.defects[index]
    if tapped.twist == -hand.twist {
      return @defects == before.defects.without(index)
        and @retired == before.retired + [tapped.tint]
    }

    return @retired == before.retired
      and @defects.size == before.defects.size
      and every k, defect in before.defects {
        @defects[k].spot == defect.spot
          and @defects[k].tint == defect.tint
          and @defects[k].twist == defect.twist + (if k == index { hand.twist } else { 0 })
      }
  }

  added = @defects.last() else return false
  @defects == before.defects + [added]
    and added.twist == hand.twist
    and added.spot.y == spot.y
    and (added.spot.x - spot.x).abs() <= 1
    and before.is_next_tint(added.tint)
    and @retired == before.retired.filter(tint => tint != added.tint)
}

// The first tint that has never been given out, or else the one whose defect has been gone longest.
spec fn Layout.is_next_tint(self, tint: Tint) -> Bool {
  if every other: Tint { @times_given[other] > 0 } { return @retired.first() == tint }
  @times_given[tint] == 0 and every earlier in 0..tint { @times_given[earlier] > 0 }
}

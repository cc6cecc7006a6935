// All that a person chooses about the experiment.
import ./atoms { Supply }
import ./defects { Defect, Defects, Tint, Twist, max_defects }
import ./dirt { Specks, max_specks }
import ./lattice { Direction, Spot }

// The shape that the crystal's hills grow into.
pub type Habit = hexagon | triangle | rectangle

// The directions from which a step can spread into a cell. Each one makes a corner of the hill.
pub table feeds(habit: Habit, from: Direction) -> Bool {
  :triangle  | :west or :northeast or :southeast => false
  :rectangle | :west or :east                    => false
  _          | _                                 => true
}

// `retired` has the tints whose defects are gone, starting with the one that's been gone longest.
// `times_given` has the number of defects that have had each tint.
pub type Layout {
  pub readonly defects: Defects = [],
  pub readonly specks: Specks = [],
  pub supply: Supply = 100,
  pub habit: Habit = :hexagon,
  retired: List<Tint> = [],
  times_given: [Int; max_defects] = [0; max_defects],
}
  // No two defects on the face share a tint.
  claim every later in 0..@defects.size {
    every earlier in 0..later { @defects[earlier].tint != @defects[later].tint }
  }
  claim every defect in @defects { not @retired.has(defect.tint) }

pub fn Layout.new() -> Layout { Layout {} }

// Whether a tint has gone to a new defect between an earlier layout and this one. If so, whatever
// had that tint then is another defect's work.
pub fn Layout.has_given_since(self, earlier: Layout, tint: Tint) -> Bool {
  @times_given[tint] != earlier.times_given[tint]
}

// ## Changing it

pub table Hand | twist: Twist {
  right        | 1
  left         | -1
}

pub type Refusal = too_many_defects | too_twisted | too_many_specks

// Things of a kind that are within this many cells are taken to be in the same place.
pub const reach = 5

fn is_within_reach(a: Spot, b: Spot) -> Bool { squared_distance(a, b) < 4 * reach * reach }

// The distance is in half cells.
fn squared_distance(a: Spot, b: Spot) -> Int {
  (across, down) = (a.x - b.x, a.y - b.y)
  across * across + 3 * down * down
}

pub fn Layout.net_twist(self) -> Int { @defects.sum(defect => defect.twist) }

// Pins a new defect, or adds to the twist of the nearest one that's there. Opposite twists cancel.
pub fn Layout.pin(edit self, spot: Spot, hand: Hand) {
  claim if fails {
    identical(self, old self)
  } else {
    @net_twist() == old @net_twist() + hand.twist
  }

  // A tint's count goes up exactly when a new defect gets it.
  claim every tint: Tint {
    is_new = @uses(tint) and not old @uses(tint)
    @times_given[tint] == old @times_given[tint] + (if is_new { 1 } else { 0 })
      and @has_given_since(old self, tint) == is_new
  }

  if @nearest_defect(spot) is some(index) {
    twist = Twist.of(@defects[index].twist + hand.twist) else fail Refusal.too_twisted
    if twist == 0 {
      @retired.push(@defects.remove(index).tint)
    } else {
      @defects[index].twist = twist
    }

    return
  }

  if @defects.size == max_defects { fail Refusal.too_many_defects }
  tint = @free_tint()
  @retired.retain(other => other != tint)
  @times_given[tint] += 1
  @defects.push(Defect { spot: seated(spot, hand), twist: hand.twist, tint })
}

// The index of the nearest defect that's within reach. Of two that are as near, it's the older.
fn Layout.nearest_defect(self, spot: Spot) -> Size? {
  var nearest: Size? = none, least = 4 * reach * reach
  for index, defect in @defects {
    away = squared_distance(defect.spot, spot)
    if away < least { (nearest, least) = (index, away) }
  }

  nearest
}

// On a triangular crystal, steps go around the lattice's upright triangles one way, and around the
// others the opposite way. Seating each hand in its own kind makes the two equally strong.
fn seated(spot: Spot, hand: Hand) -> Spot {
  is_upright = (spot.x + spot.y) % 2 == 0
  if is_upright == (hand == :right) { spot } else { Spot { x: spot.x ^ 1, y: spot.y } }
}

fn Layout.uses(self, tint: Tint) -> Bool { @defects.any(defect => defect.tint == tint) }

// Unused tints come first, so that an old hill keeps its tint for as long as it can.
fn Layout.free_tint(self) -> Tint {
  for tint in 0..max_defects {
    if not @retired.has(tint) and not @uses(tint) { return tint }
  }

  @retired.first() else panic("a face that has room for a defect has a tint to spare")
}

// Drops a speck, unless there's one there already.
pub fn Layout.drop_speck(edit self, spot: Spot) {
  if @specks.any(speck => is_within_reach(speck, spot)) { return }
  if @specks.size == max_specks { fail Refusal.too_many_specks }
  @specks.push(spot)
}

pub fn Layout.erase(edit self, spot: Spot) {
  claim every tint: Tint { not @has_given_since(old self, tint) }

  for defect in @defects {
    if is_within_reach(defect.spot, spot) { @retired.push(defect.tint) }
  }

  @defects.retain(defect => not is_within_reach(defect.spot, spot))
  @specks.retain(speck => not is_within_reach(speck, spot))
}

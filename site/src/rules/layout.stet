// All that a person chooses about the experiment.
import ./atoms { Supply }
import ./defects { Defect, Defects, Tint, Twist, max_defects }
import ./dirt { Specks, max_specks }
import ./lattice { Direction, Spot }

// The shape that the crystal's hills grow into.
pub type Habit = hexagon | triangle | rectangle

// The directions from which a step can spread into a cell. Each one makes a corner of the hill.
pub table feeds(habit: Habit, from: Direction) -> Bool {
  :triangle  | :west or :northeast or :southeast => false
  :rectangle | :west or :east                    => false
  _          | _                                 => true
}

pub type Layout {
  pub readonly defects: Defects = [],
  pub readonly specks: Specks = [],
  pub supply: Supply = 100,
  pub habit: Habit = :hexagon,
}
  // No two defects on the face share a tint.
  claim every later in 0..@defects.size {
    every earlier in 0..later { @defects[earlier].tint != @defects[later].tint }
  }

pub fn Layout.new() -> Layout { Layout {} }

// ## Changing it

pub table Hand | twist: Twist {
  right        | 1
  left         | -1
}

pub type Refusal = too_many_defects | too_twisted | too_many_specks

// Things of a kind that are within this many cells are taken to be in the same place.
pub const reach = 5

fn is_within_reach(a: Spot, b: Spot) -> Bool {
  (across, down) = (a.x - b.x, a.y - b.y)
  across * across + 3 * down * down < 4 * reach * reach
}

pub fn Layout.net_twist(self) -> Int { @defects.sum(defect => defect.twist) }

// Pins a new defect, or adds to the twist of one that's there. Opposite twists cancel.
pub fn Layout.pin(edit self, spot: Spot, hand: Hand) {
  claim if fails {
    identical(self, old self)
  } else {
    @net_twist() == old @net_twist() + hand.twist
  }

  if @defects.find_where(defect => is_within_reach(defect.spot, spot)) is some(index) {
    twist = Twist.of(@defects[index].twist + hand.twist) else fail Refusal.too_twisted
    if twist == 0 { _ = @defects.remove(index) } else { @defects[index].twist = twist }
    return
  }

  if @defects.size == max_defects { fail Refusal.too_many_defects }
  @defects.push(Defect { spot: seated(spot, hand), twist: hand.twist, tint: @free_tint() })
}

// On a triangular crystal, steps go around the lattice's upright triangles one way, and around the
// others the opposite way. Seating each hand in its own kind makes the two equally strong.
fn seated(spot: Spot, hand: Hand) -> Spot {
  is_upright = (spot.x + spot.y) % 2 == 0
  if is_upright == (hand == :right) { spot } else { Spot { x: spot.x ^ 1, y: spot.y } }
}

// Tints are handed out in turn, so a new defect seldom matches the hill of one that has just gone.
fn Layout.free_tint(self) -> Tint {
  first = @defects.last().map(newest => newest.tint + 1) else 0
  for offset in 0..max_defects {
    tint = (first + offset) % max_defects
    if not @defects.any(defect => defect.tint == tint) { return tint }
  }

  panic("a face that has room for a defect has a tint to spare")
}

// Drops a speck, unless there's one there already.
pub fn Layout.drop_speck(edit self, spot: Spot) {
  if @specks.any(speck => is_within_reach(speck, spot)) { return }
  if @specks.size == max_specks { fail Refusal.too_many_specks }
  @specks.push(spot)
}

pub fn Layout.erase(edit self, spot: Spot) {
  @defects.retain(defect => not is_within_reach(defect.spot, spot))
  @specks.retain(speck => not is_within_reach(speck, spot))
}

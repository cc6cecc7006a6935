// For tests that have to say just where each defect sits, and which tint it has.
pub fn layout_with(
  defects: Defects = [],
  specks: Specks = [],
  supply: Supply = 100,
  habit: Habit = :hexagon,
) -> Layout {
  var times_given = [0; max_defects]
  for defect in defects { times_given[defect.tint] = 1 }

  Layout { defects, specks, supply, habit, times_given }
}

const here = Spot { x: 40, y: 20 }

test "pinning the same place adds twist, up to three, and the other hand takes it away" {
  var layout = Layout {}
  for _ in 0..3 { layout.pin(here, :right) }
  expect layout.pin(Spot { x: 44, y: 22 }, :right) fails Refusal.too_twisted
  expect layout.defects.map(defect => defect.twist) == [3]

  for _ in 0..3 { layout.pin(here, :left) }
  expect layout.defects.is_empty()
}

test "a full face refuses another defect, and still lets one be changed" {
  var layout = Layout {}
  for k in 0..16 { layout.pin(Spot { x: 20 * k, y: 5 }, :left) }
  expect layout.pin(here, :left) fails Refusal.too_many_defects

  layout.pin(Spot { x: 0, y: 5 }, :left)
  expect layout.net_twist() == -17
}

test "specks don't pile up in one place, and there's a limit to them" {
  var layout = Layout {}
  for k in 0..300 {
    layout.drop_speck(Spot { x: k / 2 % 50 * 20 + k % 2, y: k / 100 * 10 })
  }

  expect layout.specks.size == 150
  expect layout.drop_speck(Spot { x: 5, y: 200 }) fails Refusal.too_many_specks
}

test "erasing takes what's within reach, and leaves the rest" {
  (near, far) = (Spot { x: 49, y: 20 }, Spot { x: 30, y: 20 })
  var layout = Layout { specks: [near, far] }
  layout.pin(here, :left)
  layout.erase(here)
  expect layout == Layout { specks: [far], retired: [0], times_given: layout.times_given }
}

test "of two defects that are erased together, the older one's tint is given out first" {
  var layout = Layout {}
  for k in 0..16 { layout.pin(Spot { x: 12 * k, y: 5 }, :left) }
  layout.erase(Spot { x: 42, y: 5 })
  for k in 0..2 { layout.pin(Spot { x: 12 * k, y: 50 }, :left) }
  expect layout.defects[14..].map(defect => defect.tint) == [3, 4]
}

type Slot = Int where 0 <= it < 20

test "no two defects share a tint" (changes: List<(Slot, Hand?)>) {
  var layout = Layout {}
  for k in 0..14 { layout.pin(Spot { x: 20 * k, y: 5 }, :left) }
  for (slot, change) in changes {
    spot = Spot { x: 20 * slot, y: 5 }
    if change is some(hand) {
      layout.pin(spot, hand) catch _ {}
    } else {
      layout.erase(spot)
    }

    expect Set.of(layout.defects.map(defect => defect.tint)).size == layout.defects.size
  }
}

test "a tap changes the nearest defect, though an older one is within reach too" {
  for (apart, tapped) in [(10, 9), (12, 9)] {
    var layout = Layout {}
    layout.pin(Spot { x: 41, y: 21 }, :right)
    layout.pin(Spot { x: 41 + apart, y: 21 }, :left)
    layout.pin(Spot { x: 41 + tapped, y: 21 }, :left)
    expect layout.defects.map(defect => defect.twist) == [1, -2]
  }
}

test "a defect that's restored has its twist, its tint and its place in the order" {
  var layout = Layout { specks: [here] }
  for x in [20, 40, 40, 60] { layout.pin(Spot { x, y: 20 }, :left) }
  before = copy layout
  layout.erase(here)
  layout.restore(before)
  expect layout == Layout { ..before, returns: layout.returns }
}

test "restoring leaves the vapor and the shape, and retires the tint of a defect that goes" {
  var layout = Layout {}
  layout.pin(here, :left)
  (layout.supply, layout.habit) = (150, :triangle)
  layout.restore(Layout {})
  expect layout.defects == [] and layout.supply == 150 and layout.habit == :triangle

  layout.pin(here, :left)
  expect layout.defects[0].tint == 1 and layout.retired == [0]
}

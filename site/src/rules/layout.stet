// All that a person chooses about the experiment.
import ./atoms { Supply }
import ./defects { Defects }
import ./dirt { Specks }
import ./lattice { Direction }

// The shape that the crystal's hills grow into.
pub type Habit = hexagon | triangle | lozenge

// The directions from which a step can spread into a cell. Each one makes a corner of the hill.
pub table feeds(habit: Habit, from: Direction) -> Bool {
  :triangle | :west or :northeast or :southeast => false
  :lozenge  | :west or :east                    => false
  _         | _                                 => true
}

pub data Layout {
  defects: Defects = [],
  specks: Specks = [],
  supply: Supply = 100,
  habit: Habit = :hexagon,
}

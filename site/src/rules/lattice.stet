// The triangular lattice that the face is made of. x counts half cells to the right and y counts
// rows downward, so every other row is shifted by half a cell and all places are whole numbers.
//
//     (0,0)   (2,0)   (4,0)
//         (1,1)   (3,1)   (5,1)
//     (0,2)   (2,2)   (4,2)

pub const max_cells = 512

pub type Coordinate = Int where 0 <= it < 2 * max_cells

// The middle of a cell.
pub data Site { x: Coordinate, y: Coordinate } where (x + y) % 2 == 0

// A place halfway between row y and the row below it. Defects and specks sit on spots, since no
// line from a site to its neighbor touches one. A walk is therefore always on one side or the
// other.
pub data Spot { x: Coordinate, y: Coordinate }

pub table Direction | dx: Int | dy: Int {
  east              | 2       | 0
  northeast         | 1       | -1
  northwest         | -1      | -1
  west              | -2      | 0
  southwest         | -1      | 1
  southeast         | 1       | 1
}

pub fn Site.of_cell(column: Int, row: Int) -> Site {
  require 0 <= column < max_cells and 0 <= row < max_cells
  claim result.column() == column and result.y == row

  Site { x: 2 * column + row % 2, y: row }
}

pub fn Site.column(self) -> Int { @x / 2 }

// How many cells a face has each way.
pub type Span = Int where 1 <= it <= max_cells
pub data Extent { columns: Span, rows: Span }

pub fn Site.is_on(self, extent: Extent) -> Bool { @column() < extent.columns and @y < extent.rows }

// The next site in a direction, unless that's off the face.
pub fn Site.neighbor(self, direction: Direction, extent: Extent) -> Site? {
  claim if result is some(other) { @is_next_to(other) }
  claim every other: Site {
    (result == other)
      == (other.is_on(extent) and other.x == @x + direction.dx and other.y == @y + direction.dy)
  }

  (x, y) = (@x + direction.dx, @y + direction.dy)
  if 0 <= x < 2 * extent.columns and 0 <= y < extent.rows { Site { x, y } } else { none }
}

pub fn Site.is_next_to(self, other: Site) -> Bool {
  (across, down) = ((other.x - @x).abs(), (other.y - @y).abs())
  (across == 2 and down == 0) or (across == 1 and down == 1)
}

// The six directions lead to all of a site's neighbors.
pub proof fn no_neighbor_is_left_out(site: Site, other: Site, extent: Extent) {
  claim if site.is_next_to(other) and other.is_on(extent) {
    Direction.all.any(direction => site.neighbor(direction, extent) == other)
  }
}

// A neighbor that's one stride nearer to a goal.
pub fn Site.stride_toward(self, goal: Site) -> Site {
  proved require self != goal
  claim @is_next_to(result)
  claim result.strides_to(goal) == @strides_to(goal) - 1
  claim every extent: Extent {
    if @is_on(extent) and goal.is_on(extent) { result.is_on(extent) }
  }

  (across, down) = (goal.x - @x, goal.y - @y)
  sideways = if across > 0 or (across == 0 and @x == 0) { 1 } else { -1 }
  if across.abs() > 3 * down.abs() { return Site { x: @x + 2 * sideways, y: @y } }
  Site { x: @x + sideways, y: if down > 0 { @y + 1 } else { @y - 1 } }
}

pub fn Site.strides_to(self, other: Site) -> Int {
  (across, down) = ((other.x - @x).abs(), (other.y - @y).abs())
  max(down, (across + down) / 2)
}

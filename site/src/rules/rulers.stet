// A ruler is the straight line between two cells. A walk from cell to cell would zigzag over a step
// that runs beside it, and might pass on the wrong side of a defect. So heights are taken on the
// line itself, wherever it cuts the way between two neighbors. The picture blends the same cells in
// the same proportions, and is a plain slope from each of those stations to the next.
import gpu
import ./atoms { Count, per_layer }
import ./defects { Defect, Tint, Twist, total_shear }
import ./face { Face, cell_at }
import ./ground { Link }
import ./lattice { Site, Spot, max_cells }

// Its ends keep off the lattice's ragged edge, which is never shown.
pub data Ruler { start: Site, end: Site } where start != end and is_inland(start) and is_inland(end)

fn is_inland(site: Site) -> Bool { 0 < site.x < 2 * max_cells - 1 }

// This is in cells.
pub fn Ruler.length(self) -> F32 {
  (across, down) = (@end.x - @start.x, @end.y - @start.y)
  F32(across * across + 3 * down * down).sqrt() / 2
}

// A ruler is divided into equal strides, each of about one cell.
pub fn Ruler.strides(self) -> Size { @start.strides_to(@end) }

// The cell that's nearest to each end of a stride.
pub fn Ruler.cells(self) -> List<Site> {
  claim result.size == @strides() + 1 and result[0] == @start and result[result.size - 1] == @end

  List.filled_by(@strides() + 1, k => @station(k * stations_per_stride).near)
}

pub fn Ruler.atoms_on(self, face: Face) -> gpu.Buffer<Count> {
  cells = @cells()
  gpu.Buffer.filled_by(cells.size, k => cell_at(face.cells, cells[k]).atoms.in_crystal)
}

// ## Stations

// Lines of neighbors run three ways. A stride goes from one line to the next of those that the
// ruler crosses most often, and crosses at most one of each other kind.
pub const stations_per_stride = 3

type Lines = Int where 0 <= it < 2 * max_cells

pub data Fraction { part: Lines, whole: Lines } where part <= whole and whole > 0

// A place that's `reached` of the way along the ruler, and `share` of the way between two cells.
data Station { reached: Fraction, near: Site, far: Site, share: Fraction }

fn Ruler.station(self, k: Size) -> Station {
  claim @is_on_line(result)
  claim result.share.part == 0 or result.near.is_next_to(result.far)
  claim 2 * result.share.part <= result.share.whole
  claim if k == 0 { result.near == @start and result.share.part == 0 }
  claim if k == @strides() * stations_per_stride { result.near == @end and result.share.part == 0 }

  reached = @reached_at(k)
  (across, down, whole) = (@end.x - @start.x, @end.y - @start.y, reached.whole)

  // The way from the start is split into moves to the southeast and to the northeast.
  (southeast, northeast) = ((across + down) / 2, (across - down) / 2)
  (u, u_rest) = portion(southeast, reached)
  (v, v_rest) = portion(northeast, reached)
  proof one_rest_is_all(southeast, northeast, reached)

  low = @start_moved(u, v)
  high = @start_moved(u + min(u_rest, 1), v + min(v_rest, 1))
  past = max(u_rest, v_rest)
  if 2 * past <= whole {
    Station { reached, near: low, far: high, share: Fraction { part: past, whole } }
  } else {
    Station { reached, near: high, far: low, share: Fraction { part: whole - past, whole } }
  }
}

// A fraction of some moves: the whole ones, and the parts that are left over.
fn portion(moves: Int, fraction: Fraction) -> (Int, Int) {
  claim result.0 * fraction.whole + result.1 == moves * fraction.part
  claim 0 <= result.1 < fraction.whole
  claim if fraction.part == 0 { result == (0, 0) }
  claim if fraction.part == fraction.whole { result == (moves, 0) }

  parts = moves * fraction.part
  (parts.floor_div(fraction.whole), parts.floor_mod(fraction.whole))
}

fn Ruler.start_moved(self, southeast: Int, northeast: Int) -> Site {
  Site { x: @start.x + southeast + northeast, y: @start.y + southeast - northeast }
}

fn Ruler.reached_at(self, k: Size) -> Fraction {
  spec dx = @end.x - @start.x
  spec dy = @end.y - @start.y
  claim 2 * result.whole == (dx + dy).abs()
    or 2 * result.whole == (dx - dy).abs()
    or result.whole == dy.abs()
  claim if k == 0 { result.part == 0 }
  claim if k == @strides() * stations_per_stride { result.part == result.whole }

  outset = Fraction { part: k / stations_per_stride, whole: @strides() }
  if k % stations_per_stride == 0 { return outset }

  // The lines of the two other kinds add up to those of the first.
  (across, down) = ((@end.x - @start.x).abs(), (@end.y - @start.y).abs())
  some_lines = (across - down).abs() / 2
  (one, other) = (next_line(outset, some_lines), next_line(outset, outset.whole - some_lines))
  is_in_order = one.part * other.whole <= other.part * one.whole
  if is_in_order == (k % stations_per_stride == 1) { one } else { other }
}

// Where a stride meets one of some evenly spaced lines, or else its outset again.
fn next_line(outset: Fraction, lines: Lines) -> Fraction {
  line = (outset.part * lines).ceil_div(outset.whole)
  is_met = line * outset.whole < (outset.part + 1) * lines
  if is_met { Fraction { part: line, whole: lines } } else { outset }
}

// ## Heights

// `atoms` is measured from where the top layer at the ruler's start began to count.
pub data Height { reached: Fraction, atoms: Int, tint: Tint? }

// How many layers this is above the ruler's start.
pub fn Height.layer(self) -> Int { @atoms.floor_div(per_layer) }

pub fn Ruler.heights_on(self, face: Face) -> gpu.Buffer<Height> {
  spec heights = result.items()
  claim heights.size == 3 * @strides() + 1
  claim heights[0].layer() == 0 and heights[heights.size - 1].layer() == @climb_on(face)

  gpu.Buffer.filled_by(@strides() * stations_per_stride + 1, k => @height_at(@station(k), face))
}

fn Ruler.height_at(self, station: Station, face: Face) -> Height {
  claim if station.share.part == 0 {
    result.layer()
      == cell_at(face.cells, station.near).atoms.layer()
        - cell_at(face.cells, @start).atoms.layer()
        + face.layout.defects.sum(defect => @shear_to(station.near.y, defect))
  }

  Station { reached, near, far, share } = station
  (here, there) = (cell_at(face.cells, near), cell_at(face.cells, far))
  rise = here.rise_to(there, Link { shear: total_shear(face.layout.defects, near, far) })
  progress = here.atoms.progress() + (rise * share.part).floor_div(share.whole)

  var layers = here.atoms.layer() - cell_at(face.cells, @start).atoms.layer()
  for defect in face.layout.defects { layers += @shear_to(near.y, defect) }

  // A terrace has the tint of the cell that's on it.
  tint = if 0 <= progress < per_layer { here.builder } else { there.builder }
  Height { reached, atoms: layers * per_layer + progress, tint }
}

// The layers that the ruler gains from a defect's seam, between its start and a row.
pub fn Ruler.shear_to(self, row: Int, defect: Defect) -> Twist {
  if not @passes_east_of(defect.spot) { return 0 }
  if row <= defect.spot.y < @start.y { return defect.twist }
  if @start.y <= defect.spot.y < row { return -defect.twist }
  0
}

// A line that goes through the very spot passes west of it, whichever way it's laid.
fn Ruler.passes_east_of(self, spot: Spot) -> Bool {
  (across, down) = (@end.x - @start.x, @end.y - @start.y)
  side = across * (2 * (spot.y - @start.y) + 1) - 2 * down * (spot.x - @start.x)
  if down > 0 { side > 0 } else { side < 0 }
}

// ## What's proved

// The station's two cells, blended by its share, make the very point that the ruler has reached.
spec fn Ruler.is_on_line(self, station: Station) -> Bool {
  Station { reached, near, far, share } = station
  share.whole == reached.whole
    and blend(near.x, far.x, share) == blend(@start.x, @end.x, reached)
    and blend(near.y, far.y, share) == blend(@start.y, @end.y, reached)
}

// A station is on a line of neighbors, and so between just two cells.
proof fn one_rest_is_all(southeast: Int, northeast: Int, reached: Fraction) {
  require [southeast, northeast, southeast - northeast].any(lines => lines.abs() == reached.whole)

  spec u_rest = (southeast * reached.part).floor_mod(reached.whole)
  spec v_rest = (northeast * reached.part).floor_mod(reached.whole)
  claim u_rest == 0 or v_rest == 0 or u_rest == v_rest
}

spec fn blend(from: Int, to: Int, share: Fraction) -> Int {
  from * share.whole + (to - from) * share.part
}

// The layers that the ruler's end is above its start.
pub spec fn Ruler.climb_on(self, face: Face) -> Int {
  cell_at(face.cells, @end).atoms.layer()
    - cell_at(face.cells, @start).atoms.layer()
    + face.layout.defects.sum(defect => @shear_to(@end.y, defect))
}

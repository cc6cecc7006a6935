// A ruler is the straight line between two cells. A walk from cell to cell would zigzag over a step
// that runs beside it, and might pass on the wrong side of a defect. So heights are taken on the
// line itself, wherever it cuts the way between two neighbors. The picture blends the same cells in
// the same proportions, and is a plain slope from each of those stations to the next.
import gpu
import ./atoms { Count, per_layer }
import ./defects { Defect, Tint, Twist, total_shear }
import ./face { Face, cell_at }
import ./ground { Link }
import ./lattice { Site, Spot, max_cells }

// Its ends keep off the lattice's ragged edge, which is never shown.
pub data Ruler { start: Site, end: Site } where start != end and is_inland(start) and is_inland(end)

pub fn is_inland(site: Site) -> Bool { 0 < site.x < 2 * max_cells - 1 }

// This is in cells.
pub fn Ruler.length(self) -> F32 {
  (across, down) = (@end.x - @start.x, @end.y - @start.y)
  F32(across * across + 3 * down * down).sqrt() / 2
}

// A ruler is divided into equal strides, each of about one cell.
pub fn Ruler.strides(self) -> Size { @start.strides_to(@end) }

// The cell that's nearest to each end of a stride.
pub fn Ruler.cells(self) -> List<Site> {
  List.filled_by(@strides() + 1, k => @station(k * stations_per_stride).near)
}

pub fn Ruler.atoms_on(self, face: Face) -> gpu.Buffer<Count> {
  cells = @cells()
  gpu.Buffer.filled_by(cells.size, k => cell_at(face.cells, cells[k]).atoms.in_crystal)
}

// ## Stations

// Lines of neighbors run three ways. A stride goes from one line to the next of those that the
// ruler crosses most often, and crosses at most one of each other kind.
pub const stations_per_stride = 3

type Lines = Int where 0 <= it < 2 * max_cells

pub data Fraction { part: Lines, whole: Lines } where part <= whole and whole > 0

// A place that's `reached` of the way along the ruler, and `share` of the way between two cells.
data Station { reached: Fraction, near: Site, far: Site, share: Fraction }

fn Ruler.station(self, k: Size) -> Station {
  reached = @reached_at(k)
  Fraction { part, whole } = reached
  x = @start.x * whole + (@end.x - @start.x) * part
  y = @start.y * whole + (@end.y - @start.y) * part

  // Counted along the two slanting lines, the cells on either side are a floor and a ceiling.
  (u, v) = ((x + y) / 2, (x - y) / 2)
  low = site_of(u.floor_div(whole), v.floor_div(whole))
  high = site_of(u.ceil_div(whole), v.ceil_div(whole))
  past = max(u.floor_mod(whole), v.floor_mod(whole))
  if 2 * past <= whole {
    Station { reached, near: low, far: high, share: Fraction { part: past, whole } }
  } else {
    Station { reached, near: high, far: low, share: Fraction { part: whole - past, whole } }
  }
}

fn site_of(u: Int, v: Int) -> Site { Site { x: u + v, y: u - v } }

fn Ruler.reached_at(self, k: Size) -> Fraction {
  outset = Fraction { part: k / stations_per_stride, whole: @strides() }
  if k % stations_per_stride == 0 { return outset }

  // The lines of the two other kinds add up to those of the first.
  (across, down) = ((@end.x - @start.x).abs(), (@end.y - @start.y).abs())
  some_lines = (across - down).abs() / 2
  (one, other) = (next_line(outset, some_lines), next_line(outset, outset.whole - some_lines))
  is_in_order = one.part * other.whole <= other.part * one.whole
  if is_in_order == (k % stations_per_stride == 1) { one } else { other }
}

// Where a stride meets one of some evenly spaced lines, or else its outset again.
fn next_line(outset: Fraction, lines: Lines) -> Fraction {
  line = (outset.part * lines).ceil_div(outset.whole)
  is_met = line * outset.whole < (outset.part + 1) * lines
  if is_met { Fraction { part: line, whole: lines } } else { outset }
}

// ## Heights

// `atoms` is measured from where the top layer at the ruler's start began to count.
pub data Height { reached: Fraction, atoms: Int, tint: Tint? }

// How many layers this is above the ruler's start.
pub fn Height.layer(self) -> Int { @atoms.floor_div(per_layer) }

pub fn Ruler.heights_on(self, face: Face) -> gpu.Buffer<Height> {
  gpu.Buffer.filled_by(@strides() * stations_per_stride + 1, k => @height_at(@station(k), face))
}

fn Ruler.height_at(self, station: Station, face: Face) -> Height {
  Station { reached, near, far, share } = station
  (here, there) = (cell_at(face.cells, near), cell_at(face.cells, far))
  rise = here.rise_to(there, Link { shear: total_shear(face.layout.defects, near, far) })
  progress = here.atoms.progress() + (rise * share.part).floor_div(share.whole)

  var layers = here.atoms.layer() - cell_at(face.cells, @start).atoms.layer()
  for defect in face.layout.defects { layers += @shear_to(near.y, defect) }

  // A terrace has the tint of the cell that's on it.
  tint = if 0 <= progress < per_layer { here.builder } else { there.builder }
  Height { reached, atoms: layers * per_layer + progress, tint }
}

// The layers that the ruler gains from a defect's seam, between its start and a row.
fn Ruler.shear_to(self, row: Int, defect: Defect) -> Twist {
  if not @passes_east_of(defect.spot) { return 0 }
  if row <= defect.spot.y < @start.y { return defect.twist }
  if @start.y <= defect.spot.y < row { return -defect.twist }
  0
}

// A line that goes through the very spot passes west of it, whichever way it's laid.
fn Ruler.passes_east_of(self, spot: Spot) -> Bool {
  (across, down) = (@end.x - @start.x, @end.y - @start.y)
  side = across * (2 * (spot.y - @start.y) + 1) - 2 * down * (spot.x - @start.x)
  if down > 0 { side > 0 } else { side < 0 }
}

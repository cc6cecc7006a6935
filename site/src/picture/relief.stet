// The face as the shaders see it. Once a frame, each cell's whole numbers are turned into floats.
import graphics { Grid }
import math { tau }
import shading { Vec2, Vec3, fract, round }
import ../places
import ../rules/atoms { per_layer }
import ../rules/cell { Cell }
import ../rules/defects { Defect }
import ../rules/face { Face, cell_at, cell_toward }
import ../rules/lattice { Direction, Extent, Site }
import ./colors

// An F32 couldn't hold a tall crystal's height exactly, so altitudes wrap around after a whole
// number of fringes.
const altitude_period = colors.fringe_layers * 4000

// Heights are in layers. `altitude` is the smooth hillside that the terraces follow, and `progress`
// is how far the cell has got from one layer to the next. The rises are to three of its neighbors.
pub data Sample {
  altitude: F32 = 0,
  progress: F32 = 0,
  rise_east: F32 = 0,
  rise_southeast: F32 = 0,
  rise_southwest: F32 = 0,
  slope: Vec2 = Vec2.zero(),
  tint: Vec3 = Vec3.zero(),
}

pub type Relief { pub readonly samples: Grid<Sample>, altitudes: Grid<F32>, warp: Grid<F32> }

pub fn Relief.new(extent: Extent) -> Relief {
  flat = Grid.filled(extent.columns, extent.rows, F32(0))
  Relief {
    samples: Grid.filled(extent.columns, extent.rows, Sample {}),
    altitudes: flat,
    warp: flat,
  }
}

// Around a defect, the layers themselves wind upward, by just enough to hide its seam.
pub fn Relief.wind_around(edit self, defects: [Defect]) {
  @warp.update((column, row, edit warp) => {
    at = places.of_site(Site.of_cell(column, row))
    warp = 0
    for defect in defects {
      away = at - places.of_spot(defect.spot)
      warp += F32(defect.twist) * fract(away.y.atan2(away.x) / tau)
    }
  })
}

pub fn Relief.measure(edit self, face: Face) {
  @altitudes.update((column, row, edit altitude) => {
    cell = face.cells.at(column, row)
    altitude = F32(cell.atoms.layer() % altitude_period) + progress(cell) + @warp.at(column, row)
  })

  @samples.update((column, row, edit sample) => {
    site = Site.of_cell(column, row)
    sample = Sample {
      altitude: cell_at(@altitudes, site),
      progress: progress(cell_at(face.cells, site)),
      rise_east: rise(face, site, :east),
      rise_southeast: rise(face, site, :southeast),
      rise_southwest: rise(face, site, :southwest),
      slope: slope(face, site),
      tint: tint(face, site),
    }
  })
}

pub fn progress(cell: Cell) -> F32 { F32(cell.atoms.progress()) / per_layer }

fn rise(face: Face, site: Site, direction: Direction) -> F32 {
  other = cell_toward(face.cells, site, direction)
  F32(cell_at(face.cells, site).rise_to(other, face.ground.link(site, direction))) / per_layer
}

// How far one altitude is above another, though either may have wrapped around.
pub fn climb(from: F32, to: F32) -> F32 {
  to - from - altitude_period * round((to - from) / altitude_period)
}

// The way that the steps go up, in layers for each cell. Close to a defect, that's around it.
fn slope(face: Face, site: Site) -> Vec2 {
  var sum = Vec2.zero()
  for direction in Direction.all {
    sum += places.of_direction(direction) * rise(face, site, direction)
  }

  sum / 3
}

// Averaging over the neighbors on the same terrace smooths the border between two hills.
fn tint(face: Face, site: Site) -> Vec3 {
  here = cell_at(face.cells, site)
  var sum = colors.on_wheel(here.builder), count: F32 = 1
  for direction in Direction.all {
    if face.steps_toward(site, direction) == 0 {
      sum += colors.on_wheel(cell_toward(face.cells, site, direction).builder)
      count += 1
    }
  }

  sum / count
}

pub fn Relief.altitude_near(self, at: Vec2) -> F32 { cell_at(@altitudes, places.site_near(at)) }

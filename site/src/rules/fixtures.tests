// The faces, defects and rulers that tests share. Only a module's own tests can set its private
// fields, so `atoms_with`, `layout_with` and `face_with` are in those.
import graphics { Grid }
import ./atoms { Vapor, atoms_with, per_layer, per_percent }
import ./cell { Pace }
import ./defects { Defect, Tint, Twist }
import ./face { Face, face_with }
import ./lattice { Extent, Site, Spot }
import ./layout { Layout, layout_with }
import ./profile { Profile }
import ./rulers { Ruler }

pub const small = Extent { columns: 36, rows: 36 }

// A column or a row of the small face. An inner one is clear of its ragged edge.
pub type SmallIndex = Int where 0 <= it < 36
pub type InnerIndex = Int where 2 <= it < 34

pub fn defect_at(x: Int, y: Int, twist: Twist, tint: Tint = 0) -> Defect {
  Defect { spot: Spot { x, y }, twist, tint }
}

// ## Growing

// The same offer to every cell of any face. Reading past a grid's edge gives its nearest cell, so
// one cell is enough.
pub fn even_sky(offered: Vapor) -> Grid<Vapor> { Grid.filled(1, 1, offered) }

// Grows under the layout's own supply, with no clouds.
pub fn grow_for(edit face: Face, ticks: Int, pace: Pace = 4) {
  sky = even_sky(face.layout.supply * per_percent)
  for _ in 0..ticks { face.grow(sky, pace) }
}

// ## Faces

pub fn grown_face(layout: Layout, ticks: Int) -> Face {
  var face = Face.new(layout, small)
  grow_for(edit face, ticks)
  face
}

// Hills of both hands, with one's seam running past the other, and a fence that steps pile up at.
pub fn busy_face() -> Face {
  defects = [defect_at(12, 16, 2), defect_at(36, 8, -1, 1), defect_at(50, 26, -3, 2)]
  specks = [Spot { x: 24, y: 22 }, Spot { x: 30, y: 30 }]
  grown_face(layout_with(defects: defects, specks: specks), 90)
}

// The same face, as if it had grown some more whole layers everywhere.
pub fn raised(face: Face, layers: Size) -> Face {
  var cells = face.cells
  cells.update((_, _, edit cell) => {
    cell.atoms = atoms_with(cell.atoms.in_crystal + layers * per_layer, 0)
  })

  face_with(face, cells)
}

// A flat face, which is some layers higher from its column 18 on.
pub fn face_with_wall(layers: Size) -> Face {
  flat = Face.new(Layout(), small)
  var cells = flat.cells
  cells.update((column, _, edit cell) => {
    if column >= 18 { cell.atoms = atoms_with(layers * per_layer, 0) }
  })

  face_with(flat, cells)
}

// ## Rulers

pub fn ruler_from(start: (Int, Int), end: (Int, Int)) -> Ruler {
  Ruler { start: Site.of_cell(start.0, start.1), end: Site.of_cell(end.0, end.1) }
}

pub fn profile_of(ruler: Ruler, face: Face) -> Profile {
  Profile.new(ruler, ruler.heights_on(face).items())
}

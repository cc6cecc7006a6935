// Draws the loop as a marching line, and finds where its marks go.
import gpu
import graphics { RenderPass }
import shading { Quad, Vec2, fract, gray, saturate, step }
import ../places
import ../rules/atoms { per_layer }
import ../rules/defects { total_shear }
import ../rules/face { Face, cell_at }
import ../rules/ground { Link }
import ../rules/lattice { Site }
import ../rules/loops { Loop }
import ./marks { Mark }
import ./relief
import ./shapes { distance_to_line, inside }

// The loop walks from `here` to `there`, and that's drawn as a line from `from` to `to`.
data Stride { here: Site, there: Site, from: Vec2, to: Vec2, index: F32 }

pub type Trail { strides: gpu.Buffer<Stride> }

pub fn Trail.new(walk: Loop) -> Trail {
  sites = walk.sites
  strides = gpu.Buffer.filled_by(sites.size - 1, k => Stride {
    here: sites[k],
    there: sites[k + 1],
    from: smoothed(sites, k),
    to: smoothed(sites, k + 1),
    index: F32(k),
  })

  Trail { strides }
}

// A walk zigzags from cell to cell, so it's drawn through the average of a few.
fn smoothed(sites: [Site], k: Size) -> Vec2 {
  var sum = Vec2.zero()
  for offset in -1..=2 {
    sum += places.of_site(sites[(k + offset).floor_mod(max(sites.size - 1, 1))])
  }

  sum / 4
}

// Each stride has a mark, where it meets the first of its steps.
pub fn Trail.marks_on(self, face: Face) -> gpu.Buffer<Mark> {
  gpu.Buffer.filled_by(@strides.size, k => mark_of(@strides.items(), k, face))
}

fn mark_of(strides: [Stride], k: Size, face: Face) -> Mark {
  Stride { here, there, from, to, .. } = strides[k]
  (cell, next) = (cell_at(face.cells, here), cell_at(face.cells, there))
  shear = total_shear(face.layout.defects, here, there)
  climb = i32(face.steps_between(here, there))
  rise = F32(cell.rise_to(next, Link { shear })) / per_layer
  along = if climb == 0 { 0 } else { (step(0, rise) - relief.progress(cell)) / rise }

  // This is taken over several strides, since each one zigzags.
  heading = strides[(k + 2) % strides.size].to - strides[(k - 2).floor_mod(strides.size)].from
  Mark { at: from.mix(to, saturate(along)), climb, heading }
}

// `unit` is the size of the marks in cells, and the dashes move on by one as `march` goes from 0
// to 1.
pub fn Trail.draw_dashes(self, edit pass: RenderPass, march: F32, unit: F32, pixel_size: F32) {
  @draw_line(edit pass, unit * 0.4, pixel_size, 0, march)
  @draw_line(edit pass, unit * 0.2, pixel_size, 1, march)
}

fn Trail.draw_line(
  self,
  edit pass: RenderPass,
  radius: F32,
  pixel_size: F32,
  lightness: F32,
  march: F32,
) {
  pass.draw_quads(
    @strides,
    :alpha,
    stride => Quad.stroke(stride.from, stride.to, radius + pixel_size),
    (pixel, stride) => {
      away = distance_to_line(pixel.position_2d(), stride.from, stride.to)
      dash = 0.15 + 0.85 * fract(stride.index / 12 - march)
      gray(lightness * dash).with_alpha(inside(away - radius, pixel_size))
    },
  )
}

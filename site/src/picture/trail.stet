// Draws the loop as a marching line, with a mark wherever it goes up or down a step. A mark
// for several steps has a tag that says how many. The ruler has the same marks.
import gpu
import graphics { RenderPass }
import shading {
  Camera2d, Quad, Rgb, Rgba, Vec2, abs, black, fract, gray, rgb, saturate, sign, step,
}
import ../places
import ../rules/atoms { per_layer }
import ../rules/defects { total_shear }
import ../rules/face { Face, cell_at }
import ../rules/ground { Link }
import ../rules/lattice { Site }
import ../rules/loops { Loop }
import ./relief
import ./shapes { distance_to_line, inside }
import ./tags { Tag }

pub fn color_of(climb: i32) -> Rgb {
  if climb > 0 { rgb(1, 0.72, 0.1) } else { rgb(0.15, 0.75, 1) }
}

// `climb` is the steps that it goes up, and `crossing` is where it meets the first of them.
pub data Stride { from: Vec2, to: Vec2, index: F32, climb: i32, crossing: Vec2 }

pub type Trail { strides: gpu.Buffer<Stride>, tags: gpu.Buffer<Tag>, digit_height: F32 }

pub fn Trail.new(walk: Loop, face: Face, digit_height: F32, camera: Camera2d) -> Trail {
  Trail.of(strides_of(walk, face), digit_height, camera)
}

pub fn Trail.of(take strides: gpu.Buffer<Stride>, digit_height: F32, camera: Camera2d) -> Trail {
  tags = gpu.Buffer.filled_by(strides.size, k => Tag.new(strides.items(), k, digit_height, camera))
  Trail { strides, tags, digit_height }
}

fn strides_of(walk: Loop, face: Face) -> gpu.Buffer<Stride> {
  sites = walk.sites
  gpu.Buffer.filled_by(sites.size - 1, k => {
    (here, there) = (cell_at(face.cells, sites[k]), cell_at(face.cells, sites[k + 1]))
    shear = total_shear(face.layout.defects, sites[k], sites[k + 1])
    climb = i32(face.steps_between(sites[k], sites[k + 1]))
    rise = F32(here.rise_to(there, Link { shear })) / per_layer
    along = if climb == 0 { 0 } else { (step(0, rise) - relief.progress(here)) / rise }
    (from, to) = (smoothed(sites, k), smoothed(sites, k + 1))
    Stride { from, to, index: F32(k), climb, crossing: from.mix(to, saturate(along)) }
  })
}

// A walk zigzags from cell to cell, so it's drawn through the average of a few.
fn smoothed(sites: [Site], k: Size) -> Vec2 {
  var sum = Vec2.zero()
  for offset in -1..=2 {
    sum += places.of_site(sites[(k + offset).floor_mod(max(sites.size - 1, 1))])
  }

  sum / 4
}

// `unit` is the size of the marks in cells, and the dashes move on by one as `march` goes from 0
// to 1.
pub fn Trail.draw_dashes(self, edit pass: RenderPass, march: F32, unit: F32, pixel_size: F32) {
  @draw_line(edit pass, unit * 0.4, pixel_size, 0, march)
  @draw_line(edit pass, unit * 0.2, pixel_size, 1, march)
}

pub fn Trail.draw_marks(self, edit pass: RenderPass, unit: F32, pixel_size: F32) {
  pass.draw_quads(
    @tags,
    :alpha,
    tag => Quad.stroke(tag.mark, tag.center, tag.reach.y / 2),
    (pixel, tag) => tag.tie(pixel.position_2d(), @digit_height, pixel_size),
  )
  pass.draw_quads(
    @strides,
    :alpha,
    stride => Quad.square(stride.crossing, if stride.climb == 0 { 0 } else { unit * 2 }),
    (pixel, stride) => mark(
      (pixel.position_2d() - stride.crossing) / unit,
      stride.climb,
      pixel_size / unit,
    ),
  )
}

pub fn Trail.draw_numbers(self, edit pass: RenderPass, pixel_size: F32) {
  pass.draw_quads(
    @tags,
    :alpha,
    tag => Quad.rectangle(tag.center, tag.reach * 2.2, 0),
    (pixel, tag) => tag.face(pixel.position_2d(), @digit_height, pixel_size),
  )
}

fn Trail.draw_line(
  self,
  edit pass: RenderPass,
  radius: F32,
  pixel_size: F32,
  lightness: F32,
  march: F32,
) {
  pass.draw_quads(
    @strides,
    :alpha,
    stride => Quad.stroke(stride.from, stride.to, radius + pixel_size),
    (pixel, stride) => {
      away = distance_to_line(pixel.position_2d(), stride.from, stride.to)
      dash = 0.15 + 0.85 * fract(stride.index / 12 - march)
      gray(lightness * dash).with_alpha(inside(away - radius, pixel_size))
    },
  )
}

// A triangle that points up for a step up, and down for a step down.
fn mark(away: Vec2, climb: i32, pixel_size: F32) -> Rgba {
  below = away.y * sign(F32(climb))
  outside = max(abs(away.x) * 0.866 - below * 0.5, below) - 0.55
  black.mix(color_of(climb), inside(outside, pixel_size))
    .with_alpha(inside(outside - 0.3, pixel_size))
}

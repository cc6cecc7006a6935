// Draws the ruler: a pale line with a notch every five cells, from a ring at its start to an
// arrowhead at its end. It also finds where the ruler's marks go.
import gpu
import graphics { RenderPass }
import shading { Quad, Rgba, Vec2, abs, black, round, vec2, white }
import ../places
import ../rules/face { Face }
import ../rules/profile { Slope }
import ../rules/rulers { Ruler }
import ./marks { Mark }
import ./shapes { distance_to_line, inside }

const notch_spacing: F32 = 5

// These are in sizes of a mark, and are large enough to show around one.
const ring_radius: F32 = 2.3
const barb = vec2(-3, 3.2)

// Each stride has a mark for its steps up, and then one for its steps down.
pub fn marks_on(ruler: Ruler, face: Face) -> gpu.Buffer<Mark> {
  (start, end) = (places.of_site(ruler.start), places.of_site(ruler.end))
  (heights, strides) = (ruler.heights_on(face), ruler.strides())
  gpu.Buffer.filled_by(strides * Slope.all.size, slot => {
    (stride, slope) = (slot / Slope.all.size, Slope.all[slot % Slope.all.size])
    pile = profile.pile(heights.items(), stride, slope)
    Mark {
      at: start.mix(end, pile.fraction),
      climb: i32(pile.climb),
      heading: heading_at(stride, strides, start, end),
    }
  })
}

// This is from the stride before to the stride after. The two ends count as neighbors, so the tags
// there stand on the other side of any but the shortest ruler.
fn heading_at(stride: Size, strides: Size, start: Vec2, end: Vec2) -> Vec2 {
  (before, after) = ((stride - 1).floor_mod(strides), (stride + 1) % strides)
  start.mix(end, F32(after + 1) / F32(strides)) - start.mix(end, F32(before) / F32(strides))
}

// `unit` is the size of the marks in cells.
pub fn draw(edit pass: RenderPass, ruler: Ruler, unit: F32, pixel_size: F32) {
  (start, end) = (places.of_site(ruler.start), places.of_site(ruler.end))
  pass.draw_quads(
    gpu.Buffer.of([end]),
    :alpha,
    tip => Quad.stroke(start, tip, 5 * unit),
    (pixel, tip) => paint(pixel.position_2d() - start, tip - start, unit, pixel_size),
  )
}

// `away` and `span` are from the ruler's start.
fn paint(away: Vec2, span: Vec2, unit: F32, pixel_size: F32) -> Rgba {
  (length, way) = (span.length(), span.normalize_or_zero())
  at = vec2(away.dot(way), abs(away.dot(vec2(-way.y, way.x))))
  (tip, notch) = (vec2(length, 0), vec2(round(at.x / notch_spacing) * notch_spacing, 0))

  var outside = distance_to_line(at, vec2(min(ring_radius * unit, length), 0), tip) - 0.2 * unit
  outside = min(outside, abs(at.length() - ring_radius * unit) - 0.3 * unit)
  outside = min(outside, distance_to_line(at, tip, tip + barb * unit) - 0.3 * unit)
  if 3 * unit < notch.x < length - 4 * unit {
    outside = min(outside, distance_to_line(at, notch, notch + vec2(0, 0.6 * unit)) - 0.1 * unit)
  }

  black.mix(white, inside(outside, pixel_size)).with_alpha(inside(outside - 0.2 * unit, pixel_size))
}

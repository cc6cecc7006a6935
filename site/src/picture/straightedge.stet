// Draws the ruler: a pale line with a notch every five cells, from a ring at its start to an
// arrowhead at its end. Its steps are marked as a loop's are.
import gpu
import graphics { RenderPass }
import shading { Quad, Rgba, Vec2, abs, black, round, vec2, white }
import ../places
import ../rules/face { Face }
import ../rules/profile
import ../rules/rulers { Ruler }
import ./shapes { distance_to_line, inside }
import ./trail { Stride }

const notch_spacing: F32 = 5

// These are in sizes of a mark, and are large enough to show around one.
const ring_radius: F32 = 2.3
const barb = vec2(-3, 3.2)

// There's one for each pile, so that a stride can have both a mark up and a mark down.
pub fn strides_of(ruler: Ruler, face: Face) -> gpu.Buffer<Stride> {
  (start, end) = (places.of_site(ruler.start), places.of_site(ruler.end))
  (heights, count) = (ruler.heights_on(face), ruler.strides())
  gpu.Buffer.filled_by(2 * count, k => {
    pile = profile.pile(heights.items(), k, 1)
    Stride {
      from: start.mix(end, F32(k / 2) / F32(count)),
      to: start.mix(end, F32(k / 2 + 1) / F32(count)),
      index: F32(k / 2),
      climb: i32(pile.climb),
      crossing: start.mix(end, pile.at),
    }
  })
}

// `unit` is the size of the marks in cells.
pub fn draw(edit pass: RenderPass, ruler: Ruler, unit: F32, pixel_size: F32) {
  (start, end) = (places.of_site(ruler.start), places.of_site(ruler.end))
  pass.draw_quads(
    gpu.Buffer.of([end]),
    :alpha,
    tip => Quad.stroke(start, tip, 5 * unit),
    (pixel, tip) => paint(pixel.position_2d() - start, tip - start, unit, pixel_size),
  )
}

// `away` and `span` are from the ruler's start.
fn paint(away: Vec2, span: Vec2, unit: F32, pixel_size: F32) -> Rgba {
  (length, way) = (span.length(), span.normalize_or_zero())
  at = vec2(away.dot(way), abs(away.dot(vec2(-way.y, way.x))))
  (tip, notch) = (vec2(length, 0), vec2(round(at.x / notch_spacing) * notch_spacing, 0))

  var outside = distance_to_line(at, vec2(min(ring_radius * unit, length), 0), tip) - 0.2 * unit
  outside = min(outside, abs(at.length() - ring_radius * unit) - 0.3 * unit)
  outside = min(outside, distance_to_line(at, tip, tip + barb * unit) - 0.3 * unit)
  if 3 * unit < notch.x < length - 4 * unit {
    outside = min(outside, distance_to_line(at, notch, notch + vec2(0, 0.6 * unit)) - 0.1 * unit)
  }

  black.mix(white, inside(outside, pixel_size)).with_alpha(inside(outside - 0.2 * unit, pixel_size))
}

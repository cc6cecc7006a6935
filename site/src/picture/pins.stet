// Marks each defect with a bead in its tint, small enough to leave the spiral's first turn in
// view. It has a comet for each layer of twist, and they circle the way that its steps do.
import gpu
import graphics { RenderPass }
import math { tau }
import shading { Quad, Rgba, Vec2, abs, fract, rgb, sign, smoothstep, white }
import ../places
import ../rules/defects { Defect }
import ./colors
import ./shapes { inside }

const rim = rgb(0.005, 0.005, 0.02)
const radius: F32 = 1.25

// `turn` goes from 0 to 1 in each lap.
pub fn draw(edit pass: RenderPass, defects: [Defect], turn: F32, pixel_size: F32) {
  pass.draw_quads(
    gpu.Buffer.of(defects),
    :alpha,
    defect => Quad.square(places.of_spot(defect.spot), radius * 1.5),
    (pixel, defect) => bead(defect, pixel.position_2d(), turn, pixel_size),
  )
}

fn bead(defect: Defect, at: Vec2, turn: F32, pixel_size: F32) -> Rgba {
  (away, twist) = (at - places.of_spot(defect.spot), F32(defect.twist))

  // This goes from 0 at the tail of a comet to 1 just ahead of its head.
  along = fract((away.y.atan2(away.x) / tau * sign(twist) - turn) * abs(twist))
  thickness = 0.24 * smoothstep(0.3, 0.8, along) * smoothstep(0.9, 0.8, along).sqrt() - 0.05
  comet = inside(abs(away.length() - radius * 0.5) - thickness, pixel_size)

  face = colors.swatch(defect.tint).mix(white, comet)
  rim.mix(face, inside(away.length() - radius + 0.28, pixel_size))
    .with_alpha(inside(away.length() - radius, pixel_size))
}

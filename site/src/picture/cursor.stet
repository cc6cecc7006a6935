// A ring around the pointer, which shows how far the chosen tool reaches.
import gpu
import graphics { RenderPass }
import shading { Quad, Vec2, abs, black, white }
import ./shapes { inside }

pub data Ring { center: Vec2, radius: F32 }

pub fn draw(edit pass: RenderPass, ring: Ring, pixel_size: F32) {
  pass.draw_quads(
    gpu.Buffer.of([ring]),
    :alpha,
    shown => Quad.square(shown.center, shown.radius + 4 * pixel_size),
    (pixel, shown) => {
      away = abs((pixel.position_2d() - shown.center).length() - shown.radius) / pixel_size
      black.mix(white, inside(away - 0.8, 1)).with_alpha(inside(away - 1.8, 1) * 0.8)
    },
  )
}

// Helpers for cutting small shapes out of quads.
import shading { smoothstep }

// How much of a pixel a shape covers, given how far outside the shape the pixel's middle is.
pub fn inside(distance: F32, pixel_size: F32) -> F32 {
  smoothstep(pixel_size * 0.6, -pixel_size * 0.6, distance)
}

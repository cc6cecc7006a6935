// Helpers for cutting small shapes out of quads.
import shading { Vec2, saturate, smoothstep }

// How much of a pixel a shape covers, given how far outside the shape the pixel's middle is.
pub fn inside(distance: F32, pixel_size: F32) -> F32 {
  smoothstep(pixel_size * 0.6, -pixel_size * 0.6, distance)
}

pub fn distance_to_line(at: Vec2, from: Vec2, to: Vec2) -> F32 {
  along = saturate((at - from).dot(to - from) / ((to - from).length_squared() + 0.0001))
  (at - from.mix(to, along)).length()
}

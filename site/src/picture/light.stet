// The light on whole hills: their shadows, and the gloom of the valleys between them. It changes
// slowly from place to place, so it's worked out in a small picture of its own.
import graphics { Frame, Texture }
import math { tau }
import shading { Camera2d, Vec2, clamp, direction, gray, smoothstep, transparent, vec2 }
import ../places
import ./relief { Relief, climb }

// The way to the lamp, which is low and to the upper left.
pub const to_lamp = vec2(-0.62, -0.785)

pub fn draw(edit frame: Frame, relief: Relief) -> Texture {
  frame.render_to_texture(256, 160, transparent, (edit pass) => {
    pass.camera = Camera2d { top_left: places.top_left, size: places.size }
    pass.fill(pixel => {
      at = pixel.position_2d()
      gray(0.84 + 0.12 * lamplight(relief, at) + 0.06 * prominence(relief, at))
    })
  })
}

// This is about 1 in full light.
pub fn exposure_at(lighting: Texture, at: Vec2) -> F32 {
  lighting.sample((at - places.top_left) / places.size).r
}

// A place is in shadow if the ground toward the lamp rises more steeply than its light falls.
fn lamplight(relief: Relief, at: Vec2) -> F32 {
  here = relief.altitude_near(at)
  var horizon: F32 = -1
  for k in 1..=7 {
    distance = F32(k * k) + 8
    horizon = max(horizon, climb(here, relief.altitude_near(at + to_lamp * distance)) / distance)
  }

  smoothstep(0.22, -0.02, horizon)
}

// How many layers a place stands above the ground around it. It's negative in a valley.
fn prominence(relief: Relief, at: Vec2) -> F32 {
  here = relief.altitude_near(at)
  var sum: F32 = 0
  for k in 0..12 {
    offset = direction(F32(k) * tau / 12) * F32(14 + k % 2 * 20)
    sum += clamp(climb(relief.altitude_near(at + offset), here), -7, 5)
  }

  sum / 12
}

// The shadows of whole hills, the gloom of the valleys between them, and the vapor overhead. These
// change slowly from place to place, so they're worked out in a small picture of their own.
import graphics { Frame, Texture }
import math { tau }
import shading { Camera2d, Vec2, clamp, direction, rgb, smoothstep, transparent, vec2 }
import ../places
import ../rules/atoms { per_percent }
import ../rules/face { Face, cell_at }
import ./relief { Relief, climb }

// The way to the lamp, which is low and to the upper left.
pub const to_lamp = vec2(-0.62, -0.785)

// `exposure` is about 1 in full light. `vapor` is a multiple of the usual vapor, and `excess` is
// how far it's above the supply, as a fraction of that.
pub data Conditions { exposure: F32, vapor: F32, excess: F32 }

pub fn draw(edit frame: Frame, relief: Relief, face: Face) -> Texture {
  supply = F32(face.layout.supply)
  frame.render_to_texture(256, 160, transparent, (edit pass) => {
    pass.camera = Camera2d { top_left: places.top_left, size: places.size }
    pass.fill(pixel => {
      at = pixel.position_2d()
      percent = F32(cell_at(face.cells, places.site_near(at)).atoms.in_vapor) / per_percent
      excess = percent / supply - 1
      exposure = 0.87 + 0.11 * lamplight(relief, at) + 0.05 * prominence(relief, at)
      rgb(exposure + 0.2 * clamp(excess, -0.3, 0.2), percent / 100, excess)
    })
  })
}

pub fn conditions_at(lighting: Texture, at: Vec2) -> Conditions {
  texel = lighting.sample((at - places.top_left) / places.size)
  Conditions { exposure: texel.r, vapor: texel.g, excess: texel.b }
}

// A place is in shadow if the ground toward the lamp rises more steeply than its light falls.
fn lamplight(relief: Relief, at: Vec2) -> F32 {
  here = relief.altitude_near(at)
  var horizon: F32 = -1
  for k in 1..=7 {
    distance = F32(k * k) + 8
    horizon = max(horizon, climb(here, relief.altitude_near(at + to_lamp * distance)) / distance)
  }

  smoothstep(0.22, -0.02, horizon)
}

// How many layers a place stands above the ground around it. It's negative in a valley.
fn prominence(relief: Relief, at: Vec2) -> F32 {
  here = relief.altitude_near(at)
  var sum: F32 = 0
  for k in 0..12 {
    offset = direction(F32(k) * tau / 12) * F32(14 + k % 2 * 20)
    sum += clamp(climb(relief.altitude_near(at + offset), here), -7, 5)
  }

  sum / 12
}

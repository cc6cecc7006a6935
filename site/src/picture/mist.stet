// Draws the vapor: a glow where it's richer than the supply, and motes that sink onto the crystal.
// The richer the vapor is, the more motes there are.
import gpu
import graphics { RenderPass, Texture }
import math { tau }
import shading {
  Quad, Rgb, Vec2, direction, exp, floor, fract, noise, random, rgb, sin, smoothstep, vec2,
}
import ../places
import ./light { Conditions }

const mote_count = 4000
const glow = rgb(0.5, 0.78, 1.15)

// The mist comes back to where it began after this many ticks.
pub const period = 36_000

// `phase` goes from 0 to 1 in each period.
pub fn veil(color: Rgb, at: Vec2, conditions: Conditions, phase: F32) -> Rgb {
  thickness = smoothstep(0.08, 0.6, conditions.excess)
  if thickness == 0 { return color }
  wind = direction(phase * tau) * 40
  curl = direction(noise(at * 0.05 + wind) * 9)
  color.mix(glow, thickness * (0.12 + 0.6 * noise(at * 0.13 + curl - wind).powi(2)))
}

// A mote has no state, since the time says where it is. It's only seen where the vapor, as a
// multiple of the usual, is richer than its `threshold`.
pub data Mote { seed: i32, threshold: F32 }

pub fn motes() -> gpu.Buffer<Mote> {
  gpu.Buffer.filled_by(mote_count, k => Mote {
    seed: i32.wrap(k),
    threshold: (F32(k) / mote_count).pow(0.4) * 2.4,
  })
}

// This goes from 0 when the mote appears to 1 when it has landed, and on into its next life.
fn Mote.age(self, phase: F32) -> F32 { phase * 150 + random(@seed) }

fn Mote.quad(self, lighting: Texture, phase: F32) -> Quad {
  life = (Int(@seed) * 256 + floor(@age(phase)).to_int_clamped(0, 200) % 150) * 2
  landing = places.top_left + places.size * vec2(random(life), random(life + 1))
  if light.conditions_at(lighting, landing).vapor < @threshold { return Quad.square(landing, 0) }

  height = 1 - fract(@age(phase))
  sway = direction(F32(@seed) + height * 3) * 5 + vec2(-9, -4)
  Quad.square(landing + sway * (height * height), 0.65 + height * 0.6)
}

// A high mote is out of focus. It sharpens as it sinks, and flashes when it lands.
fn Mote.brightness(self, uv: Vec2, phase: F32) -> F32 {
  age = fract(@age(phase))
  spot = exp(-(uv * 2 - vec2(1, 1)).length_squared() * 5) - 0.007
  flash = smoothstep(0.8, 0.92, age) * smoothstep(1, 0.92, age)
  max(spot, 0) * (sin(age * tau / 2) * age * 0.4 + flash * 1.1)
}

pub fn draw_motes(edit pass: RenderPass, motes: gpu.Buffer<Mote>, lighting: Texture, phase: F32) {
  pass.draw_quads(
    motes,
    :add,
    mote => mote.quad(lighting, phase),
    (pixel, mote) => (glow * mote.brightness(pixel.uv, phase)).opaque(),
  )
}

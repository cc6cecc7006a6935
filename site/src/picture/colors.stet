// The colors of the crystal. They're mixed in Oklab, where equal steps look equally large.
import math { tau }
import shading { Rgb, Vec2, Vec3, black, cos, direction, mix, rgb, sin, vec2 }
import ../rules/defects { Tint }

// The colors repeat after this many layers, as interference fringes do.
pub const fringe_layers = 7

// Each tint's hue, in degrees. The first few differ most, and none is a sickly yellow-green.
pub const hues: [i32; 16] = [
  225, 355, 176, 62, 298, 28, 262, 156, 328, 200, 76, 280, 10, 243, 45, 313,
]

// A tint as a point on the color wheel, with a z of 1. Bare crystal is all zeros, so in a blend of
// several, z says how much has been built on.
pub fn on_wheel(tint: Tint?) -> Vec3 {
  Vec3.of(direction(F32(hues[tint else return Vec3.zero()]) * tau / 360), 1)
}

const yellow = direction(1.8)
const violet = direction(-0.95)

// Light from a terrace interferes with light from a flat glass above the crystal, so its color goes
// around a cycle as it gets higher. The tint pulls that cycle toward one hue. `exposure` is 1 in
// full light, and `glint` is extra lightness.
pub fn interference(altitude: F32, tint: Vec3, exposure: F32, glint: F32) -> Rgb {
  phase = altitude * tau / fringe_layers
  hue = tint.xy() / (tint.xy().length() + 0.05)
  chroma = hue.rotate(vec2(0.135 + 0.04 * cos(phase), 0.07 * sin(phase)))
  fringe = 0.67 - 0.17 * cos(phase + 0.4) + chroma.dot(yellow) * 0.55
  lightness = mix(0.3 - 0.03 * cos(phase), fringe, tint.z) * exposure + glint

  bare = direction(sin(phase) * 0.5 - 1.75) * 0.06
  from_oklab(lightness, bare.mix(shaded(chroma, lightness), tint.z))
}

// A dim yellow or green would look like mud, so dark colors turn toward violet, as in a painting.
fn shaded(chroma: Vec2, lightness: F32) -> Vec2 {
  turned = chroma + violet * (0.3 * max(0.72 - lightness, 0))
  turned.normalize_or_zero() * chroma.length() * min(1, lightness * 2.2)
}

// The one color that stands for a tint.
pub fn swatch(tint: Tint) -> Rgb { from_oklab(0.62, on_wheel(tint).xy() * 0.17) }

fn from_oklab(lightness: F32, chroma: Vec2) -> Rgb {
  cones = Vec3 {
    x: lightness + 0.3963 * chroma.x + 0.2158 * chroma.y,
    y: lightness - 0.1056 * chroma.x - 0.0639 * chroma.y,
    z: lightness - 0.0895 * chroma.x - 1.2915 * chroma.y,
  }.map(root => root * root * root)

  rgb(
    4.0767 * cones.x - 3.3077 * cones.y + 0.2310 * cones.z,
    -1.2684 * cones.x + 2.6098 * cones.y - 0.3413 * cones.z,
    -0.0042 * cones.x - 0.7034 * cones.y + 1.7076 * cones.z,
  ).max(black)
}

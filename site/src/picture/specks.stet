// Draws the specks of dirt, and a thread across each gap that's too narrow for a step.
import gpu
import graphics { RenderPass }
import shading { Quad, Rgba, Vec2, clamp, direction, exp, noise, random, rgb, saturate, sqrt }
import ../places
import ../rules/dirt { Gap }
import ../rules/lattice { Spot }
import ./light { to_lamp }
import ./shapes { distance_to_line, inside }

const soot = rgb(0.012, 0.008, 0.012)
const ash = rgb(0.42, 0.36, 0.33)
const ember = rgb(1, 0.55, 0.16)

pub fn draw(edit pass: RenderPass, specks: [Spot], shut: gpu.Buffer<Gap>, pixel_size: F32) {
  // A heap of dirt has hundreds of threads, which would hide the crystal unless they were finer.
  boldness = clamp(sqrt(60 / F32(max(shut.size, 1))), 0.2, 1)
  pass.draw_quads(
    shut,
    :alpha,
    gap => Quad.stroke(places.of_spot(gap.from), places.of_spot(gap.to), 1.5),
    (pixel, gap) => {
      away = distance_to_line(pixel.position_2d(), places.of_spot(gap.from), places.of_spot(gap.to))
      soot.mix(ember, inside(away - 0.2, pixel_size))
        .with_alpha(inside(away - 0.62 * boldness, pixel_size) * boldness)
    },
  )

  pass.draw_quads(
    gpu.Buffer.of(specks),
    :alpha,
    speck => Quad.square(places.of_spot(speck), 3.5),
    (pixel, speck) => grain(
      pixel.position_2d() - places.of_spot(speck),
      random(speck.x * 1024 + speck.y),
      pixel_size,
    ),
  )
}

// A grain is a chip with seven flat sides, which are at different distances from its middle.
fn grain(away: Vec2, seed: F32, pixel_size: F32) -> Rgba {
  var outside: F32 = -9, normal = Vec2.zero()
  for side in 0..7 {
    outward = direction(F32(side) * 0.9 + seed * 40)
    beyond = away.dot(outward) - 1.1 - noise(outward * 3 + direction(seed * 9) * 20) * 1.1
    if beyond > outside { (outside, normal) = (beyond, outward) }
  }

  body = inside(outside, pixel_size)
  shadow = exp(-(away + to_lamp * 0.7).length_squared() * 0.3) * 0.8
  lit = saturate(normal.dot(to_lamp) * 0.6 + 0.3).powi(2)
  soot.mix(ash, lit * body).with_alpha(max(body, shadow))
}

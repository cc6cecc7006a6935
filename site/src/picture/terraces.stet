// Draws the face. The height at a pixel is blended from the three cells around it, and a step is
// wherever that passes a whole layer. So steps stay sharp, however closely they're looked at.
import graphics { Grid }
import shading { Rgb, Vec2, Vec3, exp, floor, fract, mix, saturate, smoothstep }
import ../places { row_height }
import ./colors
import ./light { to_lamp }
import ./relief { Sample, climb }

// The surface at one point. `progress` is 0 on the brink of a step, and 1 at the foot of the next,
// which leads up to a terrace that has `tint_above`.
pub data Point { altitude: F32, progress: F32, slope: Vec2, tint: Vec3, tint_above: Vec3 }

// One corner of the triangle around a point. `level` is in layers, and is only for comparing with
// the other two corners.
data Corner { sample: Sample, weight: F32, level: F32 }

pub fn point_at(samples: Grid<Sample>, at: Vec2) -> Point {
  row = floor(at.y / row_height).to_int_clamped(0, places.extent.rows)
  down = at.y / row_height - F32(row)
  slanted = at.x - (F32(row % 2) + down) / 2
  column = floor(slanted).to_int_clamped(0, places.extent.columns)
  across = slanted - F32(column)

  // These cells make a rhombus that leans to the right, and the point is in one half of it.
  (right, below) = (samples.at(column + 1, row), samples.at(column + row % 2, row + 1))
  is_first_half = across + down < 1
  third = if is_first_half {
    samples.at(column, row)
  } else {
    samples.at(column + row % 2 + 1, row + 1)
  }

  third_rise = if is_first_half { -third.rise_east } else { right.rise_southeast }
  blend([
    Corner { sample: right, weight: min(across, 1 - down), level: right.progress },
    Corner {
      sample: below,
      weight: min(down, 1 - across),
      level: right.progress + right.rise_southwest,
    },
    Corner { sample: third, weight: (1 - across - down).abs(), level: right.progress + third_rise },
  ])
}

fn blend(corners: [Corner; 3]) -> Point {
  base = corners[0].sample.altitude
  var level: F32 = 0, altitude = base, slope = Vec2.zero()
  for corner in corners {
    level += corner.level * corner.weight
    altitude += climb(base, corner.sample.altitude) * corner.weight
    slope += corner.sample.slope * corner.weight
  }

  (tint, tint_above) = (tint_on(corners, floor(level)), tint_on(corners, floor(level) + 1))
  Point { altitude, progress: fract(level), slope, tint, tint_above }
}

// A terrace takes its tint from the cells that are on it, so that a new tint arrives with a step.
fn tint_on(corners: [Corner; 3], layer: F32) -> Vec3 {
  var sum = Vec3.zero(), total: F32 = 0
  for corner in corners {
    say = (corner.weight + 0.01) * (if floor(corner.level) == layer { 1 } else { 0.001 })
    sum += corner.sample.tint * say
    total += say
  }

  sum / total
}

// `pixel_size` is in cells, and `exposure` says how well this part of the hillside is lit.
pub fn Point.color(self, pixel_size: F32, exposure: F32) -> Rgb {
  steepness = @slope.length() + 0.0001
  (behind_brink, before_foot) = (@progress / steepness, (1 - @progress) / steepness)
  facing = -@slope.dot(to_lamp) / steepness

  // Where steps are too crowded to tell apart, they merge into a smooth cliff.
  clarity = smoothstep(0.6, 0.2, steepness * pixel_size)
  riser = smoothstep(pixel_size * 1.2, 0, before_foot)
  terrace = mix(@altitude - 0.5, @altitude - @progress + riser, clarity)

  shadow = exp(-before_foot / (0.9 - 0.4 * facing)) * (1 - riser) * (0.4 - 0.1 * facing)
  glint = max(riser, exp(-behind_brink / (pixel_size * 0.7 + 0.05))) * (0.16 + 0.08 * facing)
  facet = 1 + 0.09 * facing * saturate(steepness * 8)
  light = exposure * facet * mix(0.7, 1 - shadow, clarity)
  colors.interference(terrace, @tint.mix(@tint_above, riser), light, glint * clarity)
}

// The mark that a loop or a ruler has wherever it goes up or down a step.
import shading { Rgb, Rgba, Vec2, abs, black, rgb, sign }
import ./shapes { inside }

// `climb` is the steps that it stands for, which are negative going down. A mark with none isn't
// drawn. `heading` is the way that its line runs there.
pub data Mark { at: Vec2, climb: i32, heading: Vec2 }

pub fn color_of(climb: i32) -> Rgb {
  if climb > 0 { rgb(1, 0.72, 0.1) } else { rgb(0.15, 0.75, 1) }
}

// It points up for a step up, and down for a step down.
pub fn triangle(away: Vec2, climb: i32, pixel_size: F32) -> Rgba {
  below = away.y * sign(F32(climb))
  outside = max(abs(away.x) * 0.866 - below * 0.5, below) - 0.55
  black.mix(color_of(climb), inside(outside, pixel_size))
    .with_alpha(inside(outside - 0.3, pixel_size))
}

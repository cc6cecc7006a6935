// The tools, and what each one does when the face is touched. Positions are in cells.
import icons { Drawing }
import shading { Vec2 }
import ./bench

pub table Tool | label: Str     | icon: Drawing    | hint: Str {
  right        | "Right-handed" | icons.rotate_cw  | "Tap to pin a defect that winds clockwise. Tap it again for more twist."
  left         | "Left-handed"  | icons.rotate_ccw | "Tap to pin a defect that winds counterclockwise. Opposite twists cancel."
}

pub var chosen = Tool.right

pub fn choose(tool: Tool) { @chosen = tool }

pub fn tap(at: Vec2) {
  match @chosen {
    :right => bench.pin(at, :right)
    :left => bench.pin(at, :left)
  }
}

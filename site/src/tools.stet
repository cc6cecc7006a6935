// The tools, and what each one does when the face is touched. Positions are in cells.
import icons { Drawing }
import shading { Vec2 }
import ./bench
import ./picture/cursor { Ring }
import ./rules/dirt
import ./rules/layout

pub table Tool | label: Str     | icon: Drawing    | hint: Str {
  right        | "Right-handed" | icons.rotate_cw  | "Tap to pin a defect that winds clockwise. Tap it again for more twist."
  left         | "Left-handed"  | icons.rotate_ccw | "Tap to pin a defect that winds counterclockwise. Opposite twists cancel."
  dirt         | "Dirt"         | icons.grip       | "Tap or drag to drop specks. No step can pass between two that a hot thread joins."
  erase        | "Erase"        | icons.eraser     | "Tap or drag to take away defects and specks."
}

pub var chosen = Tool.right

// Where the pointer is, if it's over the face.
var pointer: Vec2? = none

// Where the drag that's under way last did something.
var last_dab: Vec2? = none

// A speck that's dropped inside the dirt tool's ring shuts the gap to one at its middle.
pub live reach: Ring? = match @chosen {
  :dirt => @pointer.map(center => Ring { center, radius: dirt.narrowest_gap(bench.layout.supply) })
  :erase => @pointer.map(center => Ring { center, radius: layout.reach })
  :right | :left => none
}

pub fn choose(tool: Tool) { @chosen = tool }

pub fn hover(at: Vec2?) { @pointer = at }

pub fn tap(at: Vec2) {
  match @chosen {
    :right => bench.pin(at, :right)
    :left => bench.pin(at, :left)
    :dirt => bench.drop_speck(at)
    :erase => bench.erase(at)
  }
}

// A drag is a row of evenly spaced taps, however quickly the pointer moves.
pub fn drag(from: Vec2, to: Vec2) {
  spacing: F32 = match @chosen {
    :dirt => 11
    :erase => 2
    :right | :left => return
  }

  if @last_dab is none { tap(from) }
  var dab = @last_dab else from
  while (to - dab).length() >= spacing {
    dab += (to - dab).normalize_or_zero() * spacing
    tap(dab)
  }

  @last_dab = dab
}

pub fn release() { @last_dab = none }

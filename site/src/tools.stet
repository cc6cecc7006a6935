// The tools, and what each one does when the face is touched. Positions are in cells.
import icons { Drawing }
import shading { Vec2 }
import ./bench
import ./picture/cursor { Ring }
import ./rules/dirt
import ./rules/layout
import ./survey
import ./weather

pub table Tool | label: Str     | icon: Drawing    | hint: Str {
  right        | "Right-handed" | icons.rotate_cw  | "Tap to pin a defect that winds clockwise. Tap it again for more twist."
  left         | "Left-handed"  | icons.rotate_ccw | "Tap to pin a defect that winds counterclockwise. Opposite twists cancel."
  dirt         | "Dirt"         | icons.grip       | "Tap or drag to drop specks. No step can pass between two that a hot thread joins."
  puff         | "Puff"         | icons.wind       | "Hold to blow extra vapor. Feed a summit, and its hill takes ground from the others."
  lasso        | "Loop"         | icons.lasso      | "Draw a loop, and count the steps up and down around it. Tap to clear it."
  erase        | "Erase"        | icons.eraser     | "Tap or drag to take away defects and specks."
}

pub var chosen = Tool.right

// Where the pointer is, if it's over the face.
var pointer: Vec2? = none

// Where the drag that's under way last did something.
var last_dab: Vec2? = none

var is_held = false

// Where the world has yet to be puffed on.
var breath: Vec2? = none

// A speck that's dropped inside the dirt tool's ring shuts the gap to one at its middle.
pub live reach: Ring? = match @chosen {
  :dirt => @pointer.map(center => Ring { center, radius: dirt.narrowest_gap(bench.layout.supply) })
  :puff => @pointer.map(center => Ring { center, radius: weather.puff_radius })
  :erase => @pointer.map(center => Ring { center, radius: layout.reach })
  :right | :left | :lasso => none
}

pub fn choose(tool: Tool) { @chosen = tool }

pub fn hover(at: Vec2?) { @pointer = at }

pub fn press(at: Vec2) { (@pointer, @is_held) = (at, true) }

pub fn tap(at: Vec2) {
  match @chosen {
    :right => bench.pin(at, :right)
    :left => bench.pin(at, :left)
    :dirt => bench.drop_speck(at)
    :puff => @breath = at
    :lasso => survey.clear_loop()
    :erase => bench.erase(at)
  }
}

// A drag is a row of evenly spaced dabs, however quickly the pointer moves.
pub fn drag(from: Vec2, to: Vec2) {
  spacing: F32 = match @chosen {
    :dirt => 11
    :lasso | :erase => 3
    :right | :left | :puff => return
  }

  if @last_dab is none {
    tap(from)
    dab(from)
  }

  var at = @last_dab else from
  while (to - at).length() >= spacing {
    at += (to - at).normalize_or_zero() * spacing
    dab(at)
  }

  @last_dab = at
}

fn dab(at: Vec2) {
  if @chosen == :lasso { survey.add_corner(at) } else { tap(at) }
}

pub fn release() { (@last_dab, @is_held) = (none, false) }

// Where to puff in this frame, if anywhere.
pub fn take_breath() -> Vec2? {
  if @is_held and @chosen == :puff { @pointer } else { @breath.take() }
}

// The tools, and what each one does when the face is touched. Positions are in cells.
import icons { Drawing }
import shading { Vec2 }
import ./bench
import ./gauge
import ./picture/cursor { Ring }
import ./recorder
import ./rules/dirt
import ./rules/layout
import ./strokes
import ./survey
import ./weather

// With a tool that doesn't take drags, a drag moves the view.
pub table Tool | label: Str     | icon: Drawing    | takes_drags: Bool {
  right        | "Right-handed" | icons.rotate_cw  | false
  left         | "Left-handed"  | icons.rotate_ccw | false
  dirt         | "Dirt"         | icons.grip       | true
  puff         | "Puff"         | icons.wind       | true
  lasso        | "Loop"         | icons.lasso      | true
  erase        | "Erase"        | icons.eraser     | true
  ruler        | "Ruler"        | icons.ruler      | true
}

pub table hint(tool: Tool) -> Str {
  :right => "Tap to pin a defect that winds clockwise. Tap it again for more twist."
  :left  => "Tap to pin a defect that winds counterclockwise. Opposite twists cancel."
  :dirt  => "Tap or drag to drop specks. No step gets past a thread until the vapor is richer."
  :puff  => "Hold to blow extra vapor. Feed a summit, and its hill takes ground from the others."
  :lasso => "Draw a loop, and count the steps up and down around it. Tap to clear it."
  :erase => "Tap or drag to take away defects and specks."
  :ruler => "Drag across the steps to lay a ruler, and then record its rate. Tap to clear it."
}

pub var chosen = Tool.right

// Where the pointer is, if it's over the face.
pub var pointer: Vec2? = none
var is_held = false

// The browser has no cursor to show where the keys have moved it.
var is_keyed = false

// Where the drag that's under way last did something, or where its ruler starts.
var last_dab: Vec2? = none

// Where a tap has asked for a puff that the world hasn't had yet.
var breath: Vec2? = none

// A speck that's dropped at the middle of the dirt tool's ring shuts the gap to any inside it.
pub live reach: Ring? = match @chosen {
  :dirt => @pointer.map(center => Ring { center, radius: dirt.narrowest_gap(bench.layout.supply) })
  :puff => @pointer.map(center => Ring { center, radius: weather.puff_radius })
  :erase => @pointer.map(center => Ring { center, radius: layout.reach })
  :right | :left | :lasso | :ruler if @is_keyed =>
    @pointer.map(center => Ring { center, radius: 2 })
  :right | :left | :lasso | :ruler => none
}

pub fn choose(tool: Tool) { (@chosen, @last_dab) = (tool, none) }

pub fn hover(at: Vec2?) {
  end_keyed_drag()
  (@pointer, @is_keyed) = (at, false)
}

pub fn aim(at: Vec2) { (@pointer, @is_keyed) = (at, true) }

pub fn press(at: Vec2) { (@pointer, @last_dab, @is_held) = (at, none, true) }

pub fn release() { (@last_dab, @is_held) = (none, false) }

// Keys are never lifted as a mouse's button is, so other things have to end their drag.
pub fn end_keyed_drag() {
  if @is_keyed { @last_dab = none }
}

pub fn tap(at: Vec2) {
  bench.begin_touch()
  match @chosen {
    :lasso => survey.clear_loop()
    :ruler => gauge.clear()
    else => dab(at)
  }
}

pub fn drag(from: Vec2, to: Vec2) {
  if @last_dab is none {
    bench.begin_touch()
    if @chosen == :lasso { survey.clear_loop() }
    dab(from)
  }

  last = @last_dab else from
  if @chosen == :ruler {
    @last_dab = last
    gauge.lay(last, to)
  } else if @chosen == :dirt {
    @last_dab = to
    bench.extend_fence(last, to)
  } else {
    dabs = strokes.dabs(last, to)
    for at in dabs { dab(at) }
    @last_dab = dabs.last() else last
  }
}

fn dab(at: Vec2) {
  match @chosen {
    :right => bench.pin(at, :right)
    :left => bench.pin(at, :left)
    :dirt => bench.drop_speck(at)
    :puff => {
      recorder.abandon(:puff)
      @breath = at
    }
    :lasso => survey.add_corner(at)
    :erase => bench.erase(at)
    :ruler => {}
  }
}

// Where to puff in this frame, if anywhere.
pub fn take_breath() -> Vec2? {
  if not (@is_held and @chosen == :puff) { return @breath.take() }
  if @pointer is not none { recorder.abandon(:puff) }
  @pointer
}

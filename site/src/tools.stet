// The tools, and what each one does when the face is touched. Positions are in cells.
import icons { Drawing }
import shading { Vec2 }
import ./bench
import ./gauge
import ./picture/cursor { Ring }
import ./pointer { Pointer, Stroke }
import ./recorder
import ./rules/dirt
import ./rules/layout
import ./survey
import ./weather

// With a tool that doesn't take drags, a drag moves the view.
pub table Tool | label: Str     | icon: Drawing    | takes_drags: Bool {
  right        | "Right-handed" | icons.rotate_cw  | false
  left         | "Left-handed"  | icons.rotate_ccw | false
  dirt         | "Dirt"         | icons.grip       | true
  puff         | "Puff"         | icons.wind       | true
  lasso        | "Loop"         | icons.lasso      | true
  erase        | "Erase"        | icons.eraser     | true
  ruler        | "Ruler"        | icons.ruler      | true
}

pub table hint(tool: Tool) -> Str {
  :right => "Tap to pin a defect that winds clockwise. Tap it again for more twist."
  :left  => "Tap to pin a defect that winds counterclockwise. Opposite twists cancel."
  :dirt  => "Tap or drag to drop specks. No step gets past a thread until the vapor is richer."
  :puff  => "Hold to blow extra vapor. Feed a summit, and its hill takes ground from the others."
  :lasso => "Draw a loop, and count the steps up and down around it. Tap to clear it."
  :erase => "Tap or drag to take away defects and specks."
  :ruler => "Drag across the steps to lay a ruler, and then record its rate. Tap to clear it."
}

// This is called once for a tap, and after each move of a drag.
pub fn Tool.apply(self, edit stroke: Stroke) {
  if stroke.is_new() { bench.begin_touch() }
  match self {
    :right => bench.pin(stroke.start, :right)
    :left => bench.pin(stroke.start, :left)
    :dirt => {
      if stroke.is_new() { bench.drop_speck(stroke.start) }
      if stroke.is_drag() {
        bench.extend_fence(edit stroke.fence, stroke.from, stroke.to)
      }
    }
    :puff => if stroke.take_dabs().last() is some(at) { ask_for_puff(at) }
    :lasso => {
      if stroke.is_new() { survey.clear_loop() }
      if stroke.is_drag() {
        for at in stroke.take_dabs() { survey.add_corner(at) }
      }
    }
    :erase => for at in stroke.take_dabs() { bench.erase(at) }
    :ruler => if stroke.is_drag() { gauge.lay(stroke.start, stroke.to) } else { gauge.clear() }
  }
}

// A speck that's dropped at the middle of the dirt tool's ring shuts the gap to any inside it.
// Tools that have no reach only need a ring for the keys, since the browser shows no cursor for
// those.
pub fn Tool.ring_around(self, pointer: Pointer) -> Ring? {
  center = try pointer.place
  match self {
    :dirt => Ring { center, radius: dirt.narrowest_gap(bench.layout.supply) }
    :puff => Ring { center, radius: weather.puff_radius }
    :erase => Ring { center, radius: layout.reach_cells }
    :right | :left | :lasso | :ruler if pointer.is_keyed => Ring { center, radius: 2 }
    :right | :left | :lasso | :ruler => none
  }
}

// ## Puffs

// The world only takes a puff when it gets a frame, so one waits here until then.
var waiting_puff: Vec2? = none

fn ask_for_puff(at: Vec2) {
  recorder.abandon(:puff)
  @waiting_puff = at
}

// Where to puff in this frame, if anywhere. Puff blows for as long as it's held.
pub fn take_puff(tool: Tool, pointer: Pointer) -> Vec2? {
  if not (pointer.is_held and tool == :puff) { return @waiting_puff.take() }
  if pointer.place is not none { recorder.abandon(:puff) }
  pointer.place
}

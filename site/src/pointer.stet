// The pointer, and the drag that it's making. Positions are in cells.
import shading { Vec2 }
import ./rules/fencing { Fence }
import ./strokes

// `place` is none when it's off the face. It's held while a button or a finger is down, and keyed
// if the keys were the last to move it.
pub type Pointer {
  pub readonly place: Vec2? = none,
  pub readonly is_held: Bool = false,
  pub readonly is_keyed: Bool = false,
  drag: Stroke? = none,
}

pub fn Pointer.new() -> Pointer { Pointer {} }

// The mouse or a finger has moved it.
pub fn Pointer.hover(edit self, at: Vec2?) {
  @end_keyed_drag()
  (@place, @is_keyed) = (at, false)
}

// The keys have moved it.
pub fn Pointer.aim(edit self, at: Vec2) { (@place, @is_keyed) = (at, true) }

pub fn Pointer.press(edit self, at: Vec2) {
  @end_drag()
  (@place, @is_held) = (at, true)
}

pub fn Pointer.release(edit self) {
  @end_drag()
  @is_held = false
}

// The drag that's under way, taken on to `to`. If there's none, it's a new one from `from`.
pub fn Pointer.drag_to(self, from: Vec2, to: Vec2) -> Stroke {
  so_far = @drag else Stroke.at(from)
  Stroke { ..so_far, from: so_far.to, to, moves: so_far.moves + 1 }
}

pub fn Pointer.keep_drag(edit self, take drag: Stroke) { @drag = drag }

// A button that's still down begins a new drag with its next move.
pub fn Pointer.end_drag(edit self) { @drag = none }

// Keys are never lifted as a mouse's button is, so other things have to end their drag.
pub fn Pointer.end_keyed_drag(edit self) {
  if @is_keyed { @end_drag() }
}

// ## What a tool is given

// A tap, or a drag as far as it has gone. `from` and `to` are the ends of its latest move.
pub type Stroke {
  pub readonly start: Vec2,
  pub readonly from: Vec2,
  pub readonly to: Vec2,
  pub fence: Fence = Fence(),
  moves: Int = 0,
  last_dab: Vec2? = none,
}

// It's a tap, unless it moves.
pub fn Stroke.at(start: Vec2) -> Stroke { Stroke { start, from: start, to: start } }

pub fn Stroke.is_drag(self) -> Bool { @moves > 0 }

// Whether this is the first that a tool sees of it.
pub fn Stroke.is_new(self) -> Bool { @moves <= 1 }

// The places along it, a cell apart, that haven't been dabbed yet. The first is its start.
pub fn Stroke.take_dabs(edit self) -> List<Vec2> {
  dabs = match @last_dab {
    some(last) => strokes.dabs(last, @to)
    none => [@start] + strokes.dabs(@start, @to)
  }

  if not dabs.is_empty() { @last_dab = dabs.last() }
  dabs
}

// Turns the canvas's events and the pointer's keys into moves of the view and uses of the tools.
import shading { Vec2, vec2 }
import extra/gestures { Motion, Pointers }
import ./bench
import ./tools
import ./viewport { Viewport }

// A key moves the pointer by this many pixels.
const key_stride: F32 = 12

pub var viewport = Viewport()
var pointers = Pointers.new()

// Once a second finger is down, the tools are left alone until all have been lifted.
var is_pinching = false

pub fn press(event: PointerEvent) {
  if event.button != 0 { return }
  @pointers.press(event)
  @is_pinching = @pointers.count() > 1
  if @is_pinching { tools.release() } else { tools.press(place_of(event)) }
}

pub fn move(event: PointerEvent) {
  tools.hover(place_of(event))
  motion = @pointers.move(event) else return
  if @is_pinching or not tools.chosen.takes_drags { return move_view(motion, window_of(event)) }

  tools.drag(@viewport.locate(start_of(motion), window_of(event)), place_of(event))
}

pub fn lift(event: PointerEvent) {
  if @pointers.lift(event) { tools.tap(place_of(event)) }
  tools.release()
}

pub fn cancel(event: PointerEvent) {
  @pointers.cancel(event)
  tools.release()
}

pub fn turn_wheel(event: PointerEvent) {
  event.prevent_default()
  move_view(gestures.wheel(event, always_zooms: true), window_of(event))
  tools.hover(place_of(event))
}

// The arrows pan, and +, - and 0 zoom.
pub fn press_key(event: KeyEvent) {
  window = whole_window()
  motion = gestures.key(event, F64(window.x), F64(window.y)) else return
  move_view(motion, window)
}

// Moves the pointer for a key. A drag can't go on if the window's edge has pushed the pointer away.
pub fn steer(way: Vec2, is_dragging: Bool) {
  from = keyed_place()
  to = @viewport.shifted(from, way * key_stride, whole_window())
  if tools.pointer is some(at) and (at - from).length() > 0.5 { tools.end_keyed_drag() }
  if is_dragging and tools.chosen.takes_drags { tools.drag(from, to) } else { tools.release() }
  tools.aim(to)
}

pub fn tap_by_key() {
  at = keyed_place()
  tools.release()
  tools.aim(at)
  tools.tap(at)
}

// Any drag ends first, and a pointer that's still down does nothing until it's pressed again.
pub fn undo() {
  if not bench.can_undo { return }
  @pointers = Pointers.new()
  tools.release()
  bench.undo()
}

// The keys take the pointer from where it is, or from the middle, and keep it in view.
fn keyed_place() -> Vec2 {
  window = whole_window()
  at = tools.pointer else return @viewport.locate(window / 2, window)
  @viewport.shifted(at, Vec2.zero(), window)
}

fn whole_window() -> Vec2 {
  (width, height) = Window.size()
  vec2(F32(max(width, 1)), F32(max(height, 1)))
}

fn move_view(motion: Motion, window: Vec2) {
  @viewport.follow(start_of(motion), vec2(F32(motion.x), F32(motion.y)), F32(motion.scale), window)
}

fn start_of(motion: Motion) -> Vec2 { vec2(F32(motion.x - motion.dx), F32(motion.y - motion.dy)) }

fn window_of(event: PointerEvent) -> Vec2 {
  vec2(F32(max(event.width, 1.0)), F32(max(event.height, 1.0)))
}

fn place_of(event: PointerEvent) -> Vec2 {
  @viewport.locate(vec2(F32(event.x), F32(event.y)), window_of(event))
}

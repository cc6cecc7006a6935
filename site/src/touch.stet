// Turns the canvas's events and the pointer's keys into moves of the view and uses of the tools.
import shading { Vec2, vec2 }
import extra/gestures { Motion, Pointers }
import ./bench
import ./pointer { Pointer, Stroke }
import ./tools { Tool }
import ./viewport { Viewport }

// A key moves the pointer by this many pixels.
const key_stride: F32 = 12

// A place comes back from the window's pixels a little rounded. If it's off by more than this many
// cells, the window's edge has pushed it.
const rounding_slack: F32 = 0.5

pub var tool = Tool.right
pub var pointer = Pointer()
pub var viewport = Viewport()

// The mouse's button and the fingers that are down.
var contacts = Pointers.new()

// Once a second finger is down, the tools are left alone until all have been lifted.
var is_pinching = false

// ## The mouse and fingers

pub fn press(event: PointerEvent) {
  if event.button != 0 { return }
  @contacts.press(event)
  @is_pinching = @contacts.count() > 1
  if @is_pinching { @pointer.release() } else { @pointer.press(place_of(event)) }
}

pub fn move(event: PointerEvent) {
  @pointer.hover(place_of(event))
  motion = @contacts.move(event) else return
  if @is_pinching or not @tool.takes_drags { return move_view(motion, window_of(event)) }

  drag(@viewport.locate(start_of(motion), window_of(event)), place_of(event))
}

pub fn lift(event: PointerEvent) {
  if @contacts.lift(event) { tap(place_of(event)) }
  @pointer.release()
}

pub fn cancel(event: PointerEvent) {
  @contacts.cancel(event)
  @pointer.release()
}

pub fn leave() { @pointer.hover(none) }

pub fn turn_wheel(event: PointerEvent) {
  event.prevent_default()
  move_view(gestures.wheel(event, always_zooms: true), window_of(event))
  @pointer.hover(place_of(event))
}

// ## Keys

// The arrows pan, and +, - and 0 zoom.
pub fn press_key(event: KeyEvent) {
  window = whole_window()
  motion = gestures.key(event, F64(window.x), F64(window.y)) else return
  move_view(motion, window)
}

// Moves the pointer for a key. A drag can't go on if the window's edge has pushed the pointer away.
pub fn steer(way: Vec2, is_dragging: Bool) {
  from = keyed_place()
  to = @viewport.shifted(from, way * key_stride, whole_window())
  if @pointer.place is some(at) and (at - from).length() > rounding_slack {
    @pointer.end_keyed_drag()
  }

  if is_dragging and @tool.takes_drags { drag(from, to) } else { @pointer.release() }
  @pointer.aim(to)
}

pub fn tap_by_key() {
  at = keyed_place()
  @pointer.release()
  @pointer.aim(at)
  tap(at)
}

// The keys take the pointer from where it is, or from the middle, and keep it in view.
fn keyed_place() -> Vec2 {
  window = whole_window()
  at = @pointer.place else return @viewport.locate(window / 2, window)
  @viewport.shifted(at, Vec2.zero(), window)
}

// ## The controls, and their shortcuts

pub fn choose(tool: Tool) {
  @pointer.end_drag()
  @tool = tool
}

pub fn note_use_of_bar() { @pointer.end_keyed_drag() }

// Any drag ends first, and a pointer that's still down does nothing until it's pressed again.
pub fn undo() {
  if not bench.can_undo { return }
  @contacts = Pointers.new()
  @pointer.release()
  bench.undo()
}

// ## Using the tool, and moving the view

fn tap(at: Vec2) {
  var stroke = Stroke.at(at)
  @tool.apply(edit stroke)
}

fn drag(from: Vec2, to: Vec2) {
  var stroke = @pointer.drag_to(from, to)
  @tool.apply(edit stroke)
  @pointer.keep_drag(stroke)
}

fn whole_window() -> Vec2 {
  (width, height) = Window.size()
  vec2(F32(max(width, 1)), F32(max(height, 1)))
}

fn move_view(motion: Motion, window: Vec2) {
  @viewport.follow(start_of(motion), vec2(F32(motion.x), F32(motion.y)), F32(motion.scale), window)
}

fn start_of(motion: Motion) -> Vec2 { vec2(F32(motion.x - motion.dx), F32(motion.y - motion.dy)) }

fn window_of(event: PointerEvent) -> Vec2 {
  vec2(F32(max(event.width, 1.0)), F32(max(event.height, 1.0)))
}

fn place_of(event: PointerEvent) -> Vec2 {
  @viewport.locate(vec2(F32(event.x), F32(event.y)), window_of(event))
}

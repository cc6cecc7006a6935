// What a person does on the page. Places are in cells, as in places.stet.
import test_tabs { BrowserTab, becomes_true, css, open_blank_tab, wait }

// ## Opening it

// A test's GPU is slow, so it draws only when there's something to look at.
pub fn open_page(scene: Str, has_touch: Bool = false, reduces_motion: Bool = false) -> BrowserTab {
  tab = open_blank_tab()
  tab.add_gpu()
  if has_touch { tab.add_touch_screen() }
  if reduces_motion { tab.set_reduced_motion(true) }
  tab.resize(1143, 696)
  tab.set_frame_rate(15)
  tab.set_gpu_drawing(false)
  tab.visit("/#{scene}")
  wait(200ms)
  tab
}

// A paused face, whose one defect has three twists. Its three steps run due east from (192, 110).
pub fn open_triple_step() -> BrowserTab {
  tab = open_page("bare")
  pause(tab)
  for _ in 0..3 { tap(tab, 192.0, 110.0) }
  tab
}

pub fn open_scene(tab: BrowserTab, title: Str) {
  tab.click("Scenes")
  tab.click(title)
}

// ## Letting time pass

// Pauses, and waits for the panel to catch up.
pub fn pause(tab: BrowserTab) {
  tab.click("Pause")
  wait(400ms)
}

pub fn hurry_then_pause(tab: BrowserTab, time: Duration) {
  tab.click("Four times as fast")
  wait(time)
  pause(tab)
}

pub fn finish_recording(tab: BrowserTab) {
  expect becomes_true(11s, () => tab.count(css("progress")) == 0)
}

// ## Pointing

// The window is just the shape of the face, with three pixels to a cell.
pub fn pixel_at(x: F64, y: F64) -> (F64, F64) { ((x - 1.0) * 3.0, (y - 1.0) * 3.0) }

pub fn point_at(tab: BrowserTab, x: F64, y: F64) {
  (across, down) = pixel_at(x, y)
  tab.point_at(css("canvas"), across, down)
}

// Moves the tool's ring to a corner, where no test looks.
pub fn point_away(tab: BrowserTab) { point_at(tab, 360.0, 20.0) }

pub fn tap(tab: BrowserTab, x: F64, y: F64) {
  point_at(tab, x, y)
  tab.pointer_down()
  tab.pointer_up()
}

pub fn tap_middle(tab: BrowserTab) {
  canvas = tab.bounding_box(css("canvas"))
  tab.point_at(css("canvas"), canvas.width / 2.0, canvas.height / 2.0)
  tab.pointer_down()
  tab.pointer_up()
}

pub fn drag(tab: BrowserTab, path: [(F64, F64)]) {
  for k, (x, y) in path {
    point_at(tab, x, y)
    if k == 0 { tab.pointer_down() }
  }

  tab.pointer_up()
}

// ## Using the tools

// Uses a tool once. The page gets no frame after it, so a test can see what shows at once.
pub fn tap_with(tab: BrowserTab, tool: Str, x: F64, y: F64) {
  tab.click(tool)
  tap(tab, x, y)
}

// Fills the face with 16 defects, in rows of six.
pub fn pin_sixteen(tab: BrowserTab) {
  for k in 0..16 {
    tap(tab, 110.0 + 45.0 * F64(k % 6), 55.0 + 45.0 * F64(k / 6))
  }
}

// Drags out more than the 150 specks that the face holds, and keeps clear of its middle.
pub fn drop_all_specks(tab: BrowserTab) {
  tab.click("Dirt")
  for y in [60.0, 75.0, 90.0, 140.0, 155.0] { drag(tab, [(10.0, y), (370.0, y)]) }
}

pub fn draw_loop(tab: BrowserTab, corners: [(F64, F64)]) {
  tab.click("Loop")
  drag(tab, corners)
}

// These go around (192, 110), and around both defects of "Opposite hands".
pub const middle_box = [(160.0, 80.0), (224.0, 80.0), (224.0, 140.0), (160.0, 140.0)]
pub const pair_box = [(150.0, 80.0), (240.0, 80.0), (240.0, 140.0), (150.0, 140.0)]

pub fn lay_ruler(tab: BrowserTab, start: (F64, F64), end: (F64, F64)) {
  tab.click("Ruler")
  drag(tab, [start, end])
  wait(200ms)
}

// Records a row, on a page that's running at four times the speed.
pub fn record(tab: BrowserTab) {
  tab.click("Record")
  wait(2500ms)
  finish_recording(tab)
}

// ## Keys

// A key moves the pointer by four cells. With no mouse, it starts in the middle, at (191.5, 117).
pub fn drag_east(tab: BrowserTab, presses: Size) {
  for _ in 0..presses { tab.press("shift+d") }
}

pub fn tab_to(tab: BrowserTab, control: Str, key: Str = "tab") {
  for _ in 0..20 {
    if not tab.is_focused(control) { tab.press(key) }
  }

  expect tab.is_focused(control)
}

pub fn hold_key(tab: BrowserTab, key: Str, presses: Int) {
  tab.key_down(key)
  for _ in 1..presses { tab.key_repeat(key) }
  tab.key_up(key)
}

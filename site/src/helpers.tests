// Ways to open the page and look at it. Places are in cells, as in places.stet.
import test_tabs { BoundingBox, BrowserTab, TestColor, becomes_true, css, open_blank_tab, wait }
import ./picture/eye { Seen, Shade }

// The window is just the shape of the face, with this many pixels to a cell.
const scale = 3.0

// A test's GPU is slow, so it draws only when there's something to look at.
pub fn open_page(scene: Str, has_touch: Bool = false) -> BrowserTab {
  tab = open_blank_tab()
  tab.add_gpu()
  if has_touch { tab.add_touch_screen() }
  tab.resize(1143, 696)
  tab.set_frame_rate(15)
  tab.set_gpu_drawing(false)
  tab.visit("/#{scene}")
  wait(200ms)
  tab
}

// Draws a new picture, for `color` to read.
pub fn look(tab: BrowserTab) {
  tab.set_gpu_drawing(true)
  wait(140ms)
}

pub fn grow_for(tab: BrowserTab, time: Duration) {
  tab.set_gpu_drawing(false)
  wait(time)
  look(tab)
}

pub fn color(tab: BrowserTab, x: F64, y: F64) -> TestColor {
  tab.color_at(css("canvas"), (x - 1.0) * scale, (y - 1.0) * scale)
}

pub fn point_at(tab: BrowserTab, x: F64, y: F64) {
  tab.point_at(css("canvas"), (x - 1.0) * scale, (y - 1.0) * scale)
}

pub fn tap(tab: BrowserTab, x: F64, y: F64) {
  point_at(tab, x, y)
  tab.pointer_down()
  tab.pointer_up()
}

pub fn drag(tab: BrowserTab, path: [(F64, F64)]) {
  for k, (x, y) in path {
    point_at(tab, x, y)
    if k == 0 { tab.pointer_down() }
  }

  tab.pointer_up()
}

// Uses a tool once. The page gets no frame after it, so a test can see what shows at once.
pub fn tap_with(tab: BrowserTab, tool: Str, x: F64, y: F64) {
  tab.click(tool)
  tap(tab, x, y)
}

// Fills the face with 16 defects, in rows of six.
pub fn pin_sixteen(tab: BrowserTab) {
  for k in 0..16 {
    tap(tab, 110.0 + 45.0 * F64(k % 6), 55.0 + 45.0 * F64(k / 6))
  }
}

// Drags out more than the 150 specks that the face holds, and keeps clear of its middle.
pub fn drop_all_specks(tab: BrowserTab) {
  tab.click("Dirt")
  for y in [60.0, 75.0, 90.0, 140.0, 155.0] { drag(tab, [(10.0, y), (370.0, y)]) }
}

pub fn tap_middle(tab: BrowserTab) {
  canvas = tab.bounding_box(css("canvas"))
  tab.point_at(css("canvas"), canvas.width / 2.0, canvas.height / 2.0)
  tab.pointer_down()
  tab.pointer_up()
}

// Each message is whole and inside the window, and overlaps neither another nor any of `others`.
pub fn expect_messages_clear_of(tab: BrowserTab, others: Str) {
  (window, messages) = (tab.bounding_box(css("canvas")), tab.bounding_boxes(css(".toast")))
  kept_clear = tab.bounding_boxes(css(others))
  expect not tab.overflows_horizontally(css(".toasts"))
  for k, box in messages {
    expect 0.0 <= box.x and box.x + box.width <= window.width
    expect 0.0 <= box.y and box.y + box.height <= window.height
    expect (kept_clear + messages[..k]).filter(other => other.overlaps(box)) == []
  }
}

// Pauses, and waits for the panel to catch up.
pub fn pause(tab: BrowserTab) {
  tab.click("Pause")
  wait(400ms)
}

pub fn hurry_then_pause(tab: BrowserTab, time: Duration) {
  tab.click("Four times as fast")
  wait(time)
  pause(tab)
}

fn parts_of_bar(tab: BrowserTab) -> List<Text> {
  List.filled_by(tab.count(css(".standings span")), k => css(".standings :nth-child({k + 1})"))
}

// Each defect's share of the ground, in percent, from the oldest defect to the newest.
pub fn shares(tab: BrowserTab) -> List<F64> {
  parts_of_bar(tab).map(part => {
    tab.name_of(part).strip_suffix("%")?.to_float() else panic("a share is a percentage")
  })
}

// The color of each part of the bar, as it's written in the part's style.
pub fn tints(tab: BrowserTab) -> List<Text> {
  parts_of_bar(tab).map(part => {
    style = tab.attribute(part, "style") else panic("a part has a style")
    Text((style.cut_text("background-color:").1 else panic("a part has a color")).cut(';').0)
  })
}

pub fn atoms_added(tab: BrowserTab) -> Text { tab.texts(css(".ledger dd"))[0] }

// The colors at evenly spaced places along a line.
pub fn colors_along(
  tab: BrowserTab,
  from: (F64, F64),
  by: (F64, F64),
  count: Size,
) -> List<TestColor> {
  List.filled_by(count, k => color(tab, from.0 + by.0 * F64(k), from.1 + by.1 * F64(k)))
}

// The marks that can be made out within 32 pixels across and 13 down of a point in the window.
pub fn marks_near_pixel(tab: BrowserTab, x: F64, y: F64) -> Seen {
  eye.read_marks(List.filled_by(26, row => List.filled_by(64, column => {
    seen = tab.color_at(css("canvas"), x + F64(column - 32), y + F64(row - 13))
    Shade { r: seen.r, g: seen.g, b: seen.b }
  })))
}

pub fn marks_near(tab: BrowserTab, x: F64, y: F64) -> Seen {
  marks_near_pixel(tab, (x - 1.0) * scale, (y - 1.0) * scale)
}

pub fn brightness(color: TestColor) -> Int { (color.r + color.g + color.b) / 3 }

// Each step has a shadow at its foot, which shows as a dip in a row of colors.
pub fn count_steps(colors: [TestColor]) -> Int {
  var steps = 0, was_dim = false
  for k in 2..colors.size - 2 {
    around = min(brightness(colors[k - 2]), brightness(colors[k + 2]))
    is_dim = brightness(colors[k]) < around - 5
    if is_dim and not was_dim { steps += 1 }
    was_dim = is_dim
  }

  steps
}

// Crystal that nothing has built on is a dark blue.
pub fn is_bare(color: TestColor) -> Bool { color.r < 60 and color.g < 70 and 30 < color.b < 110 }

pub fn is_ember(color: TestColor) -> Bool { color.r > 180 and color.r > color.g > color.b + 40 }

// Dirt is gray, where the crystal around it always has a color.
pub fn is_dirt(color: TestColor) -> Bool { color.r >= color.b - 5 and brightness(color) < 170 }

pub fn is_gold(color: TestColor) -> Bool { color.r > 240 and color.g > 200 and color.b < 120 }

pub fn is_blue(color: TestColor) -> Bool { color.b > color.r + 30 and color.g > color.r }

pub fn is_rose(color: TestColor) -> Bool { color.r > color.g + 30 and color.b > color.g - 15 }

pub fn is_green(color: TestColor) -> Bool { color.g > color.r + 30 and color.g > color.b + 10 }

pub fn lay_ruler(tab: BrowserTab, start: (F64, F64), end: (F64, F64)) {
  tab.click("Ruler")
  drag(tab, [start, end])
  wait(200ms)
}

// The length, the steps up and down, and the spacing.
pub fn ruler_figures(tab: BrowserTab) -> Text { tab.texts(css(".ruler dd"))[..4].join(", ") }

// Each terrace of the side view: how far along it starts, as a fraction of the ruler, and its layer
// by the labels on the scale.
pub fn side_view(tab: BrowserTab) -> List<(F64, Int)> {
  labels = tab.texts(css(".heights span")).map(label => number(label.replace("−", "-")))
  marks = tab.bounding_boxes(css(".heights span")).map(box => box.y + box.height / 2.0)
  (view, last) = (tab.bounding_box(css(".side-view svg")), labels.size - 1)
  tab.bounding_boxes(css(".side-view rect")).map(box => {
    layer = labels[0] + (labels[last] - labels[0]) * (box.y - marks[0]) / (marks[last] - marks[0])
    (((box.x - view.x) / view.width).round_to(2), layer.round().to_int_clamped())
  })
}

pub fn number(text: Str) -> F64 { text.to_float() else panic("{text} isn't a number") }

pub fn rate_shown(tab: BrowserTab) -> Text { tab.texts(css(".ruler dd"))[4] }

pub fn open_scene(tab: BrowserTab, title: Str) {
  tab.click("Scenes")
  tab.click(title)
}

// Each row of the notebook, with spaces between its fields.
pub fn notebook_rows(tab: BrowserTab) -> List<Text> {
  tab.click("Notebook")
  rows = tab.texts(css(".notebook tbody tr:has(button)"))
  tab.click("Close")
  rows
}

// In ticks.
pub fn progress(tab: BrowserTab) -> F64 { number(tab.value(css("progress"))) }

// The vapor and the rate of each of the plot's points, going by the labels on its axes.
pub fn plotted(tab: BrowserTab) -> List<(F64, F64)> {
  (across, up) = (tab.bounding_boxes(css(".vapor")), tab.bounding_boxes(css(".rate")))
  (vapors, rates) = (tab.texts(css(".vapor")).map(number), tab.texts(css(".rate")).map(number))
  expect vapors[0] == 0.0 and rates[0] == 0.0
  (xs, ys) = (across.map(box => middle(box).0), up.map(box => middle(box).1))
  tab.bounding_boxes(css(".plot > svg .point")).map(
    box => (
      vapors[1] * (middle(box).0 - xs[0]) / (xs[1] - xs[0]),
      rates[1] * (middle(box).1 - ys[0]) / (ys[1] - ys[0]),
    )
  )
}

fn middle(box: BoundingBox) -> (F64, F64) { (box.x + box.width / 2.0, box.y + box.height / 2.0) }

pub fn finish_recording(tab: BrowserTab) {
  expect becomes_true(11s, () => tab.count(css("progress")) == 0)
}

pub fn expect_inside_window(tab: BrowserTab, parts: Str) {
  window = tab.bounding_box(css("canvas"))
  for box in tab.bounding_boxes(css(parts)) {
    expect 0.0 <= box.x and box.x + box.width <= window.width
    expect 0.0 <= box.y and box.y + box.height <= window.height
  }
}

// The side view has room, and none of its labels is cut off or runs into another.
pub fn expect_readable_side_view(tab: BrowserTab) {
  (view, labels) =
    (tab.bounding_box(css(".side-view svg")), tab.bounding_boxes(css(".side-view span")))
  expect view.width >= 100.0 and view.height >= 60.0
  expect not tab.overflows_horizontally(css(".readings"))
  for k, label in labels { expect not labels[..k].any(other => other.overlaps(label)) }
}

// None of these parts has been scrolled out of the dialog that's open.
pub fn expect_in_view_in_dialog(tab: BrowserTab, parts: Str) {
  expect_inside_window(tab, "dialog")
  frame = tab.bounding_box(css("dialog"))
  for box in tab.bounding_boxes(css(parts)) {
    expect frame.y <= box.y and box.y + box.height <= frame.y + frame.height
  }
}

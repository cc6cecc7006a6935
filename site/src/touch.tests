// Drags, on the page.
import test_tabs { BrowserTab, css, wait }
import ./page_tests/helpers/doing { drag, lay_ruler, open_page, pause, point_at, tap, tap_with }
import ./page_tests/helpers/reading { number, ruler_figures, shares }
import ./page_tests/helpers/seeing { colors_along, is_dirt, is_ember, look }
import ./tools { Tool }

with test_tabs

// ## Fences

// Grows a paused face for 20 seconds, and gives the ruler's steps up and down, and its rate.
fn after_growing(tab: BrowserTab) -> Text {
  tab.click("Four times as fast")
  tab.click("Pause")
  wait(5s)
  shown = ruler_figures(tab)
  "{shown.steps()}, {shown.rate}"
}

const flat = "0 up, 0 down, 0.000 layers/s"

test "a pit that's drawn in two halves stays flat, until the vapor is rich" {
  set_time_limit(40m)
  tab = open_page("bare")
  pause(tab)
  tap(tab, 200.0, 160.0)
  tab.click("Dirt")
  for x in [168.0, 232.0] {
    drag(tab, [(200.0, 80.0), (x, 80.0), (x, 140.0), (200.0, 140.0)])
  }

  lay_ruler(tab, (200.0, 130.0), (200.0, 90.0))
  expect after_growing(tab) == flat

  tab.type("Vapor", "200")
  wait(1s)
  expect ruler_figures(tab).down != "0" and ruler_figures(tab).rate != "0.000 layers/s"
}

test "a ring that starts beside a speck stays flat" {
  set_time_limit(40m)
  tab = open_page("bare")
  pause(tab)
  tap(tab, 200.0, 60.0)
  tap_with(tab, "Dirt", 204.0, 80.0)
  drag(tab, [
    (200.0, 80.0), (240.0, 80.0), (240.0, 140.0), (167.0, 140.0), (167.0, 80.0), (200.0, 80.0),
  ])
  lay_ruler(tab, (200.0, 90.0), (200.0, 130.0))
  expect after_growing(tab) == flat
}

// Whether the picture has a speck or a thread across the row at y, at each x.
fn fenced_at(tab: BrowserTab, xs: [F64], y: F64) -> List<Bool> {
  look(tab)
  seen = xs.map(
    x => colors_along(tab, (x, y - 1.5), (0.0, 0.334), 10)
      .any(shade => is_ember(shade) or is_dirt(shade))
  )
  tab.set_gpu_drawing(false)
  seen
}

fn every_fifth(from: F64, count: Size) -> List<F64> {
  List.filled_by(count, k => from + 5.0 * F64(k))
}

test "two fences reach their ends and leave the gap between them, and each is one change" {
  set_time_limit(10m)
  tab = open_page("bare")
  tab.click("Dirt")
  drag(tab, [(100.0, 150.0), (150.0, 150.0)])
  drag(tab, [(220.0, 150.0), (170.0, 150.0)])
  tab.click("Right-handed")
  xs = every_fifth(100.0, 25)
  expect fenced_at(tab, xs, 150.0) == xs.map(x => x <= 150.0 or x >= 170.0)
  tab.click("Undo")
  expect fenced_at(tab, xs, 150.0) == xs.map(x => x <= 150.0)
  tab.click("Undo")
  expect fenced_at(tab, xs, 150.0) == xs.map(_ => false) and tab.is_disabled("Undo")
}

// Each drag is 32 cells long, which is ten past its third speck.
test "a fence reaches a finger that's interrupted, and keys whose drag hasn't ended" {
  set_time_limit(10m)
  tab = open_page("bare", has_touch: true)
  tab.tap("Dirt")
  tab.finger_down(css("canvas"), 597.0, 447.0)
  tab.finger_move(css("canvas"), 693.0, 447.0)
  tab.cancel_touch()
  point_at(tab, 200.0, 60.0)
  drag_east(tab, 8)

  xs = every_fifth(202.0, 8)
  for y in [60.0, 150.0] { expect fenced_at(tab, xs, y) == xs.map(x => x <= 232.0) }
}

// ## Where a drag by keys ends

// A key moves the pointer by four cells.
fn drag_east(tab: BrowserTab, presses: Size) {
  for _ in 0..presses { tab.press("shift+d") }
}

test "the eraser takes nothing between two drags by keys" {
  set_time_limit(10m)
  tab = open_page("pair")
  pause(tab)
  tab.press("6")
  point_at(tab, 130.0, 110.0)
  for key in ["shift+w", "shift+s"] { tab.press(key) }
  for (x, y) in [(130.0, 170.0), (260.0, 170.0), (260.0, 110.0)] { point_at(tab, x, y) }
  tab.press("shift+d")
  expect shares(tab).size == 2

  point_at(tab, 130.0, 110.0)
  tab.press("shift+d")
  tab.click("Flatten the face")
  tab.press("shift+w")
  expect shares(tab).size == 2 and tab.is_disabled("Undo")
}

test "dirt and the ruler don't join up two drags by keys" {
  set_time_limit(10m)
  tab = open_page("bare")
  tab.click("Ruler")
  for (x, y) in [(100.0, 60.0), (300.0, 160.0)] {
    point_at(tab, x, y)
    drag_east(tab, 5)
  }

  expect ruler_figures(tab).length == "20.0 cells"

  tab.press("e")
  tab.click("Dirt")
  for (x, y) in [(120.0, 60.0), (300.0, 160.0)] {
    point_at(tab, x, y)
    drag_east(tab, 6)
  }

  tab.click("Right-handed")
  (first, between, second) = (every_fifth(120.0, 5), every_fifth(150.0, 29), every_fifth(300.0, 5))
  expect fenced_at(tab, second, 160.0) == List.filled(5, true)
  expect fenced_at(tab, between, 110.0) == List.filled(29, false)
  tab.click("Undo")
  expect fenced_at(tab, second, 160.0) == List.filled(5, false)
  expect fenced_at(tab, first, 60.0) == List.filled(5, true)
}

// Lays a ruler with two keys and then three, and says whether it's still the same drag after what's
// done in between. A new one is 12 cells long at most.
fn goes_on_after(tab: BrowserTab, between: fn()) -> Bool {
  tab.press_in(css("canvas"), "7")
  point_at(tab, 100.0, 60.0)
  drag_east(tab, 2)
  between()
  tab.focus(css("canvas"))
  drag_east(tab, 3)
  number(ruler_figures(tab).length.cut(' ').0) > 12.6
}

test "a drag by keys ends whenever anything else moves the pointer" {
  set_time_limit(20m)
  tab = open_page("bare")
  pause(tab)
  expect goes_on_after(tab, () => wait(1s))
  expect goes_on_after(tab, () => tab.press("p"))
  expect goes_on_after(tab, () => tab.press("+"))
  tab.press("0")

  var joined = List<Text>()
  if goes_on_after(tab, () => point_at(tab, 108.0, 60.4)) { joined.push("a nudge of the mouse") }
  if goes_on_after(tab, () => tab.hover("Help")) { joined.push("the mouse's leaving") }
  if goes_on_after(tab, () => {
    tab.finger_down(css("canvas"), 700.0, 300.0)
    tab.cancel_touch()
  }) {
    joined.push("a finger")
  }

  if goes_on_after(tab, () => tab.scroll_by(css("canvas"), 0.0, 100.0)) { joined.push("the wheel") }

  // The window's edge pushes the pointer along.
  if goes_on_after(tab, () => {
    for _ in 0..8 { tab.press("+") }
  }) {
    joined.push("zooming")
  }

  tab.press("0")
  if goes_on_after(tab, () => tab.resize(390, 800)) { joined.push("turning the phone") }
  expect joined == []
}

// The controls are worked by keys, so the mouse never leaves the face.
test "a drag by keys ends when any control in the bar is used" {
  set_time_limit(20m)
  tab = open_page("bare")
  pause(tab)
  tap(tab, 300.0, 100.0)
  tool_uses = Tool.all.map(tool => (tool.label, if tool == :ruler { "space" } else { "space 7" }))
  uses = tool_uses + [
    ("Undo", "enter"), ("Vapor", "right"), ("Clouds", "space"), ("Shape", "down"),
    ("Scenes", "enter escape"), ("Record", "enter"), ("Notebook", "enter escape"),
    ("Four times as fast", "space"), ("Pause", "enter"), ("Flatten the face", "enter"),
    ("Help", "enter escape"),
  ]
  expect uses.size == tab.count(css(".bar button, .bar select, .bar input"))

  var joined = List<Text>()
  for (control, keys) in uses + [("Scenes", "up enter"), ("Scenes", "down escape")] {
    if goes_on_after(tab, () => {
      tab.focus(control)
      for key in keys.split(' ') { tab.press(key) }
    }) {
      joined.push("{control}: {keys}")
    }
  }

  expect joined == []
}

test "a control that's used by keys doesn't end a drag by the mouse" {
  set_time_limit(10m)
  tab = open_page("bare")
  tab.click("Ruler")
  point_at(tab, 100.0, 60.0)
  tab.pointer_down()
  point_at(tab, 110.0, 60.0)
  tab.press_in("Pause", "enter")
  point_at(tab, 130.0, 60.0)
  tab.pointer_up()
  expect ruler_figures(tab).length == "30.0 cells"
}

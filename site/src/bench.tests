// Undo, on the page.
import test_tabs { BrowserTab, css, wait }
import ./page_tests/helpers/doing {
  drag, hurry_then_pause, lay_ruler, open_page, open_scene, pause, point_at, tap, tap_with,
}
import ./page_tests/helpers/expecting { expect_inside_window }
import ./page_tests/helpers/reading {
  LoopFigures, ledger, loop_figures, ruler_figures, shares, tints,
}
import ./page_tests/helpers/seeing { color, colors_along, is_dirt, is_ember, look }

with test_tabs

fn twist_inside(tab: BrowserTab) -> Text {
  wait(400ms)
  LoopFigures { up_minus_down, twist, .. } = loop_figures(tab)
  expect up_minus_down == twist
  twist
}

// Whether the picture has a speck at each of some places. The tool's ring is moved out of the way.
fn specks_at(tab: BrowserTab, places: [(F64, F64)]) -> List<Bool> {
  point_at(tab, 360.0, 20.0)
  look(tab)
  seen = places.map(((x, y)) => is_dirt(color(tab, x, y)))
  tab.set_gpu_drawing(false)
  seen
}

fn row_of(count: Size, x: F64, y: F64, spacing: F64) -> List<(F64, F64)> {
  List.filled_by(count, k => (x + spacing * F64(k), y))
}

test "Undo takes back one twist at a time, and a refused tap doesn't count" {
  set_time_limit(10m)
  tab = open_page("bare")
  pause(tab)
  expect tab.is_disabled("Undo")
  for _ in 0..4 { tap(tab, 192.0, 110.0) }
  tab.click("Loop")
  drag(tab, [(160.0, 80.0), (224.0, 80.0), (224.0, 140.0), (160.0, 140.0)])
  expect twist_inside(tab) == "+3"
  for twist in ["+2", "+1", "0"] {
    tab.click("Undo")
    expect twist_inside(tab) == twist
  }

  expect tab.is_disabled("Undo")
}

test "a defect that was erased or cancelled comes back with its place, its tint and its share" {
  set_time_limit(40m)
  tab = open_page("pair")
  hurry_then_pause(tab, 5s)
  tab.click("Loop")
  drag(tab, [(150.0, 80.0), (240.0, 80.0), (240.0, 140.0), (150.0, 140.0)])
  (held, colors, atoms) = (shares(tab), tints(tab), ledger(tab).added)
  expect twist_inside(tab) == "0" and held.all(share => share > 10.0) and held[0] != held[1]
  for tool in ["Erase", "Left-handed"] {
    tap_with(tab, tool, 212.0, 110.0)
    expect twist_inside(tab) == "−1" and shares(tab) == held[1..] and ledger(tab).added == atoms
    tab.click("Undo")
    expect twist_inside(tab) == "0" and ledger(tab).added == atoms
    expect shares(tab) == held and tints(tab) == colors
  }
}

test "one Undo closes a pit that the eraser opened" {
  set_time_limit(60m)
  for is_undone in [true, false] {
    tab = open_page("fence")
    pause(tab)
    tab.click("Erase")
    point_at(tab, 360.0, 20.0)
    look(tab)
    wall = west_wall(tab)
    drag(tab, [(238.0, 95.0), (238.0, 129.0)])
    point_at(tab, 360.0, 20.0)
    look(tab)
    expect west_wall(tab).count(is_it => is_it) < wall.count(is_it => is_it) / 2
    if is_undone {
      tab.click("Undo")
      look(tab)
      expect west_wall(tab) == wall and tab.is_disabled("Undo")
    }

    tab.set_gpu_drawing(false)
    tab.click("Pause")
    tab.click("Four times as fast")
    wait(10s)
    lay_ruler(tab, (250.0, 112.0), (286.0, 112.0))
    wait(1s)
    expect (ruler_figures(tab).steps() == "0 up, 0 down") == is_undone
    expect (ruler_figures(tab).rate == "0.000 layers/s") == is_undone
    tab.close()
  }
}

// Where the picture has a thread, in a grid over the pit's west wall.
fn west_wall(tab: BrowserTab) -> List<Bool> {
  List
    .filled_by(12, k => 90.0 + 4.0 * F64(k))
    .flat_map(y => colors_along(tab, (236.0, y), (0.334, 0.0), 36).map(is_ember))
}

test "Undo leaves the settings and the ruler, and passes over what changed no defect or speck" {
  set_time_limit(10m)
  tab = open_page("bare")
  tab.click("Dirt")
  drag(tab, [(100.0, 60.0), (300.0, 60.0)])
  tap(tab, 200.0, 150.0)
  tap_with(tab, "Erase", 50.0, 200.0)
  tap_with(tab, "Puff", 50.0, 200.0)
  tab.type("Vapor", "150")
  tab.type("Shape", "Triangle")
  tab.click("Clouds")
  lay_ruler(tab, (192.0, 120.0), (192.0, 150.0))
  tab.click("Flatten the face")

  places = row_of(19, 100.0, 60.2, 11.0) + [(200.0, 150.2)]
  expect specks_at(tab, places) == List.filled(20, true)
  tab.click("Undo")
  expect specks_at(tab, places) == List.filled(19, true) + [false]
  tab.click("Undo")
  expect specks_at(tab, places) == List.filled(20, false) and tab.is_disabled("Undo")
  expect tab.value("Vapor") == "150" and tab.value("Shape") == "triangle"
  expect not tab.is_checked("Clouds") and ruler_figures(tab).length == "29.4 cells"
}

test "Undo goes back 20 changes, and a scene leaves it nothing" {
  set_time_limit(20m)
  tab = open_page("bare")
  tab.click("Dirt")
  places = row_of(21, 100.0, 150.2, 10.0)
  for (x, _) in places { tap(tab, x, 150.0) }
  for left in reverse 1..=20 {
    tab.click("Undo")
    if left is 20 | 11 | 1 {
      expect specks_at(tab, places) == List.filled_by(21, k => k < left)
    }
  }

  expect tab.is_disabled("Undo")
  tap(tab, 200.0, 100.0)
  expect not tab.is_disabled("Undo")
  open_scene(tab, "One spiral")
  tab.press("ctrl+z")
  expect tab.is_disabled("Undo") and shares(tab).size == 1
}

// The pointer starts in the middle, at (191.5, 117), and a key moves it by four cells.
test "a drag by keys is one change, which Ctrl+Z takes back unless a dialog is open" {
  set_time_limit(10m)
  tab = open_page("bare")
  tab.press("3")
  for _ in 0..10 { tab.press("shift+d") }
  tab.press("?")
  expect tab.has_text(css(".shortcuts"), "Undo") and tab.has_text(css("dialog"), "Ctrl+Z or Cmd+Z")
  for key in ["ctrl+z", "meta+z", "escape"] { tab.press(key) }

  // Tab goes past the dialog's last control, where nothing has the focus.
  tab.click("Notebook")
  for _ in 0..5 {
    for key in ["ctrl+z", "tab"] { tab.press(key) }
  }

  tab.click("Close")
  for key in ["ctrl+shift+z", "z"] { tab.press(key) }

  places = row_of(4, 191.5, 117.3, 11.0)
  expect specks_at(tab, places) == List.filled(4, true)
  tab.press("ctrl+z")
  expect specks_at(tab, places) == List.filled(4, false) and tab.is_disabled("Undo")
}

test "Ctrl+Z and Cmd+Z work from any control, and keys still work once Undo is dimmed" {
  set_time_limit(10m)
  tab = open_page("bare")
  pause(tab)
  for control in ["Vapor", "Shape", "Clouds", "Undo"] {
    for key in ["ctrl+z", "meta+z"] {
      tab.press("e")
      expect shares(tab).size == 1
      tab.press_in(control, key)
      expect shares(tab) == []
      if control != "Undo" { tab.focus(css("canvas")) }
    }
  }
}

test "Undo ends the drag that's under way, unless there's nothing to take back" {
  set_time_limit(10m)
  tab = open_page("bare")
  pause(tab)
  tab.click("Dirt")
  tap(tab, 200.0, 150.0)
  point_at(tab, 100.0, 60.0)
  tab.pointer_down()
  point_at(tab, 140.0, 60.0)
  wait(1s)
  point_at(tab, 180.0, 60.0)
  tab.press("ctrl+z")
  for x in [220.0, 260.0] { point_at(tab, x, 60.0) }
  tab.pointer_up()
  expect specks_at(tab, [(200.0, 150.2)] + row_of(41, 100.0, 60.2, 4.0))
    == [true] + List.filled(41, false)

  // A press that has gone nowhere yet doesn't become a tap.
  tab.pointer_down()
  tab.press("ctrl+z")
  tab.pointer_up()
  expect tab.is_disabled("Undo")

  tab.click("Ruler")
  point_at(tab, 200.0, 100.0)
  tab.pointer_down()
  point_at(tab, 210.0, 100.0)
  tab.press("ctrl+z")
  point_at(tab, 230.0, 100.0)
  tab.pointer_up()
  expect ruler_figures(tab).length == "30.0 cells"
}

// Each drag of the eraser takes one of two defects, which are 16 cells apart.
test "a drag by keys ends with a plain move, a tap, the choice of a tool or Undo" {
  set_time_limit(10m)
  tab = open_page("bare")
  pause(tab)
  for key in ["e", "d", "d", "d", "d", "e", "6"] { tab.press(key) }
  for ending in [["d", "a"], ["e", "e"], ["3", "6"]] {
    for key in ["shift+a", "shift+a", ending[0], ending[1], "shift+a", "shift+a"] { tab.press(key) }
    for left in 0..2 {
      expect shares(tab).size == left
      tab.press("ctrl+z")
    }

    for _ in 0..4 { tab.press("d") }
  }

  for key in ["shift+a", "shift+a", "ctrl+z", "shift+a", "shift+a"] { tab.press(key) }
  expect shares(tab).size == 1
  tab.press("ctrl+z")
  expect shares(tab).size == 2
}

test "flattening and losing the GPU forget nothing, even if Undo is pressed while it's away" {
  set_time_limit(10m)
  tab = open_page("pair")
  pause(tab)
  tab.click("Loop")
  drag(tab, [(150.0, 80.0), (240.0, 80.0), (240.0, 140.0), (150.0, 140.0)])
  colors = tints(tab)
  for x in [212.0, 172.0] { tap_with(tab, "Erase", x, 110.0) }
  tab.click("Flatten the face")
  tab.lose_gpu(missing_for: 3s)
  wait(2500ms)
  expect tab.is_visible("This page needs WebGPU.")
  tab.press("ctrl+z")
  wait(2s)
  expect twist_inside(tab) == "−1"
  tab.click("Undo")
  expect twist_inside(tab) == "0" and tints(tab) == colors and tab.is_disabled("Undo")
}

test "with a loop and a ruler, every control can be reached, and a third is left to the crystal" {
  set_time_limit(10m)
  controls = ".bar button, .bar select, .bar input"
  for has_touch in [false, true] {
    tab = open_page("bare", has_touch: has_touch)
    pause(tab)
    for x in [180.0, 200.0] { tap(tab, x, 100.0) }
    tab.click("Loop")
    drag(tab, [(160.0, 80.0), (224.0, 80.0), (224.0, 140.0)])
    lay_ruler(tab, (192.0, 120.0), (192.0, 150.0))
    wait(400ms)
    expect tab.count(css(".loop, .side-view")) == 2
    for (width, height) in [(1143, 696), (390, 800)] {
      tab.resize(width, height)
      expect_inside_window(tab, controls)
      (panel, bar) = (tab.bounding_box(css(".readings")), tab.bounding_box(css(".controls")))
      boxes = tab.bounding_boxes(css(controls))
      for k, box in boxes {
        expect not (boxes[..k] + [panel]).any(other => other.overlaps(box))
      }

      // In the wide window, the panel is beside the crystal.
      top = if panel.width < F64(width) / 3.0 { 0.0 } else { panel.y + panel.height }
      expect bar.y - top >= F64(height) / 3.0
      tab.click("Undo")
    }

    expect shares(tab) == []
    tab.close()
  }
}

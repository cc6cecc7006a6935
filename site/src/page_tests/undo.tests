// What Undo takes back, and what it leaves. drags.tests has how it ends a drag.
import test_tabs { BrowserTab, css, wait }
import ./helpers/doing {
  drag, drag_east, draw_loop, hold_key, hurry_then_pause, lay_ruler, middle_box, open_page,
  open_scene, pair_box, pause, point_away, tap, tap_with,
}
import ./helpers/reading { LoopFigures, ledger, loop_figures, ruler_figures, shares, tints }
import ./helpers/seeing { dirt_at, row_of }

with test_tabs

fn twist_inside(tab: BrowserTab) -> Text {
  wait(400ms)
  LoopFigures { up_minus_down, twist, .. } = loop_figures(tab)
  expect up_minus_down == twist
  twist
}

test "Undo takes back one twist at a time, and a refused tap doesn't count" {
  set_time_limit(10m)
  tab = open_page("bare")
  pause(tab)
  expect tab.is_disabled("Undo")
  for _ in 0..4 { tap(tab, 192.0, 110.0) }
  draw_loop(tab, middle_box)
  expect twist_inside(tab) == "+3"
  for twist in ["+2", "+1", "0"] {
    tab.click("Undo")
    expect twist_inside(tab) == twist
  }

  expect tab.is_disabled("Undo")
}

test "a defect that was erased or cancelled comes back with its place, its tint and its share" {
  set_time_limit(40m)
  tab = open_page("pair")
  hurry_then_pause(tab, 5s)
  draw_loop(tab, pair_box)
  (held, colors, atoms) = (shares(tab), tints(tab), ledger(tab).added)
  expect twist_inside(tab) == "0" and held.all(share => share > 10.0) and held[0] != held[1]
  for tool in ["Erase", "Left-handed"] {
    tap_with(tab, tool, 212.0, 110.0)
    expect twist_inside(tab) == "−1" and shares(tab) == held[1..] and ledger(tab).added == atoms
    tab.click("Undo")
    expect twist_inside(tab) == "0" and ledger(tab).added == atoms
    expect shares(tab) == held and tints(tab) == colors
  }
}

test "one Undo closes a pit that the eraser opened" {
  set_time_limit(60m)
  west_wall = List.filled_by(12, k => row_of(36, 236.0, 90.0 + 4.0 * F64(k), 0.334)).flatten()
  for is_undone in [true, false] {
    tab = open_page("fence")
    pause(tab)
    tab.click("Erase")
    point_away(tab)
    wall = dirt_at(tab, :thread, west_wall)
    drag(tab, [(238.0, 95.0), (238.0, 129.0)])
    point_away(tab)
    expect dirt_at(tab, :thread, west_wall).count(is_it => is_it) < wall.count(is_it => is_it) / 2
    if is_undone {
      tab.click("Undo")
      expect dirt_at(tab, :thread, west_wall) == wall and tab.is_disabled("Undo")
    }

    tab.click("Pause")
    tab.click("Four times as fast")
    wait(10s)
    lay_ruler(tab, (250.0, 112.0), (286.0, 112.0))
    wait(1s)
    expect (ruler_figures(tab).steps() == "0 up, 0 down") == is_undone
    expect (ruler_figures(tab).rate == "0.000 layers/s") == is_undone
    tab.close()
  }
}

test "Undo leaves the settings and the ruler, and passes over what changed no defect or speck" {
  set_time_limit(10m)
  tab = open_page("bare")
  tab.click("Dirt")
  drag(tab, [(100.0, 60.0), (300.0, 60.0)])
  tap(tab, 200.0, 150.0)
  tap_with(tab, "Erase", 50.0, 200.0)
  tap_with(tab, "Puff", 50.0, 200.0)
  tab.type("Vapor", "150")
  tab.type("Shape", "Triangle")
  tab.click("Clouds")
  lay_ruler(tab, (192.0, 120.0), (192.0, 150.0))
  tab.click("Flatten the face")

  places = row_of(19, 100.0, 60.2, 11.0) + [(200.0, 150.2)]
  expect dirt_at(tab, :speck, places) == List.filled(20, true)
  tab.click("Undo")
  expect dirt_at(tab, :speck, places) == List.filled(19, true) + [false]
  tab.click("Undo")
  expect dirt_at(tab, :speck, places) == List.filled(20, false) and tab.is_disabled("Undo")
  expect tab.value("Vapor") == "150" and tab.value("Shape") == "triangle"
  expect not tab.is_checked("Clouds") and ruler_figures(tab).length == "29.4 cells"
}

test "Undo goes back 20 changes, and a scene leaves it nothing" {
  set_time_limit(20m)
  tab = open_page("bare")
  tab.click("Dirt")
  places = row_of(21, 100.0, 150.2, 10.0)
  for (x, _) in places { tap(tab, x, 150.0) }
  for left in reverse 1..=20 {
    tab.click("Undo")
    if left is 20 | 11 | 1 {
      expect dirt_at(tab, :speck, places) == List.filled_by(21, k => k < left)
    }
  }

  expect tab.is_disabled("Undo")
  tap(tab, 200.0, 100.0)
  expect not tab.is_disabled("Undo")
  open_scene(tab, "One spiral")
  tab.press("ctrl+z")
  expect tab.is_disabled("Undo") and shares(tab).size == 1
}

test "a drag by keys is one change, which Ctrl+Z takes back unless a dialog is open" {
  set_time_limit(10m)
  tab = open_page("bare")
  tab.press("3")
  drag_east(tab, 10)
  tab.press("?")
  expect tab.has_text(css(".shortcuts"), "Undo") and tab.has_text(css("dialog"), "Ctrl+Z or Cmd+Z")
  for key in ["ctrl+z", "meta+z", "escape"] { tab.press(key) }

  // Tab goes past the dialog's last control, where nothing has the focus.
  tab.click("Notebook")
  for _ in 0..5 {
    for key in ["ctrl+z", "tab"] { tab.press(key) }
  }

  tab.click("Close")
  for key in ["ctrl+shift+z", "z"] { tab.press(key) }

  point_away(tab)
  places = row_of(4, 191.5, 117.3, 11.0)
  expect dirt_at(tab, :speck, places) == List.filled(4, true)
  tab.press("ctrl+z")
  expect dirt_at(tab, :speck, places) == List.filled(4, false) and tab.is_disabled("Undo")
}

test "Ctrl+Z and Cmd+Z work from any control, and keys still work once Undo is dimmed" {
  set_time_limit(10m)
  tab = open_page("bare")
  pause(tab)
  for control in ["Vapor", "Shape", "Clouds", "Undo"] {
    for key in ["ctrl+z", "meta+z"] {
      tab.press("e")
      expect shares(tab).size == 1
      tab.press_in(control, key)
      expect shares(tab) == []
      if control != "Undo" { tab.focus(css("canvas")) }
    }
  }
}

test "holding Ctrl+Z goes on undoing" {
  set_time_limit(10m)
  tab = open_page("bare")
  pause(tab)
  for x in [150.0, 180.0, 210.0, 240.0] { tap(tab, x, 110.0) }
  before = tints(tab)
  tab.key_down("ctrl")
  hold_key(tab, "z", 3)
  tab.key_up("ctrl")
  expect before.size == 4 and tints(tab) == before[..1]
}

test "flattening and losing the GPU forget nothing, even if Undo is pressed while it's away" {
  set_time_limit(10m)
  tab = open_page("pair")
  pause(tab)
  draw_loop(tab, pair_box)
  colors = tints(tab)
  for x in [212.0, 172.0] { tap_with(tab, "Erase", x, 110.0) }
  tab.click("Flatten the face")
  tab.lose_gpu(missing_for: 3s)
  wait(2500ms)
  expect tab.is_visible("This page needs WebGPU.")
  tab.press("ctrl+z")
  wait(2s)
  expect twist_inside(tab) == "−1"
  tab.click("Undo")
  expect twist_inside(tab) == "0" and tints(tab) == colors and tab.is_disabled("Undo")
}

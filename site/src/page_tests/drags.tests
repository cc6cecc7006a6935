// Where one drag ends and the next begins.
import test_tabs { BrowserTab, css, wait }
import ../places
import ../scenes { Scene }
import ../tools { Tool }
import ./helpers/doing { drag, drag_east, open_page, pause, point_at, point_away, tap }
import ./helpers/reading { bar_controls, number, ruler_figures, shares }
import ./helpers/seeing { dirt_at, row_of }

with test_tabs

// ## By the mouse

test "a control that's used by keys doesn't end a drag by the mouse" {
  set_time_limit(10m)
  tab = open_page("bare")
  tab.click("Ruler")
  point_at(tab, 100.0, 60.0)
  tab.pointer_down()
  point_at(tab, 110.0, 60.0)
  tab.press_in("Pause", "enter")
  point_at(tab, 130.0, 60.0)
  tab.pointer_up()
  expect ruler_figures(tab).length == "30.0 cells"
}

test "Undo ends the drag that's under way, unless there's nothing to take back" {
  set_time_limit(10m)
  tab = open_page("bare")
  pause(tab)
  tab.click("Dirt")
  tap(tab, 200.0, 150.0)
  point_at(tab, 100.0, 60.0)
  tab.pointer_down()
  point_at(tab, 140.0, 60.0)
  wait(1s)
  point_at(tab, 180.0, 60.0)
  tab.press("ctrl+z")
  for x in [220.0, 260.0] { point_at(tab, x, 60.0) }
  tab.pointer_up()
  point_away(tab)
  expect dirt_at(tab, :speck, [(200.0, 150.2)] + row_of(41, 100.0, 60.2, 4.0))
    == [true] + List.filled(41, false)

  // A press that has gone nowhere yet doesn't become a tap.
  tab.pointer_down()
  tab.press("ctrl+z")
  tab.pointer_up()
  expect tab.is_disabled("Undo")

  tab.click("Ruler")
  point_at(tab, 200.0, 100.0)
  tab.pointer_down()
  point_at(tab, 210.0, 100.0)
  tab.press("ctrl+z")
  point_at(tab, 230.0, 100.0)
  tab.pointer_up()
  expect ruler_figures(tab).length == "30.0 cells"
}

test "choosing a tool with the button down begins a new drag, and a new change for Undo" {
  set_time_limit(10m)
  tab = open_page("bare")
  tab.click("Dirt")
  point_at(tab, 110.0, 60.0)
  tab.pointer_down()
  point_at(tab, 140.0, 60.0)
  for (key, x) in [("6", 170.0), ("3", 230.0)] {
    tab.press(key)
    point_at(tab, x, 60.0)
  }

  tab.pointer_up()
  point_away(tab)
  (first, erased) = (row_of(3, 110.0, 60.2, 11.0), [(140.0, 60.2)])
  (second, beyond) = (row_of(6, 170.0, 60.2, 11.0), [(151.0, 60.2), (162.0, 60.2), (230.0, 60.2)])
  places = first + erased + second + beyond
  expect dirt_at(tab, :speck, places) == places.map(at => first.has(at) or second.has(at))
  for left in [first, first + erased, []] {
    tab.click("Undo")
    expect dirt_at(tab, :speck, places) == places.map(at => left.has(at))
  }

  expect tab.is_disabled("Undo")
}

test "a drag goes on through a link to a scene, and Undo takes just what it laid there" {
  set_time_limit(20m)
  tab = open_page("bare")
  tab.click("Dirt")
  point_at(tab, 110.0, 150.0)
  tab.pointer_down()
  point_at(tab, 140.0, 150.0)
  tab.visit("/#fence")
  wait(200ms)
  point_at(tab, 175.0, 150.0)
  tab.pointer_up()
  point_away(tab)

  own = Scene.fence.layout().specks.map(places.of_spot).map(at => (F64(at.x), F64(at.y)))
  row = row_of(14, 110.0, 150.0, 5.0)
  expect dirt_at(tab, :speck, own) == List.filled(29, true)
  expect dirt_at(tab, :fence, row) == row.map(((x, _)) => x >= 145.0)
  tab.click("Undo")
  expect dirt_at(tab, :speck, own) == List.filled(29, true)
  expect dirt_at(tab, :fence, row) == List.filled(14, false) and tab.is_disabled("Undo")
}

test "a ruler goes while its drag is back at the start, and comes again if the drag moves on" {
  set_time_limit(10m)
  tab = open_page("bare")
  tab.click("Ruler")
  point_at(tab, 200.0, 100.0)
  tab.pointer_down()
  point_at(tab, 230.0, 100.0)
  expect ruler_figures(tab).length == "30.0 cells"
  point_at(tab, 200.0, 100.0)
  expect tab.count(css(".ruler")) == 0
  point_at(tab, 200.0, 130.0)
  tab.pointer_up()
  expect ruler_figures(tab).length == "29.4 cells" and not tab.is_disabled("Record")

  drag(tab, [(200.0, 100.0), (230.0, 100.0), (200.0, 100.0)])
  expect tab.count(css(".ruler")) == 0 and tab.is_disabled("Record")
}

// ## By keys

// Each drag of the eraser takes one of two defects, which are 16 cells apart.
test "a drag by keys ends with a plain move, a tap, the choice of a tool or Undo" {
  set_time_limit(10m)
  tab = open_page("bare")
  pause(tab)
  for key in ["e", "d", "d", "d", "d", "e", "6"] { tab.press(key) }
  for ending in [["d", "a"], ["e", "e"], ["3", "6"]] {
    for key in ["shift+a", "shift+a", ending[0], ending[1], "shift+a", "shift+a"] { tab.press(key) }
    for left in 0..2 {
      expect shares(tab).size == left
      tab.press("ctrl+z")
    }

    for _ in 0..4 { tab.press("d") }
  }

  for key in ["shift+a", "shift+a", "ctrl+z", "shift+a", "shift+a"] { tab.press(key) }
  expect shares(tab).size == 1
  tab.press("ctrl+z")
  expect shares(tab).size == 2
}

test "the eraser takes nothing between two drags by keys" {
  set_time_limit(10m)
  tab = open_page("pair")
  pause(tab)
  tab.press("6")
  point_at(tab, 130.0, 110.0)
  for key in ["shift+w", "shift+s"] { tab.press(key) }
  for (x, y) in [(130.0, 170.0), (260.0, 170.0), (260.0, 110.0)] { point_at(tab, x, y) }
  tab.press("shift+d")
  expect shares(tab).size == 2

  point_at(tab, 130.0, 110.0)
  tab.press("shift+d")
  tab.click("Flatten the face")
  tab.press("shift+w")
  expect shares(tab).size == 2 and tab.is_disabled("Undo")
}

test "dirt and the ruler don't join up two drags by keys" {
  set_time_limit(10m)
  tab = open_page("bare")
  tab.click("Ruler")
  for (x, y) in [(100.0, 60.0), (300.0, 160.0)] {
    point_at(tab, x, y)
    drag_east(tab, 5)
  }

  expect ruler_figures(tab).length == "20.0 cells"

  tab.press("e")
  tab.click("Dirt")
  for (x, y) in [(120.0, 60.0), (300.0, 160.0)] {
    point_at(tab, x, y)
    drag_east(tab, 6)
  }

  tab.click("Right-handed")
  (first, second) = (row_of(5, 120.0, 60.0, 5.0), row_of(5, 300.0, 160.0, 5.0))
  between = row_of(29, 150.0, 110.0, 5.0)
  expect dirt_at(tab, :fence, second) == List.filled(5, true)
  expect dirt_at(tab, :fence, between) == List.filled(29, false)
  tab.click("Undo")
  expect dirt_at(tab, :fence, second) == List.filled(5, false)
  expect dirt_at(tab, :fence, first) == List.filled(5, true)
}

// Lays a ruler with two keys and then three, and says whether it's still the same drag after what's
// done in between. A new one is 12 cells long at most.
fn goes_on_after(tab: BrowserTab, between: fn()) -> Bool {
  tab.press_in(css("canvas"), "7")
  point_at(tab, 100.0, 60.0)
  drag_east(tab, 2)
  between()
  tab.focus(css("canvas"))
  drag_east(tab, 3)
  number(ruler_figures(tab).length.cut(' ').0) > 12.6
}

test "a drag by keys ends whenever anything else moves the pointer" {
  set_time_limit(20m)
  tab = open_page("bare")
  pause(tab)
  expect goes_on_after(tab, () => wait(1s))
  expect goes_on_after(tab, () => tab.press("p"))
  expect goes_on_after(tab, () => tab.press("+"))
  tab.press("0")

  var joined = List<Text>()
  if goes_on_after(tab, () => point_at(tab, 108.0, 60.4)) { joined.push("a nudge of the mouse") }
  if goes_on_after(tab, () => tab.hover("Help")) { joined.push("the mouse's leaving") }
  if goes_on_after(tab, () => {
    tab.finger_down(css("canvas"), 700.0, 300.0)
    tab.cancel_touch()
  }) {
    joined.push("a finger")
  }

  if goes_on_after(tab, () => tab.scroll_by(css("canvas"), 0.0, 100.0)) { joined.push("the wheel") }

  // The window's edge pushes the pointer along.
  if goes_on_after(tab, () => {
    for _ in 0..8 { tab.press("+") }
  }) {
    joined.push("zooming")
  }

  tab.press("0")
  if goes_on_after(tab, () => tab.resize(390, 800)) { joined.push("turning the phone") }
  expect joined == []
}

// The controls are worked by keys, so the mouse never leaves the face.
test "a drag by keys ends when any control in the bar is used" {
  set_time_limit(20m)
  tab = open_page("bare")
  pause(tab)
  tap(tab, 300.0, 100.0)
  tool_uses = Tool.all.map(tool => (tool.label, if tool == :ruler { "space" } else { "space 7" }))
  uses = tool_uses + [
    ("Undo", "enter"), ("Vapor", "right"), ("Clouds", "space"), ("Shape", "down"),
    ("Scenes", "enter escape"), ("Record", "enter"), ("Notebook", "enter escape"),
    ("Four times as fast", "space"), ("Pause", "enter"), ("Flatten the face", "enter"),
    ("Help", "enter escape"),
  ]
  expect uses.size == tab.count(css(bar_controls))

  var joined = List<Text>()
  for (control, keys) in uses + [("Scenes", "up enter"), ("Scenes", "down escape")] {
    if goes_on_after(tab, () => {
      tab.focus(control)
      for key in keys.split(' ') { tab.press(key) }
    }) {
      joined.push("{control}: {keys}")
    }
  }

  expect joined == []
}

test "F and ? don't end a drag by keys, unless the help comes between the mouse and the face" {
  set_time_limit(10m)
  for (has_mouse, keys, length) in [
    (true, "f", "20.0 cells"), (true, "? escape", "12.0 cells"), (false, "? escape", "20.0 cells"),
  ] {
    tab = open_page("bare")
    tab.press("7")
    if has_mouse { point_at(tab, 100.0, 60.0) }
    drag_east(tab, 2)
    for key in keys.split(' ') { tab.press(key) }
    drag_east(tab, 3)
    expect ruler_figures(tab).length == length
    tab.close()
  }
}

// Whether the panel, the hint, the bar, the messages and the dialogs fit the window.
import test_tabs { BrowserTab, css, wait }
import ./helpers/doing {
  draw_loop, drop_all_specks, lay_ruler, open_page, pair_box, pause, pin_sixteen, record, tap,
  tap_middle, tap_with,
}
import ./helpers/expecting {
  expect_in_view_in_dialog, expect_inside_window, expect_messages_clear_of, expect_no_overlaps,
  expect_readable_side_view,
}
import ./helpers/reading { bar_controls, loop_figures, room_below_panel, shares }

with test_tabs

// ## Room for the crystal

test "the controls fit a phone, and leave most of it to the crystal" {
  set_time_limit(10m)
  tab = open_page("bare")
  tab.resize(375, 740)
  wait(400ms)
  expect room_below_panel(tab) > 400.0
  expect_inside_window(tab, "button, select, input")
}

test "with a loop and a ruler, every control can be reached, and a third is left to the crystal" {
  set_time_limit(10m)
  for has_touch in [false, true] {
    tab = open_page("bare", has_touch: has_touch)
    pause(tab)
    for x in [180.0, 200.0] { tap(tab, x, 100.0) }
    draw_loop(tab, [(160.0, 80.0), (224.0, 80.0), (224.0, 140.0)])
    lay_ruler(tab, (192.0, 120.0), (192.0, 150.0))
    wait(400ms)
    expect tab.count(css(".loop, .side-view")) == 2
    for (width, height) in [(1143, 696), (390, 800)] {
      tab.resize(width, height)
      expect_inside_window(tab, bar_controls)
      expect_no_overlaps(tab, ".readings, {bar_controls}")

      // In the wide window, the panel is beside the crystal.
      (panel, bar) = (tab.bounding_box(css(".readings")), tab.bounding_box(css(".controls")))
      top = if panel.width < F64(width) / 3.0 { 0.0 } else { panel.y + panel.height }
      expect bar.y - top >= F64(height) / 3.0
      tab.click("Undo")
    }

    expect shares(tab) == []
    tab.close()
  }
}

// A touch screen has larger buttons.
test "fingers can lay a ruler, record and pinch, and a third of the phone is left to the crystal" {
  set_time_limit(10m)
  tab = open_page("bare", has_touch: true)
  tab.resize(390, 800)
  for tool in ["Loop", "Ruler"] {
    tab.tap(tool)
    tab.finger_down(css("canvas"), 200.0, 400.0)
    tab.finger_move(css("canvas"), 230.0, 540.0)
    tab.finger_up()
  }

  tab.tap("Record")
  tab.finger_down(css("canvas"), 150.0, 400.0)
  tab.finger_down(css("canvas"), 250.0, 400.0, finger: 2)
  tab.finger_move(css("canvas"), 270.0, 400.0, finger: 2)
  tab.finger_up(finger: 2)
  tab.finger_up()
  wait(400ms)
  expect tab.count(css(".loop, .side-view, progress")) == 3
  expect_inside_window(tab, ".readings, .controls, {bar_controls}")
  expect room_below_panel(tab) >= 800.0 / 3.0
}

test "a loop, a ruler from corner to corner and a recording all fit, and so does the notebook" {
  set_time_limit(60m)
  tab = open_page("range")
  tab.click("Four times as fast")
  draw_loop(tab, [(160.0, 80.0), (224.0, 80.0), (224.0, 140.0)])
  lay_ruler(tab, (1.0, 1.0), (381.5, 232.5))
  record(tab)
  pause(tab)
  tab.click("Record")
  for (width, height) in [(1143, 696), (390, 800), (320, 568), (844, 390), (568, 320)] {
    tab.resize(width, height)
    expect_inside_window(tab, ".readings, .controls, {bar_controls}")
    expect_readable_side_view(tab)
    (panel, bar) = (tab.bounding_box(css(".readings")), tab.bounding_box(css(".controls")))
    expect not panel.overlaps(bar)
    if width == 1143 { expect panel.width < 300.0 and bar.y > 580.0 }
    if width == 390 { expect room_below_panel(tab) >= 800.0 / 3.0 }

    tab.click("Notebook")
    expect_inside_window(tab, if height > 600 { "dialog, dialog button, .plot" } else { "dialog" })
    if height > 600 { expect not tab.overflows_horizontally(css("dialog, .rows")) }
    tab.click("Close")
  }
}

// ## Nothing covers the panel

// What the hint or the bar covers in each of these windows. The tab then has its usual size again.
fn covered_in(tab: BrowserTab, windows: [(Int, Int)]) -> List<Text> {
  var covered = List<Text>()
  for (width, height) in windows {
    tab.resize(width, height)
    expect_inside_window(tab, ".readings, .bar, .hint, {bar_controls}")
    expect not tab.overflows_horizontally(css(".readings, .readings dl"))
    figures = tab.bounding_boxes(css(".readings, .readings :is(dt, dd, span, figure, p)"))
    if tab.bounding_boxes(css(".bar, .hint"))
        .any(box => figures.any(figure => figure.overlaps(box))) {
      covered.push("{width} by {height}")
    }
  }

  tab.resize(1143, 696)
  covered
}

test "on a small phone, or one on its side, a loop's answer and a ruler's are uncovered" {
  set_time_limit(20m)
  phones = [(844, 340), (667, 331), (320, 568)]
  tab = open_page("pair", has_touch: true)
  pause(tab)
  draw_loop(tab, pair_box)
  wait(400ms)
  expect loop_figures(tab).totals() == "0 and 0" and covered_in(tab, phones) == []
  lay_ruler(tab, (192.0, 120.0), (192.0, 150.0))
  expect tab.count(css(".side-view")) == 1 and covered_in(tab, phones) == []
  tab.click("Record")
  expect tab.count(css("progress")) == 1 and covered_in(tab, phones) == []

  // A tap fails if something else is in its way. Two quick ones in one place would count as one.
  for (width, height) in phones {
    tab.resize(width, height)
    expect_no_overlaps(tab, bar_controls)
    for control in ["Cancel", "Record", "Dirt", "Help", "Close"] {
      tab.tap(control)
      wait(1s)
    }
  }
}

// These are on both sides of each size at which the style sheet changes the layout.
fn all_windows() -> List<(Int, Int)> {
  sideways = [568, 640, 641, 740, 844, 1143].flat_map(
    width => [320, 360, 400, 401, 470, 620, 621].map(height => (width, height))
  )
  sideways + [320, 360, 390, 559].flat_map(width => [568, 621, 800].map(height => (width, height)))
}

// Puff has the longest hint.
test "the hint and the bar cover nothing in the panel, in any window" {
  set_time_limit(60m)
  tab = open_page("pair", has_touch: each(false, true))
  pause(tab)
  var covered = List<(Text, List<Text>)>()
  for shown in ["nothing", "a loop", "a loop and a recording", "a recording"] {
    match shown {
      "a loop" => {
        draw_loop(tab, pair_box)
        wait(400ms)
      }
      "a loop and a recording" => {
        lay_ruler(tab, (192.0, 120.0), (192.0, 150.0))
        tab.click("Record")
      }
      "a recording" => tap_with(tab, "Loop", 300.0, 100.0)
      else => {}
    }

    tab.click("Puff")
    covered.push((shown, covered_in(tab, all_windows())))
  }

  expect covered.filter(((_, windows)) => not windows.is_empty()) == []
}

test "the hint shows wherever it has room" {
  set_time_limit(10m)
  tab = open_page("pair", has_touch: true)
  pause(tab)
  for windows in [[(844, 340), (667, 331), (320, 568)], [(1143, 696), (390, 800), (1366, 625)]] {
    for (width, height) in windows {
      tab.resize(width, height)
      expect tab.is_visible(css(".hint"))
    }

    tab.resize(1143, 696)
    draw_loop(tab, pair_box)
    wait(400ms)
    lay_ruler(tab, (192.0, 120.0), (192.0, 150.0))
  }
}

// ## Messages

test "two refusals can be read, and leave the controls, the hint and the panel clear" {
  set_time_limit(40m)
  tab = open_page("bare")
  pause(tab)
  tab.set_frame_rate(1)
  pin_sixteen(tab)
  drop_all_specks(tab)
  for (width, height) in [(1143, 696), (390, 800)] {
    tab.resize(width, height)
    wait(6s)
    expect tab.count(css(".toast")) == 0
    for tool in ["Right-handed", "Dirt"] {
      tab.click(tool)
      tap_middle(tab)
    }

    expect tab.is_visible("The face holds 16 defects. Erase one to make room.")
    expect tab.is_visible("The face holds 150 specks. Erase some to make room.")
    expect_messages_clear_of(tab, ".bar, .hint, .readings")
    for is_pressed in ["false", "true"] {
      tab.click("Pause")
      expect tab.attribute("Pause", "aria-pressed") == is_pressed
    }
  }
}

test "all the refusals at once leave the controls and the hint clear, in any window" {
  set_time_limit(40m)
  tab = open_page("bare")
  pause(tab)
  pin_sixteen(tab)
  for _ in 0..3 { tap(tab, 110.0, 55.0) }
  tap_middle(tab)
  drop_all_specks(tab)

  // This tool has the longest hint.
  tab.click("Puff")
  upright = [(320, 568), (375, 667), (390, 800), (640, 600), (641, 600), (768, 1024)]
  sideways = [(568, 320), (640, 360), (667, 375), (844, 390), (1143, 696), (1920, 1080)]
  for (width, height) in upright[..] + sideways {
    tab.resize(width, height)
    expect tab.count(css(".toast")) == 3
    expect_messages_clear_of(tab, ".bar, .hint")
  }
}

// ## Dialogs

fn expect_start_of_help(tab: BrowserTab) {
  expect tab.texts(css(".help h2")) == ["How it works"]
  expect_in_view_in_dialog(tab, ".help h2, .help p:first-of-type")
}

test "the help opens at its start on a phone and a short laptop, even after it's been scrolled" {
  set_time_limit(10m)
  for (has_touch, width, height) in [(true, 390, 800), (false, 1366, 625)] {
    tab = open_page("bare", has_touch: has_touch)
    pause(tab)
    tab.resize(width, height)
    for is_escaped in [false, true, false] {
      if has_touch { tab.tap("Help") } else { tab.press("?") }
      expect_start_of_help(tab)
      tab.scroll_by(css("dialog"), 0.0, 3000.0)
      expect_in_view_in_dialog(tab, ".help footer button")
      if is_escaped { tab.press("escape") } else { tab.click("Close") }
      expect tab.count(css("dialog")) == 0
    }

    tab.close()
  }
}

test "every dialog opens at its heading, in any window" {
  set_time_limit(20m)
  upright = [(320, 568), (390, 800), (768, 1024)]
  sideways = [(568, 320), (667, 331), (844, 340), (1143, 696), (1366, 625)]
  for has_touch in [false, true] {
    tab = open_page("bare", has_touch: has_touch)
    pause(tab)
    for control in ["Notebook", "Help"] {
      for (width, height) in upright[..] + sideways {
        tab.resize(width, height)
        tab.click(control)
        expect_in_view_in_dialog(tab, "dialog h2, dialog h2 + p")
        tab.click("Close")
      }
    }

    tab.close()
  }
}

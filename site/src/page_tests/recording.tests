// Recording a rate, and what abandons a recording.
import test_tabs { BoundingBox, BrowserTab, css, wait }
import ./helpers/doing {
  drag, draw_loop, finish_recording, lay_ruler, open_page, open_scene, pause, pixel_at, point_at,
  tap, tap_with,
}
import ./helpers/reading { ledger, notebook_rows, number, progress, shares }

with test_tabs

test "a spiral's rate is the same at either speed, and through pauses, zooms and loops" {
  set_time_limit(60m)
  tab = open_page("single")
  expect tab.is_disabled("Record") and notebook_rows(tab) == []
  tab.click("Clouds")
  tab.type("Vapor", "100")
  tab.click("Four times as fast")
  lay_ruler(tab, (192.0, 120.0), (192.0, 150.0))
  wait(10s)
  for time in [2500ms, 10s] {
    tab.click("Record")
    wait(time - 140ms)
    expect 550.0 <= progress(tab) < 600.0
    finish_recording(tab)
    tab.click("Four times as fast")
  }

  pause(tab)
  tab.click("Record")
  wait(1s)
  expect progress(tab) == 0.0

  // A frame is now one step, so the time runs out partway through a quick one.
  tab.set_frame_rate(60)
  tab.click("Four times as fast")
  tab.click("Pause")
  for time in [120ms, 500ms, 100ms] {
    wait(time)
    tab.click("Four times as fast")
  }

  pause(tab)
  held = progress(tab)
  tab.set_frame_rate(15)
  tab.press_in(css("canvas"), "+")
  draw_loop(tab, [(170.0, 90.0), (220.0, 90.0), (192.0, 140.0)])
  wait(1s)
  expect progress(tab) == held and held % 4.0 != 0.0
  tab.click("Pause")
  finish_recording(tab)

  rows = notebook_rows(tab)
  expect rows.size == 3
  for row in rows {
    ["100", "hexagon", "off", "29.4", rate, spacing] = row.split(' ').list() else panic("{row}")
    expect (number(rate) / 0.679 - 1.0).abs() < 0.02 and (number(spacing) / 6.0 - 1.0).abs() < 0.1
  }
}

// The face is bare but for a defect of three twists and a speck.
fn open_with_ruler() -> BrowserTab {
  tab = open_page("bare")
  tab.click("Four times as fast")
  for _ in 0..3 { tap(tab, 192.0, 110.0) }
  tap_with(tab, "Dirt", 300.0, 40.0)
  lay_ruler(tab, (192.0, 120.0), (192.0, 150.0))
  tab
}

fn expect_abandoned(tab: BrowserTab, reason: Str, upset: fn()) {
  tab.click("Record")
  wait(140ms)
  expect tab.count(css("progress")) == 1
  upset()
  expect tab.count(css("progress")) == 0
  expect tab.texts(css(".toast")) == ["The recording was abandoned, because {reason}. ×"]
  tab.click(css(".toast button"))
}

test "any change abandons a recording, even while paused or if it's put back at once" {
  set_time_limit(60m)
  tab = open_with_ruler()
  for _ in 0..2 {
    expect_abandoned(tab, "the vapor changed", () => {
      for key in ["right", "left"] { tab.press_in("Vapor", key) }
    })

    expect_abandoned(tab, "the shape changed", () => {
      for shape in ["Triangle", "Hexagon"] { tab.type("Shape", shape) }
    })

    expect_abandoned(tab, "the clouds were switched", () => {
      for _ in 0..2 { tab.click("Clouds") }
    })

    expect_abandoned(tab, "a defect changed", () => {
      for hand in ["Left-handed", "Right-handed"] { tap_with(tab, hand, 192.0, 110.0) }
    })

    for _ in 0..2 {
      expect_abandoned(tab, "a defect changed", () => tab.click("Undo"))
    }

    expect_abandoned(tab, "the dirt changed", () => tap_with(tab, "Dirt", 340.0, 40.0))
    expect_abandoned(tab, "the dirt changed", () => tab.press("ctrl+z"))
    expect_abandoned(tab, "the dirt changed", () => tap_with(tab, "Dirt", 340.0, 180.0))
    expect_abandoned(tab, "the dirt changed", () => drag(tab, [(340.0, 180.0), (352.0, 180.0)]))
    expect_abandoned(tab, "the dirt changed", () => {
      for x in [340.0, 351.0] { tap_with(tab, "Erase", x, 180.0) }
    })

    expect_abandoned(tab, "there was a puff of vapor", () => tap_with(tab, "Puff", 340.0, 180.0))
    expect_abandoned(tab, "there was a puff of vapor", () => {
      point_at(tab, 340.0, 180.0)
      tab.pointer_down()
      wait(140ms)
      expect tab.count(css("progress")) == 0
      tab.pointer_up()
    })

    expect_abandoned(tab, "the ruler changed", () => {
      tab.click("Ruler")
      drag(tab, [(192.0, 120.0), (192.0, 140.0), (192.0, 150.0)])
    })

    expect_abandoned(tab, "the face was flattened", () => tab.click("Flatten the face"))
    tab.click("Pause")
  }

  expect_abandoned(tab, "a scene was opened", () => open_scene(tab, "A bare face"))
  expect_abandoned(tab, "the browser took its GPU away", () => tab.lose_gpu(missing_for: 1s))
  wait(5s)
  expect_abandoned(tab, "the ruler changed", () => tap(tab, 100.0, 100.0))
  expect notebook_rows(tab) == []
}

fn expect_under(tab: BrowserTab, part: Str, x: F64, y: F64) {
  (across, down) = pixel_at(x, y)
  spot = BoundingBox { x: across, y: down, width: 1.0, height: 1.0 }
  expect tab.bounding_box(css(part)).overlaps(spot)
}

test "a click on the panel goes through to the crystal, even if that abandons a recording" {
  set_time_limit(10m)
  tab = open_page("single")
  lay_ruler(tab, (192.0, 120.0), (192.0, 150.0))
  expect_abandoned(tab, "the ruler changed", () => {
    expect_under(tab, ".side-view", 40.0, 95.0)
    tap(tab, 40.0, 95.0)
  })

  expect tab.count(css(".ruler")) == 0
  expect_under(tab, ".ledger", 70.0, 25.0)
  tap_with(tab, "Right-handed", 70.0, 25.0)
  expect shares(tab).size == 2
}

test "a touch that changes nothing lets a recording finish, and Cancel adds no row" {
  set_time_limit(40m)
  tab = open_with_ruler()
  tab.click("Record")
  wait(2s)
  tab.click("Cancel")
  wait(1s)
  expect notebook_rows(tab) == [] and tab.count(css(".toast")) == 0

  // This puff is over before the recording begins, though the world hasn't had it yet.
  tap_with(tab, "Puff", 340.0, 180.0)
  tab.click("Record")
  wait(1s)
  expect progress(tab) < 260.0
  tap_with(tab, "Erase", 340.0, 180.0)
  tap_with(tab, "Dirt", 301.0, 40.0)
  tap_with(tab, "Right-handed", 192.0, 110.0)
  expect tab.is_visible("A defect can twist by 3 layers at most.")
  finish_recording(tab)
  expect notebook_rows(tab).size == 1
}

// The tabs run side by side, so that their frames fall at the same moments. The time runs out
// partway through a quick step.
test "measuring changes nothing" {
  set_time_limit(40m)
  (measured, plain) = (open_page("pair"), open_page("pair"))
  for tab in [measured, plain] {
    tab.set_frame_rate(60)
    tab.click("Flatten the face")
  }

  wait(200ms)
  for tab in [measured, plain] { tab.type("Vapor", "150") }

  measured.click("Ruler")
  drag(measured, [(150.0, 90.0), (240.0, 140.0)])
  measured.click("Record")
  wait(220ms)
  expect progress(measured) % 4.0 != 0.0
  for tab in [measured, plain] { tab.click("Four times as fast") }

  wait(2700ms)
  plain.click("Pause")
  pause(measured)
  expect notebook_rows(measured).size == 1 and ledger(measured).added == ledger(plain).added
}

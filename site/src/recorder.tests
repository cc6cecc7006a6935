import test_tabs { BrowserTab, becomes_true, css, wait }
import ./helpers {
  atoms_added, drag, lay_ruler, notebook_rows, number, open_page, open_scene, pause, progress, tap,
  tap_with,
}

with test_tabs

fn finish(tab: BrowserTab) {
  expect becomes_true(11s, () => tab.count(css("progress")) == 0)
}

test "a spiral's rate is the same at either speed, and through pauses, zooms and loops" {
  set_time_limit(60m)
  tab = open_page("single")
  expect tab.is_disabled("Record") and notebook_rows(tab) == []
  tab.click("Clouds")
  tab.type("Vapor", "100")
  tab.click("Four times as fast")
  lay_ruler(tab, (192.0, 120.0), (192.0, 150.0))
  wait(10s)
  for time in [2500ms, 10s] {
    tab.click("Record")
    wait(time - 140ms)
    expect 550.0 <= progress(tab) < 600.0
    finish(tab)
    tab.click("Four times as fast")
  }

  pause(tab)
  tab.click("Record")
  wait(1s)
  expect progress(tab) == 0.0

  // A frame is now one step, so the time runs out partway through a quick one.
  tab.set_frame_rate(60)
  tab.click("Four times as fast")
  tab.click("Pause")
  for time in [120ms, 500ms, 100ms] {
    wait(time)
    tab.click("Four times as fast")
  }

  pause(tab)
  held = progress(tab)
  tab.set_frame_rate(15)
  tab.press_in(css("canvas"), "+")
  tab.click("Loop")
  drag(tab, [(170.0, 90.0), (220.0, 90.0), (192.0, 140.0)])
  wait(1s)
  expect progress(tab) == held and held % 4.0 != 0.0
  tab.click("Pause")
  finish(tab)

  rows = notebook_rows(tab)
  expect rows.size == 3
  for row in rows {
    ["100", "hexagon", "off", "29.4", rate, spacing] = row.split(' ').list() else panic("{row}")
    expect (number(rate) / 0.679 - 1.0).abs() < 0.02 and (number(spacing) / 6.0 - 1.0).abs() < 0.1
  }
}

// The notebook's rows, its plot and its download.
import math
import test_tabs { BrowserTab, browser_only, css, wait }
import ./helpers/doing { lay_ruler, open_page, open_scene, pause, record, tab_to, tap }
import ./helpers/expecting { expect_inside_window, expect_readable_side_view }
import ./helpers/reading { notebook_rows, number, plotted, ruler_figures }
import ./helpers/seeing { look }

with test_tabs

// This is the experiment that README.md walks through.
test "one spiral's rate curves upward with the vapor" {
  set_time_limit(60m)
  tab = open_page("single")
  tab.click("Clouds")
  tab.click("Four times as fast")
  lay_ruler(tab, (192.0, 120.0), (192.0, 150.0))
  expected = [(80.0, 0.445, 7.4), (50.0, 0.183, 11.5), (100.0, 0.679, 6.0), (200.0, 2.414, 3.2)]
  for (vapor, _, _) in expected {
    tab.type("Vapor", "{vapor}")
    wait(10s)
    record(tab)
    expect ruler_figures(tab).up == "0"
  }

  rows = notebook_rows(tab)
  tab.click("Notebook")
  points = plotted(tab)
  expect rows.size == 4 and points.size == 4
  for k, (vapor, rate, spacing) in expected {
    [set, "hexagon", "off", "29.4", timed, spaced] =
      rows[k].split(' ').list() else panic("{rows[k]}")
    expect number(set) == vapor and (number(timed) / rate - 1.0).abs() < 0.02
    expect (number(spaced) / spacing - 1.0).abs() < 0.1
    expect (points[k].0 - vapor).abs() < 1.0 and (points[k].1 - number(timed)).abs() < 0.02
  }

  tab.click("Remove row 2")
  expect plotted(tab).map(point => point.0.round()) == [80.0, 100.0, 200.0]
  tab.click("Close")
  expect notebook_rows(tab) == rows[..1] + rows[2..]
}

test "a row outlasts its scene and the GPU, and can be downloaded" {
  set_time_limit(60m)
  tab = open_page("fence")
  tab.click("Four times as fast")
  wait(10s)
  lay_ruler(tab, (250.0, 112.0), (286.0, 112.0))
  record(tab)
  open_scene(tab, "A bare face")
  tab.lose_gpu()
  expect notebook_rows(tab) == ["100 hexagon on 36.0 0.000 —"]

  tab.click("Notebook")
  expect tab.count(css(".plot > svg .point.hexagon.cloudy")) == 1
  tab.click("Download")
  heading = "vapor_percent,shape,clouds,length_cells,rate_layers_per_s,spacing_cells"
  expect tab.downloads().map(file => file.text()) == ["{heading}\n100,hexagon,on,36.0,0.000,\n"]
}

test "when the GPU has gone for good, the notebook opens by mouse or keys, with the same table" {
  set_time_limit(40m)
  tab = open_page("single")
  tab.click("Four times as fast")
  lay_ruler(tab, (192.0, 120.0), (192.0, 150.0))
  record(tab)
  rows = notebook_rows(tab)
  for control in ["Notebook", "Download", "Close"] { tab.click(control) }
  tab.lose_gpu(missing_for: 24h)
  wait(1m)
  expect tab.is_visible("This page needs WebGPU.")
  expect rows.size == 1 and notebook_rows(tab) == rows

  tab.focus(css("canvas"))
  tab_to(tab, "Notebook")
  tab.press("enter")
  tab_to(tab, "Download", key: "shift+tab")
  tab.press("enter")
  [before, after] = tab.downloads() else panic("the notebook was downloaded twice")
  expect after == before and after.text().lines().size == 2
}

// The notebook has to be open. Each row is given by its vapor.
fn expect_rows_and_close(tab: BrowserTab, vapors: [Int]) {
  expect tab.texts(css(".notebook tbody tr:has(button)"))
    == vapors.map(vapor => "{vapor} hexagon on 29.4 0.000 —")
  tab.click("Download")
  file = tab.downloads().last() else panic("the notebook was downloaded")
  expect file.text().lines()[1..].join(" ")
    == vapors.map(vapor => "{vapor},hexagon,on,29.4,0.000,").join(" ")
  tab.click("Close")
}

type Mishap = scene_link | hiding | keys | small_window

test "whatever happens short of a reload, with a GPU or without, every row can be read and downloaded" {
  set_time_limit(40m)
  tab = open_page("bare")
  tab.click("Four times as fast")
  lay_ruler(tab, (192.0, 120.0), (192.0, 150.0))
  var vapors: List<Int> = [60, 80, 120]
  for vapor in vapors {
    tab.type("Vapor", "{vapor}")
    record(tab)
  }

  // The GPU goes in the middle of a recording, with the notebook open. It comes back the first
  // time.
  tab.set_frame_rate(2)
  for missing_for in [1s, 24h] {
    for control in ["Record", "Notebook"] { tab.click(control) }
    tab.lose_gpu(missing_for: missing_for)
    wait(6s)
    tab.click("Remove row 1")
    _ = vapors.remove(0)
    expect_rows_and_close(tab, vapors)
    expect tab.is_visible("This page needs WebGPU.") == (missing_for == 24h)
    for mishap in Mishap.all {
      match mishap {
        :scene_link => tab.visit(if missing_for == 24h { "/#pair" } else { "/#single" })
        :hiding => {
          tab.hide()
          wait(1m)
          tab.show()
        }
        :keys => for key in ["1", "e", "ctrl+z", "?", "escape"] { tab.press(key) }
        :small_window => tab.resize(320, 568)
      }

      tab.click("Notebook")
      expect_rows_and_close(tab, vapors)
    }
  }
}

// This takes ten minutes, so it only runs with `stet test --browser --only fifty`. That's long
// enough for the wall of a pit to pass 1,000 layers.
test "with fifty rows, Record is refused until one is removed" {
  browser_only()
  set_time_limit(120m)
  tab = open_page("bare")
  tab.click("Four times as fast")
  for _ in 0..3 { tap(tab, 192.0, 110.0) }
  tab.click("Dirt")
  for k in 0..7 {
    angle = F64(k) * math.tau / 7.0
    tap(tab, 192.0 + 7.0 * angle.cos(), 140.0 + 7.0 * angle.sin())
  }

  lay_ruler(tab, (192.0, 140.0), (230.0, 140.0))
  for k in 0..50 {
    tab.type("Vapor", "{200 - 5 * (k % 10)}")
    record(tab)
  }

  tab.click("Record")
  expect tab.is_visible("The notebook holds 50 rows. Remove one to make room.")
  expect tab.count(css("progress")) == 0
  rows = notebook_rows(tab)
  expect rows.size == 50 and number(tab.texts(css(".heights span"))[0]) > 1000.0

  pause(tab)
  wait(6s)
  for (width, height) in [(390, 800), (1143, 696)] {
    tab.resize(width, height)
    expect_readable_side_view(tab)
    look(tab)
    tab.screenshot("wall-{width}")
    tab.set_gpu_drawing(false)
    tab.click("Notebook")
    tab.screenshot("fifty-{width}")
    expect_inside_window(tab, "dialog, dialog footer button, .plot")
    tab.click("Close")
  }

  tab.click("Notebook")
  points = plotted(tab)
  tab.click("Remove row 2")
  expect plotted(tab).map(point => point.0.round())
    == (points[..1] + points[2..]).map(point => point.0.round())
  tab.click("Close")
  expect notebook_rows(tab) == rows[..1] + rows[2..]

  tab.click("Pause")
  record(tab)
  expect notebook_rows(tab).size == 50
}

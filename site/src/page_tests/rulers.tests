// Laying a ruler, and what it reads and shows.
import test_tabs { css, wait }
import ../picture/eye { Seen }
import ./helpers/doing {
  drag, draw_loop, hurry_then_pause, lay_ruler, middle_box, open_page, open_scene, open_triple_step,
  pause, tap,
}
import ./helpers/reading { hue_of, number, ruler_figures, side_view, tints }
import ./helpers/seeing { brightness, color, grow_for, look, marks_near }

with test_tabs

test "a ruler measures the steps that it crosses, and marks them as a loop does" {
  set_time_limit(40m)
  tab = open_triple_step()
  for (x, from, to, figures, marks, rise) in [
    (224.0, 140.0, 80.0, "60.6 cells, 3 up, 0 down, 0.0 cells", Seen { ups: 1, numbers: [3] }, 3),
    (
      224.0,
      80.0,
      140.0,
      "60.6 cells, 0 up, 3 down, 0.0 cells",
      Seen { downs: 1, numbers: [-3] },
      -3,
    ),
    (160.0, 140.0, 80.0, "60.6 cells, 0 up, 0 down, —", Seen {}, 0),
  ] {
    tab.set_gpu_drawing(false)
    lay_ruler(tab, (x, from), (x, to))
    expect ruler_figures(tab).summary() == figures
    expect side_view(tab).map(terrace => terrace.1) == if rise == 0 { [0] } else { [0, rise] }
    expect side_view(tab)[1..].all(terrace => 0.48 < terrace.0 < 0.52)
    expect tab.texts(css(".distances span")) == ["○ 0", "Cells", "60.6 →"]
    look(tab)
    expect ruler_figures(tab).rate == "—"
    expect marks_near(tab, 224.0, 110.0) == marks

    // The start is a hollow ring, and the end is a solid point.
    (start, end) = if from > to { (140.3, 79.7) } else { (79.7, 140.3) }
    expect brightness(color(tab, x, start)) < 100 and brightness(color(tab, x, end)) > 200
    expect brightness(color(tab, x + 3.8, start)) > 200
      and brightness(color(tab, x + 3.8, end)) < 100
  }
}

test "a ring of rulers around a grown hill climbs by its twist" {
  set_time_limit(40m)
  tab = open_triple_step()
  tab.click("Pause")
  hurry_then_pause(tab, 5s)
  corners = [(260.0, 140.0), (260.0, 80.0), (130.0, 110.0), (260.0, 140.0)]
  var (ups, downs) = (0, 0)
  for k in 0..3 {
    lay_ruler(tab, corners[k], corners[k + 1])
    shown = ruler_figures(tab)
    (up, down) =
      (shown.up.to_int() else panic("a count"), shown.down.to_int() else panic("a count"))
    (ups, downs) = (ups + up, downs + down)
    expect side_view(tab).last()?.1 == up - down
  }

  expect ups - downs == 3 and downs > 10

  // The first ruler passes due east of the defect, where its seam would be a cliff of three layers.
  lay_ruler(tab, corners[0], corners[1])
  terraces = side_view(tab)
  expect List
    .filled_by(terraces.size - 1, k => terraces[k + 1].1 - terraces[k].1)
    .all(rise => rise.abs() == 1)
  hues =
    List.filled_by(terraces.size, k => hue_of(tab, css(".side-view rect:nth-of-type({k + 1})")))
  expect hues.has(tints(tab)[0])
}

test "a ruler lies beside a loop, stays through scenes and flattening, and is cleared by a tap" {
  set_time_limit(40m)
  tab = open_triple_step()
  lay_ruler(tab, (260.0, 140.0), (260.0, 80.0))
  draw_loop(tab, middle_box)
  tab.click("Flatten the face")
  grow_for(tab, 400ms)
  expect ruler_figures(tab).summary() == "60.6 cells, 3 up, 0 down, 0.0 cells"
  expect [224.0, 260.0].all(x => marks_near(tab, x, 110.0) == Seen { ups: 1, numbers: [3] })

  tab.set_gpu_drawing(false)
  open_scene(tab, "A bare face")
  wait(200ms)
  expect ruler_figures(tab).summary() == "60.6 cells, 0 up, 0 down, —"

  tab.press("7")
  tap(tab, 300.0, 100.0)
  wait(400ms)
  expect tab.count(css(".ruler")) == 0 and tab.count(css(".loop")) == 1
}

test "the rate is a dash until this ruler has had two seconds of crystal time on this face" {
  set_time_limit(40m)
  tab = open_page("single")
  tab.click("Clouds")
  tab.click("Four times as fast")
  wait(4s)
  for start_over in ["ruler", "face"] {
    if start_over == "face" {
      tab.click("Flatten the face")
    } else {
      lay_ruler(tab, (192.0, 120.0), (192.0, 140.0))
    }

    expect ruler_figures(tab).rate == "—"
    wait(200ms)
    pause(tab)
    wait(2s)
    expect ruler_figures(tab).rate == "—"

    tab.click("Pause")
    wait(600ms)
    shown = number(ruler_figures(tab).rate.strip_suffix(" layers/s") else "a dash")
    expect if start_over == "face" { shown < 0.2 } else { 0.42 < shown < 0.47 }
  }

  drag(tab, [(192.0, 120.0), (192.0, 130.0)])
  expect ruler_figures(tab).rate == "—"
}

// A browser that has no GPU, or takes it away. notebook.tests has what becomes of the rows.
import test_tabs { css, open_tab, wait }
import ./helpers/doing { draw_loop, open_page, tap }
import ./helpers/reading { loop_figures }
import ./helpers/seeing { color, grow_for, is_blue }

with test_tabs

test "without a GPU, the page says what it needs" {
  tab = open_tab("/")
  wait(1s)
  expect tab.is_visible("This page needs WebGPU.") and tab.count(css("button")) == 0
}

test "after the GPU is lost, the same defects grow again" {
  set_time_limit(40m)
  tab = open_page("bare")
  tab.click("Four times as fast")
  tap(tab, 100.0, 100.0)
  draw_loop(tab, [(80.0, 80.0), (120.0, 80.0), (100.0, 130.0)])
  wait(300ms)
  tab.lose_gpu(missing_for: 1s)
  grow_for(tab, 3500ms)
  expect is_blue(color(tab, 92.0, 100.0)) and loop_figures(tab).totals() == "+1 and +1"
  expect tab.count(css("[role=alert]")) == 0
}

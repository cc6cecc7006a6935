import test_tabs { open_tab, wait }
import ./helpers { color, grow_for, is_bare, is_blue, is_rose, open_page }

with test_tabs

test "each defect builds a hill in its own tint, on a bare face" {
  set_time_limit(2m)
  tab = open_page()
  grow_for(tab, 2s)
  expect is_blue(color(tab, 110.0, 70.0))
  expect is_rose(color(tab, 270.0, 61.0))
  expect is_bare(color(tab, 190.0, 10.0))
}

test "without a GPU, the page says what it needs" {
  tab = open_tab("/")
  wait(1s)
  expect tab.is_visible("This page needs WebGPU.")
}

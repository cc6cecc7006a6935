import test_tabs { open_tab, wait }
import ./helpers {
  brightness, color, colors_along, grow_for, is_bare, is_blue, is_rose, look, open_page, open_scene,
  tap,
}

with test_tabs

test "the first screen has hills, each in its defect's tint and with a bead on top" {
  set_time_limit(3m)
  tab = open_page()
  look(tab)
  expect is_blue(color(tab, 128.0, 78.0))
  expect is_rose(color(tab, 84.0, 168.0))
  expect is_bare(color(tab, 190.0, 10.0))
  expect brightness(color(tab, 118.0, 78.3)) < 60
}

test "a tap pins a defect that grows a hill, and pausing holds it still" {
  set_time_limit(3m)
  tab = open_scene("A bare face")
  tab.click("Four times as fast")
  tap(tab, 100.0, 100.0)
  grow_for(tab, 1500ms)
  expect is_blue(color(tab, 92.0, 100.0)) and is_bare(color(tab, 40.0, 100.0))

  tab.click("Pause")
  look(tab)
  before = colors_along(tab, (104.0, 100.0), (2.0, 0.0), 5)
  grow_for(tab, 300ms)
  expect colors_along(tab, (104.0, 100.0), (2.0, 0.0), 5) == before

  tab.click("Flatten the face")
  look(tab)
  expect is_bare(color(tab, 88.0, 100.0))
}

test "a defect that can't twist any more says so" {
  set_time_limit(3m)
  tab = open_scene("A bare face")
  for _ in 0..3 { tap(tab, 100.0, 100.0) }
  expect not tab.is_visible("A defect can twist by 3 layers at most.")
  tap(tab, 100.0, 100.0)
  expect tab.is_visible("A defect can twist by 3 layers at most.")
}

test "without a GPU, the page says what it needs" {
  tab = open_tab("/")
  wait(1s)
  expect tab.is_visible("This page needs WebGPU.")
}

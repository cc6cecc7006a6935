import test_tabs { open_tab, wait }
import ./helpers {
  brightness, color, colors_along, grow_for, is_bare, is_blue, is_dirt, is_ember, point_at, is_rose,
  look, open_page, drag, tap,
}

with test_tabs

test "the first screen has hills, each in its defect's tint and with a bead on top" {
  set_time_limit(10m)
  tab = open_page("")
  look(tab)
  expect is_blue(color(tab, 128.0, 78.0))
  expect is_rose(color(tab, 84.0, 168.0))
  expect is_bare(color(tab, 190.0, 10.0))
  expect colors_along(tab, (115.5, 78.3), (0.33, 0.0), 6).any(seen => brightness(seen) < 60)
}

test "a tap pins a defect that grows a hill, and pausing holds it still" {
  set_time_limit(10m)
  tab = open_page("bare")
  tab.click("Four times as fast")
  tap(tab, 100.0, 100.0)
  grow_for(tab, 1500ms)
  expect is_blue(color(tab, 92.0, 100.0)) and is_bare(color(tab, 40.0, 100.0))

  tab.click("Pause")
  look(tab)
  before = colors_along(tab, (104.0, 100.0), (2.0, 0.0), 5)
  grow_for(tab, 300ms)
  expect colors_along(tab, (104.0, 100.0), (2.0, 0.0), 5) == before

  tab.click("Flatten the face")
  look(tab)
  expect is_bare(color(tab, 88.0, 100.0))
}

test "a defect that can't twist any more says so" {
  set_time_limit(10m)
  tab = open_page("bare")
  for _ in 0..3 { tap(tab, 100.0, 100.0) }
  expect not tab.is_visible("A defect can twist by 3 layers at most.")
  tap(tab, 100.0, 100.0)
  expect tab.is_visible("A defect can twist by 3 layers at most.")
}

test "a ring of dirt keeps the steps out, until the vapor is rich enough for its gaps" {
  set_time_limit(10m)
  tab = open_page("bare")
  tab.click("Four times as fast")
  tap(tab, 100.0, 60.0)
  tab.click("Dirt")
  for (x, y) in [(100.0, 80.0), (111.0, 80.0), (111.0, 91.0), (100.0, 91.0)] { tap(tab, x, y) }
  point_at(tab, 300.0, 100.0)
  grow_for(tab, 2500ms)
  expect is_bare(color(tab, 105.5, 85.5)) and is_blue(color(tab, 118.0, 85.5))
  expect colors_along(tab, (105.5, 79.4), (0.0, 0.33), 5).any(is_ember)

  tab.type("Vapor", "150")
  grow_for(tab, 500ms)
  expect is_blue(color(tab, 105.5, 85.5))
  expect not colors_along(tab, (105.5, 79.4), (0.0, 0.33), 5).any(is_ember)
}

test "a drag lays a row of specks, a ring shows the narrowest gap, and erasing clears the way" {
  set_time_limit(10m)
  tab = open_page("bare")
  tab.click("Dirt")
  drag(tab, [(100.0, 100.0), (135.0, 100.0)])
  point_at(tab, 250.0, 100.0)
  look(tab)
  expect colors_along(tab, (100.0, 100.0), (11.0, 0.0), 5).map(is_dirt)
    == [true, true, true, true, false]
  expect brightness(color(tab, 264.0, 100.0)) > 150

  tab.click("Erase")
  drag(tab, [(110.0, 100.0), (123.0, 100.0)])
  look(tab)
  expect colors_along(tab, (100.0, 100.0), (11.0, 0.0), 4).map(is_dirt)
    == [true, false, false, true]
}

test "motes drift in the vapor, and a puff is a pale mist" {
  set_time_limit(10m)
  tab = open_page("bare")
  tab.click("Puff")
  point_at(tab, 100.0, 100.0)
  tab.pointer_down()
  grow_for(tab, 1500ms)
  expect brightness(color(tab, 100.0, 100.0)) > 90

  far_off = colors_along(tab, (180.0, 100.0), (0.6, 0.0), 300)
  expect 200 < far_off.count(is_bare) and far_off.any(seen => brightness(seen) > 70)
}

test "without a GPU, the page says what it needs" {
  tab = open_tab("/")
  wait(1s)
  expect tab.is_visible("This page needs WebGPU.")
}

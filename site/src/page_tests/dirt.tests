// Specks, the threads between them, and the fences that drags lay.
import test_tabs { BrowserTab, css, wait }
import ./helpers/doing { drag, drag_east, lay_ruler, open_page, pause, point_at, tap, tap_with }
import ./helpers/reading { ruler_figures }
import ./helpers/seeing {
  Dirt, brightness, color, colors_along, dirt_at, grow_for, is_bare, is_blue, is_speck, is_thread,
  look, row_of,
}

with test_tabs

test "a ring of dirt keeps the steps out, until the vapor is rich enough for its gaps" {
  set_time_limit(40m)
  tab = open_page("bare")
  tab.click("Four times as fast")
  tap(tab, 100.0, 60.0)
  tab.click("Dirt")
  for (x, y) in [(100.0, 80.0), (111.0, 80.0), (111.0, 91.0), (100.0, 91.0)] { tap(tab, x, y) }
  point_at(tab, 300.0, 100.0)
  grow_for(tab, 2500ms)
  expect is_bare(color(tab, 105.5, 85.5)) and is_blue(color(tab, 118.0, 85.5))
  expect colors_along(tab, (105.5, 79.4), (0.0, 0.33), 5).any(is_thread)

  tab.type("Vapor", "150")
  grow_for(tab, 500ms)
  expect is_blue(color(tab, 105.5, 85.5))
  expect not colors_along(tab, (105.5, 79.4), (0.0, 0.33), 5).any(is_thread)
}

test "a drag lays a row of specks, a ring shows the narrowest gap, and erasing clears the way" {
  set_time_limit(10m)
  tab = open_page("bare")
  tab.click("Dirt")
  drag(tab, [(100.0, 100.0), (135.0, 100.0)])
  point_at(tab, 250.0, 100.0)
  look(tab)
  expect colors_along(tab, (100.0, 100.0), (11.0, 0.0), 5).map(is_speck)
    == [true, true, true, true, false]
  expect brightness(color(tab, 264.0, 100.0)) > 150

  tab.click("Erase")
  drag(tab, [(110.0, 100.0), (123.0, 100.0)])
  look(tab)
  expect colors_along(tab, (100.0, 100.0), (11.0, 0.0), 4).map(is_speck)
    == [true, false, false, true]
}

// The drag comes back up the west side and goes past its start, so a gap would be on that side.
test "a fence that's dragged all the way around is closed" {
  set_time_limit(10m)
  tab = open_page("bare")
  tab.click("Pause")
  tab.click("Dirt")
  drag(tab, [(100.0, 100.0), (122.2, 100.0), (122.0, 122.2), (100.1, 126.0), (100.0, 95.0)])
  point_at(tab, 300.0, 100.0)
  look(tab)
  for y in [103.5, 111.0, 120.0] {
    expect colors_along(tab, (99.0, y), (0.33, 0.0), 34).any(seen => Dirt.fence.shows_in(seen))
  }
}

test "two fences reach their ends and leave the gap between them, and each is one change" {
  set_time_limit(10m)
  tab = open_page("bare")
  tab.click("Dirt")
  drag(tab, [(100.0, 150.0), (150.0, 150.0)])
  drag(tab, [(220.0, 150.0), (170.0, 150.0)])
  tab.click("Right-handed")
  row = row_of(25, 100.0, 150.0, 5.0)
  expect dirt_at(tab, :fence, row) == row.map(((x, _)) => x <= 150.0 or x >= 170.0)
  tab.click("Undo")
  expect dirt_at(tab, :fence, row) == row.map(((x, _)) => x <= 150.0)
  tab.click("Undo")
  expect dirt_at(tab, :fence, row) == List.filled(25, false) and tab.is_disabled("Undo")
}

// Each drag is 32 cells long, which is ten past its third speck.
test "a fence reaches a finger that's interrupted, and keys whose drag hasn't ended" {
  set_time_limit(10m)
  tab = open_page("bare", has_touch: true)
  tab.tap("Dirt")
  tab.finger_down(css("canvas"), 597.0, 447.0)
  tab.finger_move(css("canvas"), 693.0, 447.0)
  tab.cancel_touch()
  point_at(tab, 200.0, 60.0)
  drag_east(tab, 8)

  for y in [60.0, 150.0] {
    row = row_of(8, 202.0, y, 5.0)
    expect dirt_at(tab, :fence, row) == row.map(((x, _)) => x <= 232.0)
  }
}

// ## Pits

// Grows a paused face for 20 seconds, and gives the ruler's steps up and down, and its rate.
fn after_growing(tab: BrowserTab) -> Text {
  tab.click("Four times as fast")
  tab.click("Pause")
  wait(5s)
  shown = ruler_figures(tab)
  "{shown.steps()}, {shown.rate}"
}

const flat = "0 up, 0 down, 0.000 layers/s"

test "a pit that's drawn in two halves stays flat, until the vapor is rich" {
  set_time_limit(40m)
  tab = open_page("bare")
  pause(tab)
  tap(tab, 200.0, 160.0)
  tab.click("Dirt")
  for x in [168.0, 232.0] {
    drag(tab, [(200.0, 80.0), (x, 80.0), (x, 140.0), (200.0, 140.0)])
  }

  lay_ruler(tab, (200.0, 130.0), (200.0, 90.0))
  expect after_growing(tab) == flat

  tab.type("Vapor", "200")
  wait(1s)
  expect ruler_figures(tab).down != "0" and ruler_figures(tab).rate != "0.000 layers/s"
}

test "a ring that starts beside a speck stays flat" {
  set_time_limit(40m)
  tab = open_page("bare")
  pause(tab)
  tap(tab, 200.0, 60.0)
  tap_with(tab, "Dirt", 204.0, 80.0)
  drag(tab, [
    (200.0, 80.0), (240.0, 80.0), (240.0, 140.0), (167.0, 140.0), (167.0, 80.0), (200.0, 80.0),
  ])
  lay_ruler(tab, (200.0, 90.0), (200.0, 130.0))
  expect after_growing(tab) == flat
}

// Zooming and panning the view.
import test_tabs { css }
import ./helpers/doing { drag, open_page, tap, tap_with }
import ./helpers/seeing { color, colors_along, is_speck, look }

with test_tabs

test "the view zooms, and a drag with a pinning tool pans it without pinning" {
  set_time_limit(40m)
  tab = open_page("bare")
  tab.click("Dirt")
  tap(tab, 191.5, 117.0)
  tab.click("Right-handed")
  look(tab)
  expect is_speck(color(tab, 191.5, 117.3)) and not is_speck(color(tab, 194.5, 117.3))

  for _ in 0..4 { tab.press_in(css("canvas"), "+") }
  look(tab)
  expect is_speck(color(tab, 194.5, 117.3))

  drag(tab, [(100.0, 100.0), (150.0, 100.0)])
  look(tab)
  expect is_speck(color(tab, 241.5, 117.3)) and not is_speck(color(tab, 191.5, 117.3))
  expect tab.count(css(".standings span")) == 0
}

test "scrolling zooms in on the pointer" {
  set_time_limit(10m)
  tab = open_page("bare")
  tab.click("Pause")
  tap_with(tab, "Dirt", 191.5, 117.0)
  tab.click("Right-handed")
  look(tab)
  expect is_speck(color(tab, 191.5, 117.3)) and not is_speck(color(tab, 194.5, 117.3))

  for _ in 0..4 { tab.scroll_by(css("canvas"), 0.0, -200.0) }
  look(tab)
  expect is_speck(color(tab, 194.5, 117.3))
}

test "a pinch zooms, and leaves no dirt" {
  set_time_limit(10m)
  tab = open_page("bare")
  tab.click("Dirt")
  tap(tab, 201.0, 101.0)
  tab.finger_down(css("canvas"), 450.0, 300.0)
  tab.finger_down(css("canvas"), 550.0, 300.0, finger: 2)
  tab.finger_move(css("canvas"), 650.0, 300.0, finger: 2)
  tab.finger_up(finger: 2)
  tab.finger_up()
  look(tab)

  // The speck was 150 pixels from the finger that stayed still, and is now twice as far.
  expect is_speck(color(tab, 251.0, 101.0))
  expect not colors_along(tab, (140.0, 101.0), (2.0, 0.0), 50).any(is_speck)
}

// Using the page with keys alone. drags.tests has where a drag by keys ends.
import test_tabs { css }
import ./helpers/doing { drag_east, finish_recording, hold_key, open_page, pause, tab_to }
import ./helpers/reading { loop_figures, shares }
import ./helpers/seeing { brightness, color, colors_along, grow_for, is_speck }

with test_tabs

test "keys choose the tools and pause, and the help lists them" {
  set_time_limit(10m)
  tab = open_page("bare")
  tab.press("5")
  tab.press("p")
  expect tab.texts(css("[aria-pressed=true]")) == ["Loop", ""]
  expect tab.attribute("Pause", "aria-pressed") == "true"
  expect tab.has_text(css(".hint"), "Draw a loop")

  tab.click("Help")
  expect tab.has_text(css("dialog"), "Left-handed")
  expect tab.has_text(css("dialog"), "even inside a fence: the crystal slips beneath the dirt")
  expect tab.has_text(css("dialog"), "turn off the clouds, and lay the ruler square across")
  tab.click("Close")
  expect tab.count(css("dialog")) == 0

  tab.press("f")
  expect tab.attribute("Four times as fast", "aria-pressed") == "true"
  tab.press("?")
  expect tab.has_text(css("dialog"), "Left-handed")
}

// The pointer starts in the middle, at (191.5, 117), and a key moves it by four cells.
test "every tool can be used with only a keyboard" {
  set_time_limit(40m)
  tab = open_page("bare")
  pause(tab)
  for key in ["e", "e", "d", "d", "2", "e"] { tab.press(key) }
  expect shares(tab).size == 2

  // The loop goes around the first defect alone, and a ring shows where it has got to.
  for key in ["5", "a", "s"] { tab.press(key) }
  for way in "wwaassdd".chars { tab.press("shift+{way}") }
  grow_for(tab, 400ms)
  expect loop_figures(tab).summary() == "2 up, 0 down, +2 and +2"
  expect colors_along(tab, (197.0, 121.0), (0.33, 0.0), 4).any(seen => brightness(seen) > 150)

  for key in ["e", "6", "w", "d", "e"] { tab.press(key) }
  expect tab.count(css(".loop")) == 0 and shares(tab).size == 1

  hold_key(tab, "s", 5)
  tab.press("3")
  drag_east(tab, 3)
  for key in ["4", "s", "s", "e", "p"] { tab.press(key) }
  grow_for(tab, 700ms)
  expect is_speck(color(tab, 199.5, 137.3)) and is_speck(color(tab, 210.5, 137.3))
  expect brightness(color(tab, 211.5, 145.0)) > brightness(color(tab, 300.0, 190.0)) + 20

  tab.press("?")
  expect tab.has_text(css("dialog"), "Use the tool") and tab.has_text(css("dialog"), "arrow keys")
}

// The pointer starts in the middle, and a key moves it by four cells.
test "the experiment can be run with only a keyboard" {
  set_time_limit(40m)
  tab = open_page("bare")
  for key in ["f", "7", "shift+d", "d", "shift+d", "shift+d", "shift+d"] { tab.press(key) }
  tab_to(tab, "Clouds")
  tab.press("space")
  tab_to(tab, "Record")
  for _ in 0..3 { tab.press("enter") }
  finish_recording(tab)

  tab_to(tab, "Notebook")
  tab.press("enter")
  tab_to(tab, "Download", key: "shift+tab")
  tab.press("enter")
  expect tab.downloads()[0].text().ends_with("\n100,hexagon,off,12.0,0.000,\n")

  tab_to(tab, "Remove row 1", key: "shift+tab")
  tab.press("enter")
  expect tab.is_visible("Lay a ruler and press Record to add a row.")
  for key in ["escape", "e"] { tab.press(key) }
  expect tab.count(css("dialog, .ruler")) == 0
}

// The ready-made scenes, and the links to them.
import test_tabs { css, wait }
import ./helpers/doing { open_page, open_scene, pause, tap }
import ./helpers/reading { ledger, shares }
import ./helpers/seeing { color, grow_for, is_bare, is_blue }

with test_tabs

test "a scene replaces what's on the face, and the shape can be changed" {
  set_time_limit(40m)
  tab = open_page("bare")
  tap(tab, 50.0, 50.0)
  open_scene(tab, "One spiral")
  tab.type("Shape", "Triangle")
  tab.click("Four times as fast")
  grow_for(tab, 3s)
  expect tab.value("Vapor") == "80" and tab.count(css(".standings span")) == 1

  // The triangle points west, so it reaches twice as far that way.
  expect is_blue(color(tab, 160.0, 110.0)) and is_bare(color(tab, 224.0, 110.0))
}

test "the clouds are on at first, and stay off through a scene and its head start" {
  set_time_limit(40m)
  tab = open_page("bare")
  expect tab.is_checked("Clouds")
  var built = List<Text>()
  for has_clouds in [false, true, false] {
    tab.click("Clouds")
    open_scene(tab, "Triangles")
    pause(tab)
    expect tab.is_checked("Clouds") == has_clouds
    built.push(ledger(tab).added)
  }

  expect built[0] == built[2] and built[0] != built[1]
}

test "a link opens its scene in a tab that's open already, and the address follows the menu" {
  set_time_limit(10m)
  tab = open_page("bare")
  tab.visit("/#pair")
  wait(400ms)
  expect shares(tab).size == 2

  open_scene(tab, "One spiral")
  expect tab.address() == "/#single"

  // A mistyped link leaves the face alone.
  tap(tab, 100.0, 100.0)
  tab.visit("/#pear")
  wait(400ms)
  expect shares(tab).size == 2 and tab.value("Vapor") == "80"
}

test "with reduced motion the page starts paused, a right click pins nothing, and a scene grows" {
  set_time_limit(10m)
  tab = open_page("single", reduces_motion: true)
  wait(2s)
  expect tab.attribute("Pause", "aria-pressed") == "true" and ledger(tab).added == "0"
  tab.right_click(css("canvas"))
  expect shares(tab).size == 1 and tab.is_disabled("Undo")

  open_scene(tab, "Opposite hands")
  wait(600ms)
  expect tab.attribute("Pause", "aria-pressed") == "false" and ledger(tab).added != "0"
}

// Drags, on the page.
import test_tabs { BrowserTab, css, wait }
import ./helpers { drag, lay_ruler, open_page, pause, rate_shown, tap, tap_with }

with test_tabs

// ## Fences

// Grows a paused face for 20 seconds, and gives the ruler's steps up and down, and its rate.
fn after_growing(tab: BrowserTab) -> Text {
  tab.click("Four times as fast")
  tab.click("Pause")
  wait(5s)
  "{tab.texts(css(".ruler dd"))[1..3].join(" ")} {rate_shown(tab)}"
}

const flat = "0 0 0.000 layers/s"

test "a pit that's drawn in two halves stays flat, until the vapor is rich" {
  set_time_limit(40m)
  tab = open_page("bare")
  pause(tab)
  tap(tab, 200.0, 160.0)
  tab.click("Dirt")
  for x in [168.0, 232.0] {
    drag(tab, [(200.0, 80.0), (x, 80.0), (x, 140.0), (200.0, 140.0)])
  }

  lay_ruler(tab, (200.0, 130.0), (200.0, 90.0))
  expect after_growing(tab) == flat

  tab.type("Vapor", "200")
  wait(1s)
  expect tab.texts(css(".ruler dd"))[2] != "0" and rate_shown(tab) != "0.000 layers/s"
}

test "a ring that starts beside a speck stays flat" {
  set_time_limit(40m)
  tab = open_page("bare")
  pause(tab)
  tap(tab, 200.0, 60.0)
  tap_with(tab, "Dirt", 204.0, 80.0)
  drag(tab, [
    (200.0, 80.0), (240.0, 80.0), (240.0, 140.0), (167.0, 140.0), (167.0, 80.0), (200.0, 80.0),
  ])
  lay_ruler(tab, (200.0, 90.0), (200.0, 130.0))
  expect after_growing(tab) == flat
}

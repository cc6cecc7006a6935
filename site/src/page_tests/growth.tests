// Pinning defects, and how the crystal and its vapor look and add up.
import test_tabs { wait }
import ./helpers/doing { open_page, point_at, tap }
import ./helpers/reading { Ledger, ledger, shares }
import ./helpers/seeing {
  brightness, color, colors_along, count_steps, grow_for, is_bare, is_blue, is_rose, look,
}

with test_tabs

test "the first screen has hills, each in its defect's tint and with a bead on top" {
  set_time_limit(10m)
  tab = open_page("")
  look(tab)
  expect is_blue(color(tab, 128.0, 78.0))
  expect is_rose(color(tab, 84.0, 168.0))
  expect is_bare(color(tab, 190.0, 10.0))
  expect colors_along(tab, (116.0, 78.3), (0.33, 0.0), 13).any(seen => brightness(seen) < 80)
}

test "a tap pins a defect that grows a hill, and pausing holds it still" {
  set_time_limit(40m)
  tab = open_page("bare")
  tab.click("Four times as fast")
  tap(tab, 100.0, 100.0)
  grow_for(tab, 1500ms)
  expect is_blue(color(tab, 92.0, 100.0)) and is_bare(color(tab, 40.0, 100.0))

  tab.click("Pause")
  look(tab)
  before = colors_along(tab, (104.0, 100.0), (2.0, 0.0), 5)
  grow_for(tab, 300ms)
  expect colors_along(tab, (104.0, 100.0), (2.0, 0.0), 5) == before

  tab.click("Flatten the face")
  look(tab)
  expect is_bare(color(tab, 88.0, 100.0))
}

test "a defect that can't twist any more says so" {
  set_time_limit(10m)
  tab = open_page("bare")
  for _ in 0..3 { tap(tab, 100.0, 100.0) }
  expect not tab.is_visible("A defect can twist by 3 layers at most.")
  tap(tab, 100.0, 100.0)
  expect tab.is_visible("A defect can twist by 3 layers at most.")
}

test "a hill is drawn in terraces with no seam, and a right-handed step sweeps clockwise" {
  set_time_limit(10m)
  tab = open_page("single")
  tab.click("Four times as fast")
  grow_for(tab, 3s)

  // Its steps are some 7 cells apart, and the first has come about 45 cells.
  steps = count_steps(colors_along(tab, (192.0, 113.0), (0.0, 0.334), 150))
  expect 5 <= steps <= 7
  expect count_steps(colors_along(tab, (300.0, 115.0), (0.0, 0.334), 180)) == 1
  expect count_steps(colors_along(tab, (300.0, 112.0), (0.0, -0.334), 180)) == 0

  // Each terrace has its own interference color, so some are deep blue and others pale.
  reds = colors_along(tab, (192.0, 113.0), (0.0, 1.0), 38).map(seen => seen.r)
  expect reds.count(red => red < 25) >= 6 and reds.count(red => red > 90) >= 6

  // The seam runs east from the defect, and the terraces go over it without a break.
  above = colors_along(tab, (200.0, 109.3), (1.0, 0.0), 25)
  below = colors_along(tab, (200.0, 111.7), (1.0, 0.0), 25)
  expect List.filled_by(25, k => (above[k].r - below[k].r).abs()).count(gap => gap > 25) <= 5
}

test "motes drift in the vapor, and a puff is a pale mist" {
  set_time_limit(10m)
  tab = open_page("bare")
  tab.click("Puff")
  point_at(tab, 100.0, 100.0)
  tab.pointer_down()
  grow_for(tab, 1500ms)
  expect brightness(color(tab, 100.0, 100.0)) > 90

  far_off = colors_along(tab, (180.0, 100.0), (0.6, 0.0), 300)
  expect 200 < far_off.count(is_bare) and far_off.any(seen => brightness(seen) > 70)
}

test "the panel shows the atoms balancing, the ground that's held and the narrowest gap" {
  set_time_limit(10m)
  tab = open_page("bare")
  wait(400ms)
  expect ledger(tab) == Ledger { added: "0", taken: "0", narrowest_gap: "14.0 cells" }

  tab.type("Vapor", "175")
  tab.click("Four times as fast")
  tap(tab, 200.0, 100.0)
  wait(1500ms)
  Ledger { added, taken, narrowest_gap } = ledger(tab)
  expect added == taken and added.size >= "10,000,000".size and narrowest_gap == "8.0 cells"

  // Its hexagon is some 55 cells from middle to corner by now, on a face of 384 by 272.
  [held] = shares(tab) else panic("there's one defect")
  expect 4.0 < held < 12.0
}

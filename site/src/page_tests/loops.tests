// Drawing a loop, its count and its marks.
import math
import test_tabs { css, wait }
import ../picture/eye { Seen }
import ./helpers/doing {
  drag, draw_loop, hurry_then_pause, middle_box, open_page, open_triple_step, pause, tap, tap_with,
}
import ./helpers/reading { loop_figures, shares }
import ./helpers/seeing {
  brightness, colors_along, grow_for, is_gold, marks_near, marks_near_pixel,
}

with test_tabs

test "a loop shows and counts its steps, which add up to the twist inside" {
  set_time_limit(40m)
  tab = open_page("bare")
  tab.click("Pause")
  tap(tab, 200.0, 100.0)
  tap(tab, 200.0, 100.0)
  tab.click("Left-handed")
  tap(tab, 210.0, 120.0)
  tap(tab, 120.0, 80.0)

  // Nothing has grown, so the only steps are the three that run east from the defects. The loop is
  // drawn clockwise, and the last defect's step goes in one side of it and out of the other.
  draw_loop(tab, [(170.0, 60.0), (240.0, 60.0), (240.0, 140.0), (170.0, 140.0)])
  grow_for(tab, 400ms)
  expect loop_figures(tab).summary() == "3 up, 2 down, +1 and +1"
  expect colors_along(tab, (240.0, 98.0), (0.0, 0.5), 8).any(is_gold)
  down_mark = colors_along(tab, (240.0, 118.0), (0.0, 0.5), 8)
  expect down_mark.any(seen => seen.b > 240 and seen.r < 130) and not down_mark.any(is_gold)
  expect colors_along(tab, (200.0, 58.5), (0.0, 0.33), 9).any(seen => brightness(seen) > 100)

  tab.click("Pause")
  tab.click("Four times as fast")
  grow_for(tab, 2500ms)
  grown = loop_figures(tab)
  expect grown.up != "3" and grown.totals() == "+1 and +1"

  tap(tab, 300.0, 100.0)
  expect tab.count(css(".loop")) == 0
}

test "a loop's count follows the defects as they're pinned and erased, even while paused" {
  set_time_limit(10m)
  tab = open_page("bare")
  tab.click("Pause")
  draw_loop(tab, [(170.0, 60.0), (240.0, 60.0), (240.0, 140.0), (170.0, 140.0)])
  for (tool, x, y, counts) in [
    ("Left-handed", 200.0, 120.0, "0 up, 1 down, −1 and −1"),
    ("Right-handed", 120.0, 80.0, "1 up, 2 down, −1 and −1"),
    ("Erase", 200.0, 120.0, "1 up, 1 down, 0 and 0"),
  ] {
    tap_with(tab, tool, x, y)
    wait(400ms)
    expect loop_figures(tab).summary() == counts
  }
}

// At eight times the size, the bead is 10 of these units in radius, and Erase's ring is 40.
test "zoomed in, a tight loop counts its defect, and a short drag erases what its ring covers" {
  set_time_limit(10m)
  tab = open_page("bare")
  tab.click("Pause")
  tap(tab, 191.5, 117.3)
  for _ in 0..14 { tab.press_in(css("canvas"), "+") }

  tab.click("Loop")
  angles = List.filled_by(9, k => F64(k) * math.tau / 8.0)
  drag(tab, angles.map(angle => (191.5 + 11.5 * angle.cos(), 119.0 + 11.5 * angle.sin())))
  wait(400ms)
  expect loop_figures(tab).summary() == "1 up, 0 down, +1 and +1"

  tab.click("Erase")
  drag(tab, [(241.0, 119.0), (219.0, 119.0)])
  expect shares(tab) == []
}

// Each lap is 780 cells long, so the loop stops on the last side of its fourth.
test "a loop stops following the pointer at its longest length, and says nothing" {
  set_time_limit(10m)
  tab = open_page("bare")
  pause(tab)
  tap(tab, 200.0, 110.0)
  lap = [(110.0, 20.0), (110.0, 190.0), (330.0, 190.0), (330.0, 20.0)]
  draw_loop(tab, List.filled_by(6 * lap.size, k => lap[k % lap.size]))
  wait(400ms)
  expect loop_figures(tab).summary() == "4 up, 0 down, +4 and +4" and tab.count(css(".toast")) == 0
}

// ## The numbers on its marks

test "a mark shows how many steps it stands for, and keeps up as the twist changes" {
  set_time_limit(40m)
  tab = open_triple_step()
  draw_loop(tab, middle_box)
  for (counts, marks) in [
    ("3 up, 0 down", Seen { ups: 1, numbers: [3] }),
    ("2 up, 0 down", Seen { ups: 1, numbers: [2] }),
    ("1 up, 0 down", Seen { ups: 1 }),
    ("0 up, 0 down", Seen {}),
    ("0 up, 1 down", Seen { downs: 1 }),
    ("0 up, 2 down", Seen { downs: 1, numbers: [-2] }),
  ] {
    grow_for(tab, 400ms)
    expect loop_figures(tab).steps() == counts
    expect marks_near(tab, 224.0, 110.0) == marks
    tap_with(tab, "Left-handed", 192.0, 110.0)
  }
}

// The steps of four defects in a row run east together, and make a wall of 12 layers.
test "a mark's digits can be read at any zoom, in a small window, and at the window's edge" {
  set_time_limit(40m)
  tab = open_page("bare")
  pause(tab)
  for k in 0..12 { tap(tab, 140.0 + 10.0 * F64(k / 3), 117.3) }
  draw_loop(tab, [(120.0, 80.0), (191.5, 80.0), (191.5, 140.0), (120.0, 140.0)])
  for (width, height, zooms, mark_y) in [
    (568, 320, 0, 160.0), (390, 800, 0, 400.0), (1143, 696, 0, 348.0), (1143, 696, 14, 354.0),
  ] {
    tab.resize(width, height)
    for _ in 0..zooms { tab.press_in(css("canvas"), "+") }
    grow_for(tab, 100ms)
    expect marks_near_pixel(tab, F64(width / 2 + 10), mark_y).numbers == [12]
  }

  tab.press_in(css("canvas"), "0")
  drag(tab, [(120.0, 100.0), (381.0, 100.0), (381.0, 140.0), (120.0, 140.0)])
  grow_for(tab, 100ms)
  expect marks_near_pixel(tab, 1111.0, 348.0).numbers == [12]
}

// One wall of the pit is among pale terraces, and the other among dark ones.
test "both of a pit's walls have a number, on a laptop and on a phone" {
  set_time_limit(40m)
  tab = open_page("fence")
  hurry_then_pause(tab, 10s)
  draw_loop(tab, [(100.0, 70.0), (262.0, 70.0), (262.0, 150.0), (100.0, 150.0)])
  grow_for(tab, 400ms)
  expect loop_figures(tab).summary() == "28 up, 27 down, +1 and +1"
  expect [83.0, 141.0].map(y => marks_near(tab, 262.0, y).numbers) == [[9], [-7]]

  // The pit is off to the east of what a phone shows at first.
  tab.resize(390, 800)
  tab.click("Right-handed")
  drag(tab, [(111.0, 134.0), (44.0, 134.0)])
  grow_for(tab, 100ms)
  expect [283.0, 483.0].map(y => marks_near_pixel(tab, 240.0, y).numbers) == [[9], [-7]]
}

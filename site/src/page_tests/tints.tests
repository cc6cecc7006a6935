// Who built what: the hills' tints, and each defect's share of the bar.
import test_tabs { wait }
import ./helpers/doing {
  draw_loop, hurry_then_pause, open_page, open_scene, pause, pin_sixteen, tap, tap_with,
}
import ./helpers/reading { ledger, loop_figures, shares, tints }
import ./helpers/seeing {
  color, colors_along, count_steps, grow_for, is_bare, is_blue, is_green, is_rose, look,
}

with test_tabs

test "a defect that's moved starts with no ground, and builds in a new tint" {
  set_time_limit(40m)
  tab = open_page("single")
  hurry_then_pause(tab, 5s)
  atoms = ledger(tab).added
  expect shares(tab)[0] > 10.0

  tap_with(tab, "Erase", 192.0, 110.0)
  tap_with(tab, "Right-handed", 340.0, 60.0)
  expect shares(tab) == [0.0]
  grow_for(tab, 400ms)
  expect shares(tab) == [0.0] and ledger(tab).added == atoms
  expect is_blue(color(tab, 180.0, 110.0))

  tab.click("Pause")
  grow_for(tab, 2s)
  expect is_rose(color(tab, 332.0, 60.0)) and 0.0 < shares(tab)[0] < 10.0
}

test "a defect that's cancelled leaves its ground and its tint to nobody" {
  set_time_limit(40m)
  tab = open_page("pair")
  hurry_then_pause(tab, 5s)
  (before, blue_and_rose) = (shares(tab), tints(tab))
  expect before.all(share => share > 10.0)

  tap(tab, 172.0, 110.0)
  tap(tab, 340.0, 60.0)
  wait(400ms)
  expect shares(tab) == [before[0], 0.0]
  expect tints(tab)[0] == blue_and_rose[0] and not blue_and_rose.has(tints(tab)[1])
}

test "moving one defect of a range leaves every hill as it was" {
  set_time_limit(40m)
  tab = open_page("range")
  pause(tab)
  before = shares(tab)
  expect before[7] > 5.0

  tap_with(tab, "Erase", 262.0, 186.0)
  tap_with(tab, "Right-handed", 365.0, 30.0)
  grow_for(tab, 400ms)
  expect shares(tab) == before[..7] + [0.0]
  expect is_green(color(tab, 254.0, 186.0))
}

test "a tint that's given out again leaves its old hill plain, and terraced" {
  set_time_limit(40m)
  tab = open_page("bare")
  pin_sixteen(tab)
  hurry_then_pause(tab, 3s)
  (before, old_tints, atoms) = (shares(tab), tints(tab), ledger(tab).added)
  expect before[8] > 1.0

  tap_with(tab, "Erase", 200.0, 100.0)
  look(tab)
  expect not colors_along(tab, (200.0, 103.0), (0.0, 1.0), 10).any(is_bare)

  tab.set_gpu_drawing(false)
  tap_with(tab, "Right-handed", 30.0, 190.0)
  after = before[..8] + before[9..] + [0.0]
  expect shares(tab) == after and tints(tab)[15] == old_tints[8]
  grow_for(tab, 400ms)
  expect shares(tab) == after and ledger(tab).added == atoms

  hillside = colors_along(tab, (200.0, 103.0), (0.0, 0.334), 36)
  expect hillside.count(is_bare) >= 27 and count_steps(hillside) >= 2
}

test "every tint is used once, and then they come back in the order that they went" {
  set_time_limit(40m)
  tab = open_page("bare")
  pause(tab)
  var given = List<Text>()
  for _ in 0..16 {
    tap_with(tab, "Right-handed", 200.0, 100.0)
    given += tints(tab)
    tap_with(tab, "Erase", 200.0, 100.0)
  }

  expect Set.of(given).size == 16
  tap_with(tab, "Right-handed", 200.0, 100.0)
  tap(tab, 220.0, 100.0)
  expect tints(tab) == given[..2]
}

test "more twist leaves a defect its tint and its ground" {
  set_time_limit(10m)
  tab = open_page("single")
  hurry_then_pause(tab, 1s)
  before = (shares(tab), tints(tab))
  expect before.0[0] > 0.0

  tap(tab, 192.0, 110.0)
  draw_loop(tab, [(170.0, 90.0), (220.0, 90.0), (192.0, 140.0)])
  wait(400ms)
  expect loop_figures(tab).twist == "+2" and (shares(tab), tints(tab)) == before
}

test "a scene's defects start in the first tints, with none of the last scene's ground" {
  set_time_limit(10m)
  tab = open_page("pair")
  hurry_then_pause(tab, 1s)
  blue_and_rose = tints(tab)
  expect shares(tab).all(share => share > 0.0)

  tap_with(tab, "Erase", 212.0, 110.0)
  tab.click("Scenes")
  always(
    () => shares(tab).size == 1 or shares(tab) == [0.0, 0.0],
    () => tab.click("Opposite hands"),
  )
  expect tints(tab) == blue_and_rose
}

test "a scene that's opened while the GPU is away gets none of the lost ground" {
  set_time_limit(10m)
  tab = open_page("single")
  hurry_then_pause(tab, 1s)
  expect shares(tab)[0] > 0.0

  tab.lose_gpu()
  open_scene(tab, "Opposite hands")
  expect shares(tab) == [0.0, 0.0]
}

test "a defect on a thread builds a blue hill, and holds it in the bar" {
  set_time_limit(40m)
  tab = open_page("bare")
  pause(tab)
  for x in [94.0, 106.0] { tap_with(tab, "Dirt", x, 110.0) }
  tap_with(tab, "Right-handed", 100.0, 110.0)
  tab.click("Pause")
  hurry_then_pause(tab, 30s)
  look(tab)
  expect shares(tab)[0] > 50.0
  expect is_blue(color(tab, 100.0, 125.0)) and is_blue(color(tab, 180.0, 70.0))
}

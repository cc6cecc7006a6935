import test_tabs { css, open_tab, wait }
import ./page_tests/helpers/doing {
  drag, draw_loop, hold_key, hurry_then_pause, open_page, open_scene, pause, pin_sixteen, point_at,
  tap, tap_with,
}
import ./page_tests/helpers/reading { Ledger, ledger, loop_figures, shares, tints }
import ./page_tests/helpers/seeing {
  brightness, color, colors_along, count_steps, grow_for, is_bare, is_blue, is_green, is_rose,
  is_speck, look,
}

with test_tabs

test "the first screen has hills, each in its defect's tint and with a bead on top" {
  set_time_limit(10m)
  tab = open_page("")
  look(tab)
  expect is_blue(color(tab, 128.0, 78.0))
  expect is_rose(color(tab, 84.0, 168.0))
  expect is_bare(color(tab, 190.0, 10.0))
  expect colors_along(tab, (116.0, 78.3), (0.33, 0.0), 13).any(seen => brightness(seen) < 80)
}

test "a tap pins a defect that grows a hill, and pausing holds it still" {
  set_time_limit(40m)
  tab = open_page("bare")
  tab.click("Four times as fast")
  tap(tab, 100.0, 100.0)
  grow_for(tab, 1500ms)
  expect is_blue(color(tab, 92.0, 100.0)) and is_bare(color(tab, 40.0, 100.0))

  tab.click("Pause")
  look(tab)
  before = colors_along(tab, (104.0, 100.0), (2.0, 0.0), 5)
  grow_for(tab, 300ms)
  expect colors_along(tab, (104.0, 100.0), (2.0, 0.0), 5) == before

  tab.click("Flatten the face")
  look(tab)
  expect is_bare(color(tab, 88.0, 100.0))
}

test "a hill is drawn in terraces with no seam, and a right-handed step sweeps clockwise" {
  set_time_limit(10m)
  tab = open_page("single")
  tab.click("Four times as fast")
  grow_for(tab, 3s)

  // Its steps are some 7 cells apart, and the first has come about 45 cells.
  steps = count_steps(colors_along(tab, (192.0, 113.0), (0.0, 0.334), 150))
  expect 5 <= steps <= 7
  expect count_steps(colors_along(tab, (300.0, 115.0), (0.0, 0.334), 180)) == 1
  expect count_steps(colors_along(tab, (300.0, 112.0), (0.0, -0.334), 180)) == 0

  // Each terrace has its own interference color, so some are deep blue and others pale.
  reds = colors_along(tab, (192.0, 113.0), (0.0, 1.0), 38).map(seen => seen.r)
  expect reds.count(red => red < 25) >= 6 and reds.count(red => red > 90) >= 6

  // The seam runs east from the defect, and the terraces go over it without a break.
  above = colors_along(tab, (200.0, 109.3), (1.0, 0.0), 25)
  below = colors_along(tab, (200.0, 111.7), (1.0, 0.0), 25)
  expect List.filled_by(25, k => (above[k].r - below[k].r).abs()).count(gap => gap > 25) <= 5
}

test "a pinch zooms, and leaves no dirt" {
  set_time_limit(10m)
  tab = open_page("bare")
  tab.click("Dirt")
  tap(tab, 201.0, 101.0)
  tab.finger_down(css("canvas"), 450.0, 300.0)
  tab.finger_down(css("canvas"), 550.0, 300.0, finger: 2)
  tab.finger_move(css("canvas"), 650.0, 300.0, finger: 2)
  tab.finger_up(finger: 2)
  tab.finger_up()
  look(tab)

  // The speck was 150 pixels from the finger that stayed still, and is now twice as far.
  expect is_speck(color(tab, 251.0, 101.0))
  expect not colors_along(tab, (140.0, 101.0), (2.0, 0.0), 50).any(is_speck)
}

test "a defect that can't twist any more says so" {
  set_time_limit(10m)
  tab = open_page("bare")
  for _ in 0..3 { tap(tab, 100.0, 100.0) }
  expect not tab.is_visible("A defect can twist by 3 layers at most.")
  tap(tab, 100.0, 100.0)
  expect tab.is_visible("A defect can twist by 3 layers at most.")
}

test "motes drift in the vapor, and a puff is a pale mist" {
  set_time_limit(10m)
  tab = open_page("bare")
  tab.click("Puff")
  point_at(tab, 100.0, 100.0)
  tab.pointer_down()
  grow_for(tab, 1500ms)
  expect brightness(color(tab, 100.0, 100.0)) > 90

  far_off = colors_along(tab, (180.0, 100.0), (0.6, 0.0), 300)
  expect 200 < far_off.count(is_bare) and far_off.any(seen => brightness(seen) > 70)
}

test "the panel shows the atoms balancing, the ground that's held and the narrowest gap" {
  set_time_limit(10m)
  tab = open_page("bare")
  wait(400ms)
  expect ledger(tab) == Ledger { added: "0", taken: "0", narrowest_gap: "14.0 cells" }

  tab.type("Vapor", "175")
  tab.click("Four times as fast")
  tap(tab, 200.0, 100.0)
  wait(1500ms)
  Ledger { added, taken, narrowest_gap } = ledger(tab)
  expect added == taken and added.size >= "10,000,000".size and narrowest_gap == "8.0 cells"

  // Its hexagon is some 55 cells from middle to corner by now, on a face of 384 by 272.
  [held] = shares(tab) else panic("there's one defect")
  expect 4.0 < held < 12.0
}

test "the view zooms, and a drag with a pinning tool pans it without pinning" {
  set_time_limit(40m)
  tab = open_page("bare")
  tab.click("Dirt")
  tap(tab, 191.5, 117.0)
  tab.click("Right-handed")
  look(tab)
  expect is_speck(color(tab, 191.5, 117.3)) and not is_speck(color(tab, 194.5, 117.3))

  for _ in 0..4 { tab.press_in(css("canvas"), "+") }
  look(tab)
  expect is_speck(color(tab, 194.5, 117.3))

  drag(tab, [(100.0, 100.0), (150.0, 100.0)])
  look(tab)
  expect is_speck(color(tab, 241.5, 117.3)) and not is_speck(color(tab, 191.5, 117.3))
  expect tab.count(css(".standings span")) == 0
}

test "scrolling zooms in on the pointer" {
  set_time_limit(10m)
  tab = open_page("bare")
  tab.click("Pause")
  tap_with(tab, "Dirt", 191.5, 117.0)
  tab.click("Right-handed")
  look(tab)
  expect is_speck(color(tab, 191.5, 117.3)) and not is_speck(color(tab, 194.5, 117.3))

  for _ in 0..4 { tab.scroll_by(css("canvas"), 0.0, -200.0) }
  look(tab)
  expect is_speck(color(tab, 194.5, 117.3))
}

test "a scene replaces what's on the face, and the shape can be changed" {
  set_time_limit(40m)
  tab = open_page("bare")
  tap(tab, 50.0, 50.0)
  open_scene(tab, "One spiral")
  tab.type("Shape", "Triangle")
  tab.click("Four times as fast")
  grow_for(tab, 3s)
  expect tab.value("Vapor") == "80" and tab.count(css(".standings span")) == 1

  // The triangle points west, so it reaches twice as far that way.
  expect is_blue(color(tab, 160.0, 110.0)) and is_bare(color(tab, 224.0, 110.0))
}

test "the clouds are on at first, and stay off through a scene and its head start" {
  set_time_limit(40m)
  tab = open_page("bare")
  expect tab.is_checked("Clouds")
  var built = List<Text>()
  for has_clouds in [false, true, false] {
    tab.click("Clouds")
    open_scene(tab, "Triangles")
    pause(tab)
    expect tab.is_checked("Clouds") == has_clouds
    built.push(ledger(tab).added)
  }

  expect built[0] == built[2] and built[0] != built[1]
}

test "a link opens its scene in a tab that's open already, and the address follows the menu" {
  set_time_limit(10m)
  tab = open_page("bare")
  tab.visit("/#pair")
  wait(400ms)
  expect shares(tab).size == 2

  open_scene(tab, "One spiral")
  expect tab.address() == "/#single"

  // A mistyped link leaves the face alone.
  tap(tab, 100.0, 100.0)
  tab.visit("/#pear")
  wait(400ms)
  expect shares(tab).size == 2 and tab.value("Vapor") == "80"
}

test "keys choose the tools and pause, and the help lists them" {
  set_time_limit(10m)
  tab = open_page("bare")
  tab.press("5")
  tab.press("p")
  expect tab.texts(css("[aria-pressed=true]")) == ["Loop", ""]
  expect tab.attribute("Pause", "aria-pressed") == "true"
  expect tab.has_text(css(".hint"), "Draw a loop")

  tab.click("Help")
  expect tab.has_text(css("dialog"), "Left-handed")
  expect tab.has_text(css("dialog"), "even inside a fence: the crystal slips beneath the dirt")
  expect tab.has_text(css("dialog"), "turn off the clouds, and lay the ruler square across")
  tab.click("Close")
  expect tab.count(css("dialog")) == 0

  tab.press("f")
  expect tab.attribute("Four times as fast", "aria-pressed") == "true"
  tab.press("?")
  expect tab.has_text(css("dialog"), "Left-handed")
}

// The pointer starts in the middle, at (191.5, 117), and a key moves it by four cells.
test "every tool can be used with only a keyboard" {
  set_time_limit(40m)
  tab = open_page("bare")
  pause(tab)
  for key in ["e", "e", "d", "d", "2", "e"] { tab.press(key) }
  expect shares(tab).size == 2

  // The loop goes around the first defect alone, and a ring shows where it has got to.
  for key in ["5", "a", "s"] { tab.press(key) }
  for way in "wwaassdd".chars { tab.press("shift+{way}") }
  grow_for(tab, 400ms)
  expect loop_figures(tab).summary() == "2 up, 0 down, +2 and +2"
  expect colors_along(tab, (197.0, 121.0), (0.33, 0.0), 4).any(seen => brightness(seen) > 150)

  for key in ["e", "6", "w", "d", "e"] { tab.press(key) }
  expect tab.count(css(".loop")) == 0 and shares(tab).size == 1

  hold_key(tab, "s", 5)
  tab.press("3")
  for _ in 0..3 { tab.press("shift+d") }
  for key in ["4", "s", "s", "e", "p"] { tab.press(key) }
  grow_for(tab, 700ms)
  expect is_speck(color(tab, 199.5, 137.3)) and is_speck(color(tab, 210.5, 137.3))
  expect brightness(color(tab, 211.5, 145.0)) > brightness(color(tab, 300.0, 190.0)) + 20

  tab.press("?")
  expect tab.has_text(css("dialog"), "Use the tool") and tab.has_text(css("dialog"), "arrow keys")
}

test "after the GPU is lost, the same defects grow again" {
  set_time_limit(40m)
  tab = open_page("bare")
  tab.click("Four times as fast")
  tap(tab, 100.0, 100.0)
  draw_loop(tab, [(80.0, 80.0), (120.0, 80.0), (100.0, 130.0)])
  wait(300ms)
  tab.lose_gpu(missing_for: 1s)
  grow_for(tab, 3500ms)
  expect is_blue(color(tab, 92.0, 100.0)) and loop_figures(tab).totals() == "+1 and +1"
  expect tab.count(css("[role=alert]")) == 0
}

test "without a GPU, the page says what it needs" {
  tab = open_tab("/")
  wait(1s)
  expect tab.is_visible("This page needs WebGPU.") and tab.count(css("button")) == 0
}

// ## Who built what

test "a defect that's moved starts with no ground, and builds in a new tint" {
  set_time_limit(40m)
  tab = open_page("single")
  hurry_then_pause(tab, 5s)
  atoms = ledger(tab).added
  expect shares(tab)[0] > 10.0

  tap_with(tab, "Erase", 192.0, 110.0)
  tap_with(tab, "Right-handed", 340.0, 60.0)
  expect shares(tab) == [0.0]
  grow_for(tab, 400ms)
  expect shares(tab) == [0.0] and ledger(tab).added == atoms
  expect is_blue(color(tab, 180.0, 110.0))

  tab.click("Pause")
  grow_for(tab, 2s)
  expect is_rose(color(tab, 332.0, 60.0)) and 0.0 < shares(tab)[0] < 10.0
}

test "a defect that's cancelled leaves its ground and its tint to nobody" {
  set_time_limit(40m)
  tab = open_page("pair")
  hurry_then_pause(tab, 5s)
  (before, blue_and_rose) = (shares(tab), tints(tab))
  expect before.all(share => share > 10.0)

  tap(tab, 172.0, 110.0)
  tap(tab, 340.0, 60.0)
  wait(400ms)
  expect shares(tab) == [before[0], 0.0]
  expect tints(tab)[0] == blue_and_rose[0] and not blue_and_rose.has(tints(tab)[1])
}

test "moving one defect of a range leaves every hill as it was" {
  set_time_limit(40m)
  tab = open_page("range")
  pause(tab)
  before = shares(tab)
  expect before[7] > 5.0

  tap_with(tab, "Erase", 262.0, 186.0)
  tap_with(tab, "Right-handed", 365.0, 30.0)
  grow_for(tab, 400ms)
  expect shares(tab) == before[..7] + [0.0]
  expect is_green(color(tab, 254.0, 186.0))
}

test "a tint that's given out again leaves its old hill plain, and terraced" {
  set_time_limit(40m)
  tab = open_page("bare")
  pin_sixteen(tab)
  hurry_then_pause(tab, 3s)
  (before, old_tints, atoms) = (shares(tab), tints(tab), ledger(tab).added)
  expect before[8] > 1.0

  tap_with(tab, "Erase", 200.0, 100.0)
  look(tab)
  expect not colors_along(tab, (200.0, 103.0), (0.0, 1.0), 10).any(is_bare)

  tab.set_gpu_drawing(false)
  tap_with(tab, "Right-handed", 30.0, 190.0)
  after = before[..8] + before[9..] + [0.0]
  expect shares(tab) == after and tints(tab)[15] == old_tints[8]
  grow_for(tab, 400ms)
  expect shares(tab) == after and ledger(tab).added == atoms

  hillside = colors_along(tab, (200.0, 103.0), (0.0, 0.334), 36)
  expect hillside.count(is_bare) >= 27 and count_steps(hillside) >= 2
}

test "every tint is used once, and then they come back in the order that they went" {
  set_time_limit(40m)
  tab = open_page("bare")
  pause(tab)
  var given = List<Text>()
  for _ in 0..16 {
    tap_with(tab, "Right-handed", 200.0, 100.0)
    given += tints(tab)
    tap_with(tab, "Erase", 200.0, 100.0)
  }

  expect Set.of(given).size == 16
  tap_with(tab, "Right-handed", 200.0, 100.0)
  tap(tab, 220.0, 100.0)
  expect tints(tab) == given[..2]
}

test "more twist leaves a defect its tint and its ground" {
  set_time_limit(10m)
  tab = open_page("single")
  hurry_then_pause(tab, 1s)
  before = (shares(tab), tints(tab))
  expect before.0[0] > 0.0

  tap(tab, 192.0, 110.0)
  draw_loop(tab, [(170.0, 90.0), (220.0, 90.0), (192.0, 140.0)])
  wait(400ms)
  expect loop_figures(tab).twist == "+2" and (shares(tab), tints(tab)) == before
}

test "a scene's defects start in the first tints, with none of the last scene's ground" {
  set_time_limit(10m)
  tab = open_page("pair")
  hurry_then_pause(tab, 1s)
  blue_and_rose = tints(tab)
  expect shares(tab).all(share => share > 0.0)

  tap_with(tab, "Erase", 212.0, 110.0)
  tab.click("Scenes")
  always(
    () => shares(tab).size == 1 or shares(tab) == [0.0, 0.0],
    () => tab.click("Opposite hands"),
  )
  expect tints(tab) == blue_and_rose
}

test "a scene that's opened while the GPU is away gets none of the lost ground" {
  set_time_limit(10m)
  tab = open_page("single")
  hurry_then_pause(tab, 1s)
  expect shares(tab)[0] > 0.0

  tab.lose_gpu()
  open_scene(tab, "Opposite hands")
  expect shares(tab) == [0.0, 0.0]
}

test "a defect on a thread builds a blue hill, and holds it in the bar" {
  set_time_limit(40m)
  tab = open_page("bare")
  pause(tab)
  for x in [94.0, 106.0] { tap_with(tab, "Dirt", x, 110.0) }
  tap_with(tab, "Right-handed", 100.0, 110.0)
  tab.click("Pause")
  hurry_then_pause(tab, 30s)
  look(tab)
  expect shares(tab)[0] > 50.0
  expect is_blue(color(tab, 100.0, 125.0)) and is_blue(color(tab, 180.0, 70.0))
}

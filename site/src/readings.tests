// The panel shares the window with the hint and the bar.
import test_tabs { BrowserTab, css, wait }
import ./page_tests/helpers/doing { draw_loop, lay_ruler, open_page, pair_box, pause, tap_with }
import ./page_tests/helpers/expecting { expect_inside_window }
import ./page_tests/helpers/reading { loop_figures }

with test_tabs

const controls = ".bar button, .bar select, .bar input"

// What the hint or the bar covers in each of these windows. The tab then has its usual size again.
fn covered_in(tab: BrowserTab, windows: [(Int, Int)]) -> List<Text> {
  var covered = List<Text>()
  for (width, height) in windows {
    tab.resize(width, height)
    expect_inside_window(tab, ".readings, .bar, .hint, {controls}")
    expect not tab.overflows_horizontally(css(".readings, .readings dl"))
    figures = tab.bounding_boxes(css(".readings, .readings :is(dt, dd, span, figure, p)"))
    if tab.bounding_boxes(css(".bar, .hint"))
        .any(box => figures.any(figure => figure.overlaps(box))) {
      covered.push("{width} by {height}")
    }
  }

  tab.resize(1143, 696)
  covered
}

test "on a small phone, or one on its side, a loop's answer and a ruler's are uncovered" {
  set_time_limit(20m)
  phones = [(844, 340), (667, 331), (320, 568)]
  tab = open_page("pair", has_touch: true)
  pause(tab)
  draw_loop(tab, pair_box)
  wait(400ms)
  expect loop_figures(tab).totals() == "0 and 0" and covered_in(tab, phones) == []
  lay_ruler(tab, (192.0, 120.0), (192.0, 150.0))
  expect tab.count(css(".side-view")) == 1 and covered_in(tab, phones) == []
  tab.click("Record")
  expect tab.count(css("progress")) == 1 and covered_in(tab, phones) == []

  // A tap fails if something else is in its way. Two quick ones in one place would count as one.
  for (width, height) in phones {
    tab.resize(width, height)
    boxes = tab.bounding_boxes(css(controls))
    for k, box in boxes { expect not boxes[..k].any(other => other.overlaps(box)) }
    for control in ["Cancel", "Record", "Dirt", "Help", "Close"] {
      tab.tap(control)
      wait(1s)
    }
  }
}

// These are on both sides of each size at which the style sheet changes the layout.
fn all_windows() -> List<(Int, Int)> {
  sideways = [568, 640, 641, 740, 844, 1143].flat_map(
    width => [320, 360, 400, 401, 470, 620, 621].map(height => (width, height))
  )
  sideways + [320, 360, 390, 559].flat_map(width => [568, 621, 800].map(height => (width, height)))
}

// Puff has the longest hint.
test "the hint and the bar cover nothing in the panel, in any window" {
  set_time_limit(60m)
  tab = open_page("pair", has_touch: each(false, true))
  pause(tab)
  var covered = List<(Text, List<Text>)>()
  for shown in ["nothing", "a loop", "a loop and a recording", "a recording"] {
    match shown {
      "a loop" => {
        draw_loop(tab, pair_box)
        wait(400ms)
      }
      "a loop and a recording" => {
        lay_ruler(tab, (192.0, 120.0), (192.0, 150.0))
        tab.click("Record")
      }
      "a recording" => tap_with(tab, "Loop", 300.0, 100.0)
      else => {}
    }

    tab.click("Puff")
    covered.push((shown, covered_in(tab, all_windows())))
  }

  expect covered.filter(((_, windows)) => not windows.is_empty()) == []
}

test "the hint shows wherever it has room" {
  set_time_limit(10m)
  tab = open_page("pair", has_touch: true)
  pause(tab)
  for windows in [[(844, 340), (667, 331), (320, 568)], [(1143, 696), (390, 800), (1366, 625)]] {
    for (width, height) in windows {
      tab.resize(width, height)
      expect tab.is_visible(css(".hint"))
    }

    tab.resize(1143, 696)
    draw_loop(tab, pair_box)
    wait(400ms)
    lay_ruler(tab, (192.0, 120.0), (192.0, 150.0))
  }
}

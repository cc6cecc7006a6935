// The panel shares the window with the hint and the bar.
import test_tabs { BrowserTab, css, wait }
import ./helpers { drag, expect_inside_window, lay_ruler, open_page, pause }

with test_tabs

const controls = ".bar button, .bar select, .bar input"

fn draw_loop(tab: BrowserTab) {
  tab.click("Loop")
  drag(tab, [(150.0, 80.0), (240.0, 80.0), (240.0, 140.0), (150.0, 140.0)])
  wait(400ms)
}

// What the hint or the bar covers in each of these windows. The tab then has its usual size again.
fn covered_in(tab: BrowserTab, windows: [(Int, Int)]) -> List<Text> {
  var covered = List<Text>()
  for (width, height) in windows {
    tab.resize(width, height)
    expect_inside_window(tab, ".readings, .bar, .hint, {controls}")
    expect not tab.overflows_horizontally(css(".readings, .readings dl"))
    figures = tab.bounding_boxes(css(".readings, .readings :is(dt, dd, span, figure, p)"))
    if tab.bounding_boxes(css(".bar, .hint"))
        .any(box => figures.any(figure => figure.overlaps(box))) {
      covered.push("{width} by {height}")
    }
  }

  tab.resize(1143, 696)
  covered
}

test "on a small phone, or one on its side, a loop's answer and a ruler's are uncovered" {
  set_time_limit(20m)
  phones = [(844, 340), (667, 331), (320, 568)]
  tab = open_page("pair", has_touch: true)
  pause(tab)
  draw_loop(tab)
  expect tab.texts(css(".loop dd"))[2..] == ["0", "0"] and covered_in(tab, phones) == []
  lay_ruler(tab, (192.0, 120.0), (192.0, 150.0))
  expect tab.count(css(".side-view")) == 1 and covered_in(tab, phones) == []
  tab.click("Record")
  expect tab.count(css("progress")) == 1 and covered_in(tab, phones) == []

  // A tap fails if something else is in its way.
  for (width, height) in phones {
    tab.resize(width, height)
    boxes = tab.bounding_boxes(css(controls))
    for k, box in boxes { expect not boxes[..k].any(other => other.overlaps(box)) }
    for control in ["Cancel", "Record", "Dirt", "Help", "Close"] { tab.tap(control) }
  }
}

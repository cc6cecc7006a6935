// What the picture shows. Places are in cells, as in places.stet.
import test_tabs { BrowserTab, TestColor, css, wait }
import ../../picture/eye { Seen, Shade }
import ./doing { pixel_at }

// Draws a new picture, for `color` to read.
pub fn look(tab: BrowserTab) {
  tab.set_gpu_drawing(true)
  wait(140ms)
}

pub fn grow_for(tab: BrowserTab, time: Duration) {
  tab.set_gpu_drawing(false)
  wait(time)
  look(tab)
}

// ## Colors

pub fn color(tab: BrowserTab, x: F64, y: F64) -> TestColor {
  (across, down) = pixel_at(x, y)
  tab.color_at(css("canvas"), across, down)
}

// The colors at evenly spaced places along a line.
pub fn colors_along(
  tab: BrowserTab,
  from: (F64, F64),
  by: (F64, F64),
  count: Size,
) -> List<TestColor> {
  List.filled_by(count, k => color(tab, from.0 + by.0 * F64(k), from.1 + by.1 * F64(k)))
}

pub fn brightness(color: TestColor) -> Int { (color.r + color.g + color.b) / 3 }

// Crystal that nothing has built on is a dark blue.
pub fn is_bare(color: TestColor) -> Bool { color.r < 60 and color.g < 70 and 30 < color.b < 110 }

pub fn is_thread(color: TestColor) -> Bool { color.r > 180 and color.r > color.g > color.b + 40 }

// A speck is gray, where the crystal around it always has a color.
pub fn is_speck(color: TestColor) -> Bool { color.r >= color.b - 5 and brightness(color) < 170 }

pub fn is_gold(color: TestColor) -> Bool { color.r > 240 and color.g > 200 and color.b < 120 }

pub fn is_blue(color: TestColor) -> Bool { color.b > color.r + 30 and color.g > color.r }

pub fn is_rose(color: TestColor) -> Bool { color.r > color.g + 30 and color.b > color.g - 15 }

pub fn is_green(color: TestColor) -> Bool { color.g > color.r + 30 and color.g > color.b + 10 }

// ## Dirt

// A fence is a speck or a thread. It wanders from row to row, so it's looked for in a column of
// pixels that starts some cells above the place.
pub table Dirt | above: F64 | pixels: Size {
  speck        | 0.0        | 1
  thread       | 0.0        | 1
  fence        | 1.5        | 10
}

pub fn Dirt.shows_in(self, seen: TestColor) -> Bool {
  match self {
    :speck => is_speck(seen)
    :thread => is_thread(seen)
    :fence => is_speck(seen) or is_thread(seen)
  }
}

// Whether a new picture has this kind of dirt at each place. A tool's ring can pass for a speck, so
// the pointer should be somewhere else.
pub fn dirt_at(tab: BrowserTab, sought: Dirt, places: [(F64, F64)]) -> List<Bool> {
  look(tab)
  found = places.map(((x, y)) => {
    colors_along(tab, (x, y - sought.above), (0.0, 0.334), sought.pixels)
      .any(seen => sought.shows_in(seen))
  })

  tab.set_gpu_drawing(false)
  found
}

pub fn row_of(count: Size, x: F64, y: F64, spacing: F64) -> List<(F64, F64)> {
  List.filled_by(count, k => (x + spacing * F64(k), y))
}

// ## Steps and their marks

// Each step has a shadow at its foot, which shows as a dip in a row of colors.
pub fn count_steps(colors: [TestColor]) -> Int {
  var steps = 0, was_dim = false
  for k in 2..colors.size - 2 {
    around = min(brightness(colors[k - 2]), brightness(colors[k + 2]))
    is_dim = brightness(colors[k]) < around - 5
    if is_dim and not was_dim { steps += 1 }
    was_dim = is_dim
  }

  steps
}

pub fn marks_near(tab: BrowserTab, x: F64, y: F64) -> Seen {
  (across, down) = pixel_at(x, y)
  marks_near_pixel(tab, across, down)
}

// The marks that can be made out within 32 pixels across and 13 down of a point in the window.
pub fn marks_near_pixel(tab: BrowserTab, x: F64, y: F64) -> Seen {
  eye.read_marks(List.filled_by(26, row => List.filled_by(64, column => {
    seen = tab.color_at(css("canvas"), x + F64(column - 32), y + F64(row - 13))
    Shade { r: seen.r, g: seen.g, b: seen.b }
  })))
}

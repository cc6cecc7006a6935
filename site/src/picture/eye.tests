// Reads the marks of a loop or a ruler out of a picture, as a person would. It has its own idea of
// each digit.

// Each channel goes from 0 to 255.
pub data Shade { r: Int, g: Int, b: Int }

// `ups` and `downs` count triangles. A number is negative if it's in the color of the steps down.
pub data Seen { ups: Int = 0, downs: Int = 0, numbers: List<Int> = [] }

const font = [
  ".###. ..#.. .###. .###. ...#. ##### ..##. ##### .###. .###.",
  "#...# .##.. #...# #...# ..##. #.... .#... ....# #...# #...#",
  "#...# ..#.. ....# ....# .#.#. #.... #.... ...#. #...# #...#",
  "#...# ..#.. ...#. ..##. #..#. ####. ####. ...#. .###. .####",
  "#...# ..#.. ..#.. ....# ##### ....# #...# ..#.. #...# ....#",
  "#...# ..#.. .#... #...# ...#. #...# #...# ..#.. #...# ...#.",
  ".###. ..#.. ##### .###. ...#. .###. .###. ..#.. .###. .##..",
]

// This is 1 for the gold of a step up, -1 for the blue of a step down, and otherwise 0.
fn ink_of(shade: Shade) -> Int {
  Shade { r, g, b } = shade
  if r > 170 and 82 * r < 100 * g < 91 * r and 100 * b < 42 * r { return 1 }
  if b > 170 and 84 * b < 100 * g < 92 * b and 36 * b < 100 * r < 47 * b { -1 } else { 0 }
}

// Pixels of one ink that touch each other.
data Blot { ink: Int, pixels: List<(Int, Int)>, left: Int, top: Int, width: Int, height: Int }

fn blots_in(rows: [List<Shade>]) -> List<Blot> {
  var inks = rows.map(row => row.map(ink_of)), blots = List<Blot>()
  for top in 0..rows.size {
    for start in 0..rows[top].size {
      ink = inks[top][start]
      if ink == 0 { continue }
      var pixels = List<(Int, Int)>(), waiting: List<(Int, Int)> = [(start, top)]
      while waiting.pop() is some((x, y)) {
        if inks.get(y)?.get(x) != ink { continue }
        inks[y][x] = 0
        pixels.push((x, y))
        for k in 0..9 { waiting.push((x + k % 3 - 1, y + k / 3 - 1)) }
      }

      left = pixels.map(pixel => pixel.0).min() else start
      width = (pixels.map(pixel => pixel.0).max() else start) - left + 1
      height = (pixels.map(pixel => pixel.1).max() else top) - top + 1
      blots.push(Blot { ink, pixels, left, top, width, height })
    }
  }

  blots
}

// A terrace may be as blue as a mark, but it has no black all around it.
fn Blot.stands_out(self, rows: [List<Shade>]) -> Bool {
  [(1, 0), (-1, 0), (0, 1), (0, -1)].all(((across, down)) => {
    (x, y) = @pixels.max_by(pixel => pixel.0 * across + pixel.1 * down) else return false
    [1, 2, 3].any(k => rows.get(y + k * down)?.get(x + k * across) is some(shade) and shade.g < 110)
  })
}

// The digit whose dots are nearest to the blot's pixels, and the other way around.
fn Blot.digit(self) -> Int {
  dot_size = F64(@height) / 7.0
  inked = @pixels.map(
    ((x, y)) => (
      (F64(x - @left) + 0.5 - F64(@width) / 2.0) / dot_size + 2.0,
      (F64(y - @top) + 0.5) / dot_size - 0.5,
    )
  )

  best = List.filled_by(10, digit => digit).min_by(digit => {
    places = List.filled_by(35, k => (k % 5, k / 5))
    dots =
      places.filter(((x, y)) => font[y][6 * digit + x] == '#').map(((x, y)) => (F64(x), F64(y)))
    mismatch(inked, dots) + mismatch(dots, inked)
  })

  best else panic("there are digits")
}

fn mismatch(from: [(F64, F64)], to: [(F64, F64)]) -> F64 {
  from.sum(a => to.map(b => (a.0 - b.0).powi(2) + (a.1 - b.1).powi(2)).min() else 0.0)
    / F64(from.size)
}

// Numbers are read from left to right. Digits under 10 pixels high are too small to read.
pub fn read_marks(rows: [List<Shade>]) -> Seen {
  var seen = Seen {}, last: Blot? = none
  for blot in blots_in(rows).filter(blot => blot.stands_out(rows)).sorted_by(blot => blot.left) {
    if blot.width >= blot.height >= 4 {
      is_wide_below =
        2 * blot.pixels.sum(pixel => pixel.1 - blot.top) > (blot.height - 1) * blot.pixels.size
      if is_wide_below { seen.ups += 1 } else { seen.downs += 1 }
    } else if blot.height >= 10 {
      goes_on = last is some(before)
        and (before.top - blot.top).abs() <= 1
        and blot.left - before.left - before.width < blot.height * 3 / 4
      so_far = if goes_on { seen.numbers.pop() else 0 } else { 0 }
      seen.numbers.push(10 * so_far + blot.ink * blot.digit())
      last = blot
    }
  }

  seen
}

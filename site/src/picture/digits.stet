// Numbers for a shader to write. Sizes are in heights of a digit.
import shading { Vec2, vec2 }
import ./shapes { distance_to_line }

// Each digit is one stroke of a pen, through places across and down a grid from 00 to 59.
const strokes = [
  "20 30 41 53 56 48 39 29 18 06 03 11 20",
  "12 30 39",
  "02 01 10 40 51 53 08 09 59",
  "01 10 40 51 53 44 24 44 55 58 49 19 08",
  "49 40 06 56",
  "50 10 04 44 55 58 49 19 08",
  "40 20 02 08 19 49 58 55 44 14 05",
  "00 50 29",
  "14 03 01 10 40 51 53 44 14 05 08 19 49 58 55 44",
  "19 39 57 51 40 10 01 04 15 45 54",
]

// The pen rests at the end of a stroke, so that each digit has this many places.
const places_per_digit = 16

const places: List<Vec2> = strokes.flat_map(stroke => {
  List.filled_by(places_per_digit, k => {
    at = min(3 * k, stroke.size - 2)
    vec2(F32(stroke[at] - '0') - 2.5, F32(stroke[at + 1] - '0') - 4.5) / 9
  })
})

// How far it is from one digit to the next.
const pitch: F32 = 0.9

pub fn width(number: u32) -> F32 {
  var count: F32 = 1, rest = number
  while rest >= 10 { (count, rest) = (count + 1, rest / 10) }

  count * pitch
}

// How far a point is from the pen's path, when a number is centered on the origin.
pub fn distance_to(number: u32, at: Vec2) -> F32 {
  var rest = number, x = at.x - (width(number) - pitch) / 2
  while rest >= 10 and x < -pitch / 2 { (rest, x) = (rest / 10, x + pitch) }

  first = places_per_digit * Int(rest % 10)
  var nearest: F32 = 9
  for k in 1..places_per_digit {
    nearest =
      min(nearest, distance_to_line(vec2(x, at.y), places[first + k - 1], places[first + k]))
  }

  nearest
}

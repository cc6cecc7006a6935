import ../rules/face { Face, cell_at, cell_toward }
import ../rules/fixtures { InnerIndex, busy_face, raised, ruler_from }
import ../rules/lattice { Direction, Site }
import ../rules/rulers { Height }
import ./relief { Relief }

fn samples_of(face: Face) -> Grid<Sample> {
  var relief = Relief.new(face.extent)
  relief.wind_around(face.layout.defects)
  relief.measure(face)
  relief.samples
}

// Every stride on the face that keeps off its ragged edge, and out of the triangles that defects
// are in.
fn clear_strides(face: Face) -> List<(Site, Site)> {
  var strides = List<(Site, Site)>()
  for k in 0..32 * 32 {
    from = Site.of_cell(2 + k % 32, 2 + k / 32)
    for direction in [Direction.east, :southeast, :southwest] {
      to = from.neighbor(direction, face.extent) else panic("it's clear of the edge")
      middle = places.of_site(from).mix(places.of_site(to), 0.5)
      if face.layout.defects.all(defect => (places.of_spot(defect.spot) - middle).length() > 1.2) {
        strides.push((from, to))
      }
    }
  }

  strides
}

fn points_along(samples: Grid<Sample>, from: Site, to: Site) -> List<Point> {
  List.filled_by(
    33,
    k => point_at(samples, places.of_site(from).mix(places.of_site(to), F32(k) / 32)),
  )
}

// Going up a step, the progress falls from nearly 1 to nearly 0.
test "the steps that are drawn across each stride are the ones that a loop would count" {
  face = busy_face()
  (samples, strides) = (samples_of(face), clear_strides(face))
  for (from, to) in strides {
    points = points_along(samples, from, to)
    var drawn = 0
    for k in 1..points.size {
      drawn += (points[k - 1].progress - points[k].progress).round().to_int_clamped()
    }

    expect drawn == face.steps_between(from, to)
  }

  expect strides.count(((from, to)) => face.steps_between(from, to) != 0) > 500
}

// In layers, on the slope between the two stations that are on either side.
fn height_at(heights: [Height], along: F64) -> F64 {
  reached = heights.map(height => F64(height.reached.part) / F64(height.reached.whole))
  k = reached.find_where(other => other > along) else panic("it's short of the end")
  share = (along - reached[k - 1]) / (reached[k] - reached[k - 1])
  (F64(heights[k - 1].atoms) * (1.0 - share) + F64(heights[k].atoms) * share) / 10_000.0
}

// This looks every 32nd of a cell, except under a bead.
test "a ruler's heights rise and fall with the picture, all along its line" (
  start: (InnerIndex, InnerIndex),
  end: (InnerIndex, InnerIndex),
) {
  set_time_limit(5m)
  if start == end { return }
  (face, ruler) = (busy_face(), ruler_from((start.0, start.1), (end.0, end.1)))
  (samples, heights) = (samples_of(face), ruler.heights_on(face).items())
  var last: (F64, F64)? = none, count = 32 * ruler.strides()
  for k in 0..count {
    at = places.of_site(ruler.start).mix(places.of_site(ruler.end), F32(k) / F32(count))
    if face.layout.defects.any(defect => (places.of_spot(defect.spot) - at).length() < 0.7) {
      last = none
      continue
    }

    (drawn, measured) =
      (F64(point_at(samples, at).progress), height_at(heights, F64(k) / F64(count)))
    expect off_whole(drawn - measured).abs() < 0.002
    if last is some(before) {
      expect (off_whole(drawn - before.0) - (measured - before.1)).abs() < 0.002
    }

    last = (drawn, measured)
  }
}

fn off_whole(layers: F64) -> F64 { layers - layers.round() }

// The layers wind gently around a defect, and a seam would add a whole one or more.
test "no seam shows in the terraces' heights" {
  face = busy_face()
  samples = samples_of(face)
  for (from, to) in clear_strides(face) {
    (start, end) = (point_at(samples, places.of_site(from)), point_at(samples, places.of_site(to)))
    drawn = (end.altitude - end.progress) - (start.altitude - start.progress)
    expect (drawn - F32(face.steps_between(from, to))).abs() < 0.5
  }
}

// Altitudes wrap around at 28,000 layers, which the first of these has on its hillsides.
test "a crystal that has grown for hours or months looks as it did" {
  face = busy_face()
  young = samples_of(face)
  for layers in [27_993, 7 * 250_000_000] {
    aged = samples_of(raised(face, layers))
    for (from, to) in clear_strides(face) {
      at = places.of_site(from).mix(places.of_site(to), 0.4)
      (first, later) = (point_at(young, at).color(0.1, 1), point_at(aged, at).color(0.1, 1))
      expect [first.r - later.r, first.g - later.g, first.b - later.b].all(gap => gap.abs() < 0.01)
    }
  }
}

test "a terrace has its builder's tint right up to the foot of the next step" {
  face = busy_face()
  samples = samples_of(face)
  var at_borders = 0
  for k in 0..32 * 32 {
    site = Site.of_cell(2 + k % 32, 2 + k / 32)
    builder = cell_at(face.cells, site).builder
    others = Direction.all.filter(way => cell_toward(face.cells, site, way).builder != builder)
    if others.any(way => face.steps_toward(site, way) == 0) { continue }

    if not others.is_empty() { at_borders += 1 }
    expect (point_at(samples, places.of_site(site)).tint - colors.on_wheel(builder)).length() < 0.05
  }

  expect at_borders > 10
}

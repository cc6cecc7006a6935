import ../rules/face { Face, busy_face, cell_at, cell_toward, raised }
import ../rules/lattice { Direction, Site }
import ./relief { Relief }

fn samples_of(face: Face) -> Grid<Sample> {
  var relief = Relief.new(face.extent)
  relief.wind_around(face.layout.defects)
  relief.measure(face)
  relief.samples
}

// Every stride on the face that keeps off its ragged edge, and out of the triangles that defects
// are in.
fn clear_strides(face: Face) -> List<(Site, Site)> {
  var strides = List<(Site, Site)>()
  for k in 0..32 * 32 {
    from = Site.of_cell(2 + k % 32, 2 + k / 32)
    for direction in [Direction.east, :southeast, :southwest] {
      to = from.neighbor(direction, face.extent) else panic("it's clear of the edge")
      middle = places.of_site(from).mix(places.of_site(to), 0.5)
      if face.layout.defects.all(defect => (places.of_spot(defect.spot) - middle).length() > 1.2) {
        strides.push((from, to))
      }
    }
  }

  strides
}

fn points_along(samples: Grid<Sample>, from: Site, to: Site) -> List<Point> {
  List.filled_by(
    33,
    k => point_at(samples, places.of_site(from).mix(places.of_site(to), F32(k) / 32)),
  )
}

// Going up a step, the progress falls from nearly 1 to nearly 0.
test "the steps that are drawn across each stride are the ones that a loop would count" {
  face = busy_face()
  (samples, strides) = (samples_of(face), clear_strides(face))
  for (from, to) in strides {
    points = points_along(samples, from, to)
    var drawn = 0
    for k in 1..points.size {
      drawn += (points[k - 1].progress - points[k].progress).round().to_int_clamped()
    }

    expect drawn == face.steps_between(from, to)
  }

  expect strides.count(((from, to)) => face.steps_between(from, to) != 0) > 500
}

// The layers wind gently around a defect, and a seam would add a whole one or more.
test "no seam shows in the terraces' heights" {
  face = busy_face()
  samples = samples_of(face)
  for (from, to) in clear_strides(face) {
    (start, end) = (point_at(samples, places.of_site(from)), point_at(samples, places.of_site(to)))
    drawn = (end.altitude - end.progress) - (start.altitude - start.progress)
    expect (drawn - F32(face.steps_between(from, to))).abs() < 0.5
  }
}

// Altitudes wrap around at 28,000 layers, which the first of these has on its hillsides.
test "a crystal that has grown for hours or months looks as it did" {
  face = busy_face()
  young = samples_of(face)
  for layers in [27_993, 7 * 250_000_000] {
    aged = samples_of(raised(face, layers))
    for (from, to) in clear_strides(face) {
      at = places.of_site(from).mix(places.of_site(to), 0.4)
      (first, later) = (point_at(young, at).color(0.1, 1), point_at(aged, at).color(0.1, 1))
      expect [first.r - later.r, first.g - later.g, first.b - later.b].all(gap => gap.abs() < 0.01)
    }
  }
}

test "a terrace has its builder's tint right up to the foot of the next step" {
  face = busy_face()
  samples = samples_of(face)
  var at_borders = 0
  for k in 0..32 * 32 {
    site = Site.of_cell(2 + k % 32, 2 + k / 32)
    builder = cell_at(face.cells, site).builder
    others = Direction.all.filter(way => cell_toward(face.cells, site, way).builder != builder)
    if others.any(way => face.steps_toward(site, way) == 0) { continue }

    if not others.is_empty() { at_borders += 1 }
    expect (point_at(samples, places.of_site(site)).tint - colors.on_wheel(builder)).length() < 0.05
  }

  expect at_borders > 10
}

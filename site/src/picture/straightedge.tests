import ../rules/fixtures { InnerIndex, busy_face, face_with_wall, profile_of, ruler_from }
import ../rules/loops { Tally }

test "a ruler's marks are the steps that the panel counts, and each is at a riser of its side view" (
  start: (InnerIndex, InnerIndex),
  end: (InnerIndex, InnerIndex),
) {
  set_time_limit(2m)
  if start == end { return }
  (face, ruler) = (busy_face(), ruler_from((start.0, start.1), (end.0, end.1)))
  shown = profile_of(ruler, face)
  marks = marks_on(ruler, face).items().filter(mark => mark.climb != 0)
  expect shown.steps == Tally {
    up: marks.sum(mark => max(Int(mark.climb), 0)),
    down: marks.sum(mark => max(-Int(mark.climb), 0)),
  }

  (from, to) = (places.of_site(ruler.start), places.of_site(ruler.end))
  risers = shown.terraces[1..].map(terrace => from.mix(to, terrace.from / shown.length))
  expect marks.all(mark => risers.any(riser => (riser - mark.at).length() < 0.5))
}

test "a ruler's marks head along it, except in the strides at its two ends" {
  ruler = ruler_from((10, 8), (16, 8))
  expect marks_on(ruler, face_with_wall(0)).items().map(mark => mark.heading.x > 0)
    == [false, false] + List.filled(8, true) + [false, false]
}

import ../rules/face { busy_face }
import ../rules/loops { Tally }
import ../rules/profile { profile_of }
import ../rules/rulers { Place, ruler_from }

test "a ruler's marks are the steps that the panel counts, and each is at a riser of its side view" (
  start: (Place, Place),
  end: (Place, Place),
) {
  set_time_limit(2m)
  if start == end { return }
  (face, ruler) = (busy_face(), ruler_from((start.0, start.1), (end.0, end.1)))
  shown = profile_of(ruler, face)
  marks = strides_of(ruler, face).items().filter(stride => stride.climb != 0)
  expect shown.steps == Tally {
    up: marks.sum(mark => max(Int(mark.climb), 0)),
    down: marks.sum(mark => max(-Int(mark.climb), 0)),
  }

  (from, to) = (places.of_site(ruler.start), places.of_site(ruler.end))
  risers = shown.terraces[1..].map(terrace => from.mix(to, terrace.from / shown.length))
  expect marks.all(mark => risers.any(riser => (riser - mark.crossing).length() < 0.5))
}

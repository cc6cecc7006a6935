import math
import ./fixtures { InnerIndex, busy_face, defect_at, face_with_wall, ruler_from }
import ./layout { layout_with }
import ./lattice { Extent }

fn layers_along(ruler: Ruler, face: Face) -> List<Int> {
  ruler.heights_on(face).items().map(height => height.layer())
}

test "a ruler's cells run from its start to its end, and are the same either way" (ruler: Ruler) {
  cells = ruler.cells()
  expect cells[0] == ruler.start and cells.last() == ruler.end
  expect Ruler { start: ruler.end, end: ruler.start }.cells() == cells.reversed()
  for k in 1..cells.size { expect cells[k - 1].is_next_to(cells[k]) }
}

// A wall that runs south zigzags from row to row, and a walk beside it would keep climbing it.
test "a ruler that's laid beside a wall stays level" {
  expect layers_along(ruler_from((17, 4), (17, 30)), face_with_wall(1000)).all(layer => layer == 0)
  expect layers_along(ruler_from((10, 4), (30, 30)), face_with_wall(1000)).last() == 1000
}

// The textbook's way to count turns. A spot on the line counts as being just east of it.
fn turns_by_angles(ring: [Ruler], spot: Spot) -> Int {
  angle = ring.sum(ruler => {
    (x0, y0) = (F64(ruler.start.x - spot.x) - 0.0001, F64(spot.y - ruler.start.y) + 0.5)
    (x1, y1) = (F64(ruler.end.x - spot.x) - 0.0001, F64(spot.y - ruler.end.y) + 0.5)
    (x0 * y1 - y0 * x1).atan2(x0 * x1 + y0 * y1)
  })

  (angle / math.tau).round().to_int_clamped()
}

fn expect_ring_to_hold_its_twist(corners: [(Int, Int)], face: Face) {
  var ring = List<Ruler>()
  for k, corner in corners {
    next = corners[(k + 1) % corners.size]
    if next != corner { ring.push(ruler_from(corner, next)) }
  }

  expect ring.sum(ruler => layers_along(ruler, face).last() else panic("it has an end"))
    == face.layout.defects.sum(defect => defect.twist * turns_by_angles(ring, defect.spot))
}

test "a ring of rulers climbs by the twist inside" (corners: List<(InnerIndex, InnerIndex)>) {
  set_time_limit(2m)
  expect_ring_to_hold_its_twist(corners.map(((x, y)) => (Int(x), Int(y))), busy_face())
}

test "that holds wherever a defect lies, even beside a ruler or right under it" {
  set_time_limit(2m)
  for k in 0..22 * 10 {
    defects: defects.Defects = [defect_at(2 + k % 22, 1 + k / 22, 2)]
    face = Face.new(layout_with(defects: defects), Extent { columns: 12, rows: 12 })
    expect_ring_to_hold_its_twist([(2, 2), (2, 10), (10, 7)], face)
    expect_ring_to_hold_its_twist([(3, 2), (10, 4), (3, 9), (9, 10)], face)
  }
}

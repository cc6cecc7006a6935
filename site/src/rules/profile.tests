import ./face { Face }
import ./fixtures {
  InnerIndex, busy_face, defect_at, face_with_wall, grown_face, profile_of, ruler_from,
}
import ./layout { layout_with }

// Nothing has grown, so each step runs due east from its defect, halfway between two rows.
fn face_with_seams(seams: [(Int, defects.Twist)]) -> Face {
  var pinned: defects.Defects = []
  for k, (row, twist) in seams { pinned.push(defect_at(4, row, twist, k)) }

  grown_face(layout_with(defects: pinned), 0)
}

fn stairs(profile: Profile) -> Text {
  profile.terraces.map(terrace => "{terrace.layer} to {terrace.to.to_fixed(1)}").join(", ")
}

test "piled steps each count, and are all in one place" {
  face = face_with_seams([(17, 3)])
  (north, south) = (ruler_from((20, 30), (20, 10)), ruler_from((20, 10), (20, 30)))
  expect stairs(profile_of(north, face)) == "0 to 10.8, 3 to 17.3"
  expect stairs(profile_of(south, face)) == "0 to 6.5, -3 to 17.3"

  for column in 10..=30 {
    profile = profile_of(ruler_from((20, 30), (column, 10)), face)
    expect profile.steps == Tally { up: 3 } and profile.spacing == 0
  }
}

test "the spacing runs from the first step to the last, whichever way they go" {
  face = face_with_seams([(8, 2), (12, -1), (20, 1)])
  profile = profile_of(ruler_from((20, 30), (20, 4)), face)
  expect profile.steps == Tally { up: 3, down: 1 }
  expect stairs(profile) == "0 to 8.2, 1 to 15.2, 0 to 18.6, 2 to 22.5"

  // Twelve rows are 10.39 cells, and there are three gaps.
  expect profile.spacing?.to_fixed(2) == "3.46"
  for end in [16, 24] {
    expect profile_of(ruler_from((20, 30), (20, end)), face).spacing is none
  }
}

test "a wall is one riser between two terraces" {
  profile = profile_of(ruler_from((10, 8), (30, 8)), face_with_wall(1000))
  expect stairs(profile) == "0 to 7.5, 1000 to 20.0" and profile.spacing == 0
}

test "the count, the piles and the terraces all have the same steps, either way" (
  start: (InnerIndex, InnerIndex),
  end: (InnerIndex, InnerIndex),
) {
  set_time_limit(2m)
  if start == end { return }
  (face, ruler) = (busy_face(), ruler_from((start.0, start.1), (end.0, end.1)))
  (heights, profile) = (ruler.heights_on(face).items(), profile_of(ruler, face))
  terraces = profile.terraces
  piled = piles_of(heights, ruler.strides()).map(pile => pile.climb)
  risers = List.filled_by(terraces.size - 1, k => terraces[k + 1].layer - terraces[k].layer)
  for climbs in [piled, risers] {
    expect profile.steps.up == climbs.sum(climb => max(climb, 0))
    expect profile.steps.down == climbs.sum(climb => max(-climb, 0))
  }

  expect terraces[0].from == 0 and terraces[0].layer == 0 and terraces.last()?.to == ruler.length()
  expect terraces.all(terrace => terrace.from <= terrace.to + 0.0001)

  back = profile_of(Ruler { start: ruler.end, end: ruler.start }, face)
  expect back.steps == Tally { up: profile.steps.down, down: profile.steps.up }
  expect ((back.spacing else -1) - (profile.spacing else -1)).abs() < 0.001
}

// Along a row, each cell's middle is on the ruler.
test "each terrace has the tint of the cells that are on it" {
  face = busy_face()
  var tints = Set<Tint?>()
  for row in 2..34 {
    terraces = profile_of(ruler_from((2, row), (33, row)), face).terraces
    for column in 2..33 {
      under = terraces.first_where(terrace => terrace.to > F32(column - 2))
        else panic("the terraces reach the end")
      expect under.tint == face.cells.at(column, row).builder
      tints.add(under.tint)
    }
  }

  expect tints.size >= 3
}

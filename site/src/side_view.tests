import ./rules/fixtures { face_with_wall, profile_of, ruler_from }
import ./rules/loops { Tally }
import ./rules/profile { Terrace }

test "a wall of 1,000 layers fills the view, and is labeled, either way" {
  for (from, to, labels, corners) in [
    (10, 30, "1000 0", "0,80 37.5,80 37.5,8 100,8"),
    (30, 10, "0 -1000", "0,8 62.5,8 62.5,80 100,80"),
  ] {
    wall = profile_of(ruler_from((from, 8), (to, 8)), face_with_wall(1000))
    expect Scale.new(wall).labels().map(layer => "{layer}").join(" ") == labels
    expect outline(wall, Scale.new(wall)) == corners
  }
}

test "any staircase fits the view, and its labels keep apart" (layers: List<i32>) {
  terraces = layers.map(layer => Terrace { from: 0, to: 1, layer, tint: none })
  scale = Scale.new(Profile { length: 1, steps: Tally {}, spacing: none, terraces })
  expect layers.all(layer => 0.0 < scale.y(layer) < 100.0)

  places = scale.labels().map(layer => scale.y(layer))
  for k in 1..places.size { expect places[k] - places[k - 1] >= 20.0 }
}

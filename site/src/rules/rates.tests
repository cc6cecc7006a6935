test rate_of {
  300_000, 3, 600 => 1.000
  67_949, 1, 600  => 0.679
  67_950, 1, 600  => 0.680
  5000, 2, 120    => 0.125
  0, 37, 600      => 0.000
}

// Four cells each gain a layer a second for three seconds, and then three times that.
test "a trend has no rate for two seconds, and then that of the last two" {
  var trend = Trend(), rates = List<Text>()
  for half_seconds in 0..=10 {
    atoms = 20_000 * (half_seconds + 2 * max(half_seconds - 6, 0))
    for _ in 0..3 {
      trend.add(Sample { ticks: 840 + 30 * half_seconds, atoms: 7 + atoms })
    }

    rates.push(trend.rate(4)?.text() else "-")
  }

  expect rates.join(" ") == "- - - - 1.000 1.000 1.000 1.500 2.000 2.500 3.000"
  expect trend.samples.size == 5
}

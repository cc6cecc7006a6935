test "no two tints look alike" {
  for later, hue in hues {
    for other in hues[..later] { expect 12 <= (hue - other).abs() <= 348 }
  }
}

test "the crystal can't take more than the vapor has" {
  var atoms = Atoms.new(25_000)
  atoms.deposit(20_000)
  expect (atoms.layer(), atoms.in_vapor) == (2, 5000)

  atoms.deposit(20_000)
  expect (atoms.in_crystal, atoms.in_vapor, atoms.supplied) == (25_000, 0, 25_000)
}

test "what the source sends and draws off is written down" {
  var atoms = Atoms.new(100)
  atoms.deposit(60)
  atoms.refill(500)
  expect atoms.supplied == 560

  atoms.refill(10)
  expect (atoms.in_crystal, atoms.in_vapor, atoms.supplied) == (60, 10, 70)
}

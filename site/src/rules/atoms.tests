test "the crystal can't take more than the vapor has" {
  var atoms = Atoms.new(25_000)
  atoms.deposit(20_000)
  expect (atoms.layer(), atoms.in_vapor) == (2, 5000)

  atoms.deposit(20_000)
  expect (atoms.in_crystal, atoms.in_vapor, atoms.supplied) == (25_000, 0, 25_000)
}

test "what the source sends and draws off is written down" {
  var atoms = Atoms.new(100)
  atoms.deposit(60)
  atoms.refill(500)
  expect atoms.supplied == 560

  atoms.refill(10)
  expect (atoms.in_crystal, atoms.in_vapor, atoms.supplied) == (60, 10, 70)
}

// For tests of a crystal that would take too long to grow.
pub fn atoms_with(in_crystal: Count, in_vapor: Vapor) -> Atoms {
  Atoms { in_crystal, in_vapor, supplied: in_crystal + in_vapor }
}

test "the source stops at its limit, and the crystal can still take what's left" {
  var atoms = atoms_with(max_supplied - 70, 20)
  atoms.refill(500)
  expect (atoms.in_vapor, atoms.supplied) == (70, max_supplied)

  atoms.deposit(500)
  atoms.refill(500)
  expect (atoms.in_crystal, atoms.in_vapor) == (max_supplied, 0)
}

// The second rule: the atoms that are added to the crystal are the atoms taken from the vapor.
// Other modules can't write these counts, so the rule holds whatever they do.

// The atoms that it takes to cover one cell with one layer.
pub const per_layer = 10_000

// How rich the source keeps the vapor, as a percentage of the usual.
pub type Supply = Int where 50 <= it <= 200

// The vapor over one cell, for each percent of supply.
pub const per_percent = 1000
pub const max_vapor = 400 * per_percent
pub type Vapor = Int where 0 <= it <= max_vapor

// The source gives each cell this many at most, which would take months of the fastest growth. It's
// low enough that the whole face's atoms can be added up.
pub const max_supplied = 1 << 44
pub type Count = Int where 0 <= it <= max_supplied

// One cell's atoms. `supplied` is all that the source has sent here, less what it has drawn off.
pub type Atoms {
  pub readonly in_crystal: Count,
  pub readonly in_vapor: Vapor,
  pub readonly supplied: Count,
}
  claim @in_crystal + @in_vapor == @supplied

pub fn Atoms.new(vapor: Vapor) -> Atoms {
  claim result.in_crystal == 0 and result.in_vapor == vapor

  Atoms { in_crystal: 0, in_vapor: vapor, supplied: vapor }
}

// The number of the top layer. A layer counts once its step is halfway across the cell.
pub fn Atoms.layer(self) -> Size {
  claim -per_layer <= 2 * (@in_crystal - result * per_layer) < per_layer

  (@in_crystal + per_layer / 2) / per_layer
}

// The atoms that have been added since the top layer began to count.
pub fn Atoms.progress(self) -> Size { (@in_crystal + per_layer / 2) % per_layer }

// Moves atoms from the vapor to the crystal, as far as the vapor has them.
pub fn Atoms.deposit(edit self, wanted: Vapor) {
  claim @in_crystal - old @in_crystal == min(wanted, old @in_vapor)
  claim @in_crystal - old @in_crystal == old @in_vapor - @in_vapor

  moved = min(wanted, @in_vapor)
  @in_crystal += moved
  @in_vapor -= moved
}

// Lets the source add to the vapor or draw some off, so as to bring it to this level.
pub fn Atoms.refill(edit self, level: Vapor) {
  claim @in_crystal == old @in_crystal
  claim @in_vapor == min(level, max_supplied - @in_crystal)

  change = min(level - @in_vapor, max_supplied - @supplied)
  @in_vapor += change
  @supplied += change
}

// The atoms of many cells together.
pub type Total {
  pub readonly in_crystal: Int,
  pub readonly in_vapor: Int,
  pub readonly supplied: Int,
}
  claim @in_crystal + @in_vapor == @supplied

pub fn Total.new() -> Total { Total { in_crystal: 0, in_vapor: 0, supplied: 0 } }

pub fn Total.of(atoms: Atoms) -> Total {
  Total { in_crystal: atoms.in_crystal, in_vapor: atoms.in_vapor, supplied: atoms.supplied }
}

pub fn Total.add(edit self, other: Total) {
  @in_crystal += other.in_crystal
  @in_vapor += other.in_vapor
  @supplied += other.supplied
}

// This is worked out from the vapor's side alone: all that it was ever given, less what's left.
pub fn Total.taken_from_vapor(self) -> Int {
  claim result == @in_crystal

  @supplied - @in_vapor
}

// How fast some cells grow, in crystal time.
import ./atoms { per_layer }

pub const ticks_per_second = 60

// This is in layers a second.
pub type Rate = Decimal(3)

// The rate of some cells that gained these atoms between them.
pub fn rate_of(atoms: Int, cells: Size, ticks: Int) -> Rate {
  require cells > 0 and ticks > 0

  // It's the nearest thousandth, where a layer is 10,000 atoms and a second is 60 ticks.
  claim (2 * (result.units * 10_000 * cells * ticks - 1000 * atoms * 60)).abs()
    <= 10_000 * cells * ticks

  Rate.from_ratio(atoms * ticks_per_second, per_layer * cells * ticks, :half_up)
    else panic("no cell gains more than its vapor in a tick")
}

// ## The last two seconds

const recent_ticks = 2 * ticks_per_second

// The atoms that the cells held between them, when the face had grown for some ticks.
pub data Sample { ticks: Int, atoms: Int }

// Samples of the same cells on the same face, oldest first.
pub type Trend { samples: List<Sample> = [] }

pub fn Trend.new() -> Trend { Trend {} }

// It keeps just one sample that's two seconds old or more, and none from a pause.
pub fn Trend.add(edit self, sample: Sample) {
  if @samples.last()?.ticks == sample.ticks { return }
  @samples.push(sample)
  while @samples.get(1) is some(next) and sample.ticks - next.ticks >= recent_ticks {
    _ = @samples.remove(0)
  }
}

pub fn Trend.rate(self, cells: Size) -> Rate? {
  (first, last) = (try @samples.first(), try @samples.last())
  ticks = last.ticks - first.ticks
  if ticks < recent_ticks { none } else { rate_of(last.atoms - first.atoms, cells, ticks) }
}

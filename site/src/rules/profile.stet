// What the heights along a ruler show: its steps, their spacing and its terraces. Places are in
// cells from its start.
import ./atoms { per_layer }
import ./defects { Tint }
import ./loops { Tally }
import ./rulers { Height, Ruler, stations_per_stride }

// A stretch of ground that has one height and one tint. `layer` is above the ruler's start.
pub data Terrace { from: F32, to: F32, layer: Int, tint: Tint? }

pub data Profile { length: F32, steps: Tally, spacing: F32?, terraces: List<Terrace> }

pub fn Profile.new(ruler: Ruler, heights: [Height]) -> Profile {
  require heights.size == ruler.strides() * stations_per_stride + 1
  claim result.steps == count_steps(heights)

  (length, steps) = (ruler.length(), count_steps(heights))
  spacing = spacing_of(piles_of(heights, ruler.strides()), steps.up + steps.down, length)
  Profile { length, steps, spacing, terraces: terraces_of(heights, length) }
}

fn count_steps(heights: [Height]) -> Tally {
  require heights.size > 0
  claim result.up - result.down == heights[heights.size - 1].layer() - heights[0].layer()

  // Every step is counted, and not just the ones that are left over.
  claim result.up == range_list(1, heights.size).sum(i => max(climb_to(i, heights), 0))
  claim result.down == range_list(1, heights.size).sum(i => max(-climb_to(i, heights), 0))

  var tally = Tally {}
  for i in 1..heights.size {
    invariant tally.up - tally.down == heights[i - 1].layer() - heights[0].layer()

    climb = heights[i].layer() - heights[i - 1].layer()
    if climb > 0 { tally.up += climb } else { tally.down -= climb }
  }

  tally
}

spec fn climb_to(i: Int, heights: [Height]) -> Int {
  if 1 <= i < heights.size { heights[i].layer() - heights[i - 1].layer() } else { 0 }
}

// The steps that go the same way within a stride share one mark, and count as being in one place.
// That's `fraction` of the way along the ruler.
pub data Pile { climb: Int, fraction: F32 }

pub type Slope = up | down

// Each stride has a pile for each slope, which may be empty.
pub fn pile(heights: [Height], stride: Size, slope: Slope) -> Pile {
  first = stride * stations_per_stride
  var climb = 0, moment: F32 = 0
  for station in 0..stations_per_stride {
    i = first + station
    steps = heights[i + 1].layer() - heights[i].layer()
    if (steps > 0) == (slope == :up) {
      climb += steps
      moment += F32(steps) * border(heights[i], heights[i + 1])
    }
  }

  Pile { climb, fraction: if climb == 0 { along(heights[first]) } else { moment / F32(climb) } }
}

// The piles that aren't empty.
fn piles_of(heights: [Height], strides: Size) -> List<Pile> {
  var piles = List<Pile>()
  for stride in 0..strides {
    for slope in Slope.all {
      found = pile(heights, stride, slope)
      if found.climb != 0 { piles.push(found) }
    }
  }

  piles
}

fn spacing_of(piles: [Pile], steps: Int, length: F32) -> F32? {
  if steps < 2 { return none }
  places = piles.map(pile => pile.fraction * length)
  (try places.max() - try places.min()) / F32(steps - 1)
}

fn terraces_of(heights: [Height], length: F32) -> List<Terrace> {
  var terraces = List<Terrace>(), from: F32 = 0
  for i, here in heights {
    next = heights.get(i + 1)
    if next?.layer() == here.layer() and heights[i + 1].tint == here.tint { continue }
    to = if next is some(there) { border(here, there) * length } else { length }
    terraces.push(Terrace { from, to, layer: here.layer(), tint: here.tint })
    from = to
  }

  terraces
}

// The middle of the steps between two stations, or the halfway point if there are none. It's a
// fraction of the ruler.
fn border(here: Height, there: Height) -> F32 {
  middle = (here.layer() + there.layer() + 1) * per_layer / 2
  is_level = here.layer() == there.layer()
  share = if is_level { 0.5 } else { F32(middle - here.atoms) / F32(there.atoms - here.atoms) }
  along(here) + (along(there) - along(here)) * share
}

fn along(height: Height) -> F32 { F32(height.reached.part) / F32(height.reached.whole) }

// The ruler that a person has laid, and what has been measured along it.
import gpu
import shading { Vec2 }
import ./places
import ./recorder
import ./rules/atoms { Count }
import ./rules/profile { Profile }
import ./rules/rates { Rate, Sample, Trend }
import ./rules/rulers { Height, Ruler }

pub var ruler: Ruler? = none

// During a drag this is a frame or two behind the ruler, which is better than flickering.
pub var profile: Profile? = none
var profiled: Ruler? = none
pub live is_behind = @profiled != @ruler

var trend = Trend()
pub live rate: Rate? = if @ruler is some(laid) { @trend.rate(laid.strides() + 1) } else { none }

// A drag that ends in the cell where it began leaves no ruler.
pub fn lay(from: Vec2, to: Vec2) {
  (start, end) = (places.site_near(from), places.site_near(to))
  if start == end { return clear() }
  laid = Ruler { start, end }
  if @ruler == laid { return }
  recorder.abandon(:ruler)
  (@ruler, @trend) = (laid, Trend())
}

pub fn clear() {
  recorder.abandon(:ruler)
  @ruler = none
  start_over()
}

// The GPU takes a while to answer, and the ruler may have been moved by then.
pub action measure(
  measured: Ruler,
  heights: gpu.Buffer<Height>,
  atoms: gpu.Buffer<Count>,
  ticks: Int,
) {
  skip if running

  sample = Sample { ticks, atoms: (await atoms.read()).sum(count => Int(count)) }
  @profile = Profile.new(measured, await heights.read())
  @profiled = measured
  if @ruler == measured { @trend.add(sample) }
}

// Nothing that was measured holds for a new face.
pub fn start_over() {
  measure.stop()
  (@profile, @profiled, @trend) = (none, none, Trend())
}

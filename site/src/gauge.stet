// The ruler that a person has laid, and what has been measured along it.
import gpu
import shading { Vec2 }
import ./places
import ./rules/profile { Profile }
import ./rules/rulers { Height, Ruler }

pub var ruler: Ruler? = none

// During a drag this is a frame or two behind the ruler, which is better than flickering.
pub var profile: Profile? = none
var profiled: Ruler? = none
pub live is_behind = @profiled != @ruler

// A drag that ends in the cell where it began leaves no ruler.
pub fn lay(from: Vec2, to: Vec2) {
  (start, end) = (places.site_near(from), places.site_near(to))
  if start == end { clear() } else { @ruler = Ruler { start, end } }
}

pub fn clear() {
  @ruler = none
  start_over()
}

pub action measure(measured: Ruler, heights: gpu.Buffer<Height>) {
  skip if running

  @profile = Profile.new(measured, await heights.read())
  @profiled = measured
}

// Nothing that was measured holds for a new face.
pub fn start_over() {
  measure.stop()
  (@profile, @profiled) = (none, none)
}

// What has been measured of the face: the latest census, and the count of steps around the loop
// that a person has drawn.
import gpu
import shading { Vec2 }
import ./places
import ./rules/census { Census }
import ./rules/defects { Defects }
import ./rules/layout { Layout }
import ./rules/loops { Loop, Tally }

// A scribble stops growing at this many corners, so that it never gets slow to count.
const max_corners = 3000

pub data Reading { steps: Tally, twist_inside: Int }

pub var totals: Census? = none

// The layout that the face had when the totals were taken.
pub var surveyed = Layout()

var corners: List<Vec2> = []
pub live walk: Loop? = Loop.counterclockwise_through(closed(@corners).map(places.site_near))
pub var reading: Reading? = none

pub fn clear_loop() { (@corners, @reading) = ([], none) }

pub fn add_corner(at: Vec2) {
  if @corners.size < max_corners { @corners.push(at) }
}

// Adds corners along the way back to the start, since a walk only keeps straight over short legs.
fn closed(drawn: [Vec2]) -> List<Vec2> {
  (first, last) = (drawn.first() else return [], drawn.last() else return [])
  legs = ((first - last).length() / 3).to_int_clamped(0, 1000)
  drawn + List.filled_by(legs, k => last.mix(first, F32(k) / F32(legs)))
}

// `layers` has the top layer at each of the walk's sites, from a moment when the face had these
// defects. The GPU takes a while to answer, and the loop may have been changed by then.
pub action count_loop(counted: Loop, layers: gpu.Buffer<Size>, defects: Defects) {
  skip if running

  steps = counted.count_steps(await layers.read(), defects)
  if @walk == counted {
    @reading = Reading { steps, twist_inside: counted.twist_inside(defects) }
  }
}

pub action add_up(rows: gpu.Buffer<Census>, layout: Layout) {
  skip if running

  @totals = census.combined(await rows.read())
  @surveyed = layout
}

// A new world shouldn't wait for the answers of an old one, whose GPU may have gone. None of its
// defects built the ground that was counted there.
pub fn start_over() {
  count_loop.stop()
  add_up.stop()
  @surveyed = Layout()
}

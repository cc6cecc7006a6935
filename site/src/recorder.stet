// The recording that's under way, and the notebook that it adds a row to.
import gpu
import widgets/toasts
import ./bench
import ./gauge
import ./refusals
import ./rules/cell { Pace }
import ./rules/notebook { Notebook, Row }
import ./rules/profile { Profile }
import ./rules/rulers { Height, Ruler }
import ./rules/timing { Elapsed, Probe, Timing, timed_rate, timed_ticks }
import ./world { World }

pub var book = Notebook()

// A recording waits for the crystal to grow, is timed, and then waits for the GPU's answers.
type Phase = idle | waiting | timing(Timing) | reading

var phase = Phase.idle
pub live is_recording = @phase is not :idle

pub live elapsed: Elapsed = match @phase {
  :idle | :waiting => 0
  :timing(timing) => timing.ticks
  :reading => timed_ticks
}

pub fn record() {
  if @book.is_full() { return refusals.explain(:full_notebook) }
  if gauge.ruler is not none { @phase = :waiting }
}

pub fn cancel() {
  write_row.stop()
  @phase = :idle
}

pub table Upset | reason: Str {
  vapor         | "the vapor changed"
  shape         | "the shape changed"
  clouds        | "the clouds were switched"
  defects       | "a defect changed"
  specks        | "the dirt changed"
  ruler         | "the ruler changed"
  puff          | "there was a puff of vapor"
  flattening    | "the face was flattened"
  scene         | "a scene was opened"
  lost_gpu      | "the browser took its GPU away"
}

// This is called where each change is made, since one may be put back before the next frame.
pub fn abandon(upset: Upset) {
  if not @is_recording { return }
  cancel()
  toasts.show("The recording was abandoned, because {upset.reason}.", kind: :warning)
}

pub fn remove_row(index: Size) { @book.remove(index) }

// Under clouds, the source takes a few steps to hear of the slider. Those would be timed under a
// vapor that the row doesn't give.
pub fn before_step(world: World) {
  if @phase is :waiting and world.offers_its_supply() and gauge.ruler is some(ruler) {
    @phase = :timing(Timing.new(ruler, world.face))
  }
}

pub fn after_step(world: World, pace: Pace) {
  if edit @phase is :timing(running) { running.count(world.face, pace) }
  if @phase is :timing(timed) and timed.is_over() and gauge.ruler is some(ruler) {
    write_row(ruler, timed.probes, ruler.heights_on(world.face))
    @phase = :reading
  }
}

action write_row(ruler: Ruler, probes: gpu.Buffer<Probe>, heights: gpu.Buffer<Height>) {
  skip if running

  rate = timed_rate(await probes.read())
  Profile { length, spacing, .. } = Profile.new(ruler, await heights.read())
  (vapor, shape) = (bench.layout.supply, bench.layout.habit)
  @book.add(Row { vapor, shape, has_clouds: bench.has_clouds, length, rate, spacing })
  @phase = :idle
  toasts.show("Row {@book.rows.size} of the notebook: {rate} layers/s.", kind: :success)
}

// The panel of measurements.
import ./bench
import ./figures { dash, signed }
import ./gauge
import ./picture/colors
import ./recorder
import ./rules/census { Census }
import ./rules/dirt
import ./rules/profile { Profile }
import ./rules/rates { ticks_per_second }
import ./rules/rulers { Ruler }
import ./rules/timing { timed_ticks }
import ./side_view { SideView }
import ./survey { Reading }

pub view Readings() {
  <header class="glass readings">
    <h1>"Spirals on a Crystal Face"</h1>
    if survey.totals is some(totals) {
      <Standings totals={totals}/>
      <Ledger totals={totals}/>
    }
    if survey.reading is some(reading) { <LoopCount reading={reading}/> }
    if gauge.ruler is some(ruler) { <RulerReading ruler={ruler} profile={gauge.profile}/> }
  </header>
}

// A bar that's shared out as the face is.
view Standings(totals: Census) {
  <div class="standings" role="group" aria-label="Ground that each defect holds">
    for defect in bench.layout.defects key defect.tint {
      held = totals.held_by(defect, bench.layout, survey.surveyed)
      percent = (F64(held) * 100.0 / F64(max(totals.cells, 1))).round_to(1)
      <span
        class="tinted"
        role="img"
        aria-label="{percent}%"
        style.width="{percent}%"
        style.--hue="{colors.hues[defect.tint]}"
      ></span>
    }
  </div>
}

view Ledger(totals: Census) {
  <dl class="ledger">
    <dt>"Atoms added"</dt>
    <dd class="equal">{totals.atoms.in_crystal.with_commas()}</dd>
    <dt>"Taken from vapor"</dt>
    <dd class="equal">{totals.atoms.taken_from_vapor().with_commas()}</dd>
    <dt>"Steps pass gaps from"</dt>
    <dd>"{dirt.narrowest_gap(bench.layout.supply).to_fixed(1)} cells"</dd>
  </dl>
}

view LoopCount(reading: Reading) {
  <dl class="loop" aria-label="Around the loop">
    <dt><span class="up" aria-hidden="true">"▲ "</span>"Steps up"</dt>
    <dd>{reading.steps.up}</dd>
    <dt><span class="down" aria-hidden="true">"▼ "</span>"Steps down"</dt>
    <dd>{reading.steps.down}</dd>
    <dt>"Up minus down"</dt>
    <dd class="equal">{signed(reading.steps.up - reading.steps.down)}</dd>
    <dt>"Net twist inside"</dt>
    <dd class="equal">{signed(reading.twist_inside)}</dd>
  </dl>
}

view RulerReading(ruler: Ruler, profile: Profile?) {
  <section class="ruler" aria-label="Along the ruler">
    <dl>
      <dt>"Ruler length"</dt>
      <dd>"{ruler.length().to_fixed(1)} cells"</dd>
      <dt><span class="up" aria-hidden="true">"▲ "</span>"Steps up"</dt>
      <dd>
        if profile is some(shown) { {shown.steps.up} } else { {dash} }
      </dd>
      <dt><span class="down" aria-hidden="true">"▼ "</span>"Steps down"</dt>
      <dd>
        if profile is some(shown) { {shown.steps.down} } else { {dash} }
      </dd>
      <dt>"Spacing"</dt>
      <dd>
        if profile?.spacing is some(spacing) { "{spacing.to_fixed(1)} cells" } else { {dash} }
      </dd>
      <dt>"Rate"</dt>
      <dd>
        if gauge.rate is some(rate) { "{rate} layers/s" } else { {dash} }
      </dd>
    </dl>
    if profile is some(shown) { <SideView profile={shown}/> }
    if recorder.is_recording { <Progress/> }
  </section>
}

view Progress() {
  <p class="progress">
    "Recording"
    <progress aria-label="Recording" max={timed_ticks} value={recorder.elapsed}></progress>
    <span>"{recorder.elapsed / ticks_per_second} of {timed_ticks / ticks_per_second} s"</span>
  </p>
}

// The panel of measurements.
import ./survey { Reading }

pub view Readings() {
  <header class="glass readings">
    <h1>"Spirals on a Crystal Face"</h1>
    if survey.reading is some(reading) { <LoopCount reading={reading}/> }
  </header>
}

view LoopCount(reading: Reading) {
  <dl class="loop" aria-label="Around the loop">
    <dt><span class="up" aria-hidden="true">"▲ "</span>"Steps up"</dt>
    <dd>{reading.steps.up}</dd>
    <dt><span class="down" aria-hidden="true">"▼ "</span>"Steps down"</dt>
    <dd>{reading.steps.down}</dd>
    <dt>"Up minus down"</dt>
    <dd class="equal">{signed(reading.steps.up - reading.steps.down)}</dd>
    <dt>"Net twist inside"</dt>
    <dd class="equal">{signed(reading.twist_inside)}</dd>
  </dl>
}

fn signed(number: Int) -> Text {
  if number > 0 { "+{number}" } else if number < 0 { "−{-number}" } else { "0" }
}

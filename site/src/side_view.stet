// The staircase of the height along the ruler. It's stretched to fill its box, and places in it are
// percentages from the top left.
import ./figures { signed }
import ./picture/colors
import ./rules/profile { Profile }

// The lowest terrace has some ground below it, to show its tint.
const top = 8.0
const bottom = 80.0

// Two labels need to be this far apart.
const label_height = 20.0

// The layers that fit in the view, which always include the start's.
data Scale { low: Int, high: Int } where low < high

fn Scale.new(profile: Profile) -> Scale {
  var low = 0, high = 0
  for terrace in profile.terraces {
    (low, high) = (min(low, terrace.layer), max(high, terrace.layer))
  }

  Scale { low, high: if low == high { 1 } else { high } }
}

fn Scale.y(self, layer: Int) -> F64 {
  (top + (bottom - top) * F64(@high - layer) / F64(@high - @low)).round_to(2)
}

fn Scale.labels(self) -> List<Int> {
  has_room = top + label_height <= @y(0) <= bottom - label_height
  if has_room { [@high, 0, @low] } else { [@high, @low] }
}

fn x_of(cells: F32, profile: Profile) -> F64 { (100.0 * F64(cells / profile.length)).round_to(2) }

fn outline(profile: Profile, scale: Scale) -> Text {
  corners = profile.terraces.map(terrace => {
    y = scale.y(terrace.layer)
    "{x_of(terrace.from, profile)},{y} {x_of(terrace.to, profile)},{y}"
  })

  corners.join(" ")
}

pub view SideView(profile: Profile) {
  live scale = Scale.new(profile)

  <figure class="side-view" aria-label="Side view">
    <figcaption>"Layers above the start"</figcaption>
    <div class="heights">
      for k, layer in @scale.labels() key k {
        <span style.top="{@scale.y(layer)}%">{signed(layer)}</span>
      }
    </div>
    <svg viewBox="0 0 100 100" preserveAspectRatio="none" aria-hidden="true">
      for k, terrace in profile.terraces key k {
        (x, y) = (x_of(terrace.from, profile), @scale.y(terrace.layer))
        (width, height) = (max(x_of(terrace.to, profile) - x, 0.0), 100.0 - y)
        if terrace.tint is some(tint) {
          <rect
            class="tinted"
            x={x}
            y={y}
            width={width}
            height={height}
            style.--hue="{colors.hues[tint]}"
          />
        } else {
          <rect class="untinted" x={x} y={y} width={width} height={height}/>
        }
      }
      <line x1="0" x2="100" y1={@scale.y(0)} y2={@scale.y(0)}/>
      <polyline points={outline(profile, @scale)}/>
    </svg>
    <div class="distances">
      <span>"○ 0"</span>
      <span>"Cells"</span>
      <span>"{profile.length.to_fixed(1)} →"</span>
    </div>
  </figure>
}

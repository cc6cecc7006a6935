// The notebook's rates against their vapor. A point has the shape of its crystal, and is hollow if
// there were clouds.
import ./rules/layout { Habit }
import ./rules/notebook { Row }
import ./rules/rates { Rate }

// These are the ends of the axes, in the picture's units.
const left = 52.0
const right = 324.0
const top = 12.0
const bottom = 182.0

const vapors = [0, 50, 100, 150, 200]

// The rates that are labeled: round ones, from zero to the fastest row's or just beyond.
fn rates_for(rows: [Row]) -> List<Rate> {
  fastest = rows.map(row => row.rate.units).max() else 1000
  var decade = 10
  while 25 * decade < fastest { decade *= 10 }

  step = [decade, 2 * decade].first_where(size => 5 * size >= fastest) else (5 * decade)
  List.filled_by(max(fastest.ceil_div(step), 1) + 1, k => Rate.units(k * step))
}

fn x_of(vapor: Int) -> F64 { left + (right - left) * F64(vapor) / 200.0 }

fn y_of(rate: Rate, labeled: [Rate]) -> F64 {
  bottom - (bottom - top) * F64(rate.units) / F64(labeled[labeled.size - 1].units)
}

table corners(shape: Habit) -> Str {
  :hexagon   => "6,0 3,5.2 -3,5.2 -6,0 -3,-5.2 3,-5.2"
  :triangle  => "0,-7 6,3.5 -6,3.5"
  :rectangle => "-4.5,-4.5 4.5,-4.5 4.5,4.5 -4.5,4.5"
}

view Point(shape: Habit, has_clouds: Bool, ...polygon) {
  <polygon class="point {shape.name}" class.cloudy={has_clouds} points={corners(shape)} .../>
}

pub view Plot(rows: List<Row>) {
  live rates = rates_for(rows)

  <figure class="plot">
    <svg viewBox="0 0 340 220" role="img" aria-label="Rate against vapor">
      for rate in @rates {
        y = y_of(rate, @rates)
        <line x1={left} x2={right} y1={y} y2={y}/>
        <text class="rate" x={left - 6.0} y={y}>"{F64(rate.units) / 1000.0}"</text>
      }
      for vapor in vapors {
        <line x1={x_of(vapor)} x2={x_of(vapor)} y1={top} y2={bottom}/>
        <text class="vapor" x={x_of(vapor)} y={bottom + 13.0}>{vapor}</text>
      }
      <polyline points="{left},{top} {left},{bottom} {right},{bottom}"/>
      <text x={(left + right) / 2.0} y="212">"Vapor, %"</text>
      <text transform="translate(8 {(top + bottom) / 2.0}) rotate(-90)">"Rate, layers/s"</text>
      for k, row in rows key k {
        <Point
          shape={row.shape}
          has_clouds={row.has_clouds}
          transform="translate({x_of(row.vapor)} {y_of(row.rate, @rates)})"
        />
      }
    </svg>
    <figcaption>
      for shape in Habit.all {
        <Key shape={shape} has_clouds={false} label={shape.name}/>
      }
      <Key shape={:hexagon} has_clouds={true} label="hollow with clouds"/>
    </figcaption>
  </figure>
}

view Key(shape: Habit, has_clouds: Bool, label: Str) {
  <span>
    <svg viewBox="-8 -8 16 16" aria-hidden="true">
      <Point shape={shape} has_clouds={has_clouds}/>
    </svg>
    {label}
  </span>
}

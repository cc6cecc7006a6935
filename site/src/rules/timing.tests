import ./atoms { Supply }
import ./fixtures { grow_for, profile_of, ruler_from }
import ./lattice { Extent, Spot }
import ./layout { Layout }

fn spiral_on(extent: Extent, spot: Spot) -> Face {
  var layout = Layout()
  layout.pin(spot, :right)
  Face.new(layout, extent)
}

// This is the scene "One spiral" without clouds, less 176 columns and 110 rows.
test "rates and spacings follow the vapor, at either speed" {
  set_time_limit(10m)
  ruler = ruler_from((16, 29), (16, 63))
  for pace in [Pace(1), 4] {
    var face = spiral_on(Extent { columns: 36, rows: 70 }, Spot { x: 32, y: 17 })
    for (supply, rate, spacing) in [
      (Supply(80), 0.445, 7.4), (50, 0.183, 11.5), (100, 0.679, 6.0), (200, 2.414, 3.2),
    ] {
      var layout = copy face.layout
      layout.supply = supply
      face.rearrange(layout)
      grow_for(edit face, 40 * 60 / pace, pace: pace)

      var timing = Timing.new(ruler, face)
      while not timing.is_over() {
        grow_for(edit face, 1, pace: pace)
        timing.count(face, pace)
      }

      shown = profile_of(ruler, face)
      expect (F64(timed_rate(timing.probes.items()).units) / 1000.0 / rate - 1.0).abs() < 0.02
      expect (F64(shown.spacing else 0) / spacing - 1.0).abs() < 0.1 and shown.steps.up == 0
    }
  }
}

// The model has an entry for each tick, in quarters of an atom.
test "just 600 ticks are counted, however the speed changes" (runs: List<u8>) {
  set_time_limit(5m)
  ruler = ruler_from((2, 2), (6, 7))
  var face = spiral_on(Extent { columns: 8, rows: 9 }, Spot { x: 8, y: 3 })
  grow_for(edit face, 50)

  var paces = List<Pace>()
  for k, run in runs {
    paces += List.filled(run % 16, Pace(if k % 2 == 0 { 1 } else { 4 }))
  }

  var timing = Timing.new(ruler, face), by_tick = List<Int>()
  for pace in paces + List.filled(151, Pace(4)) {
    expect timing.is_over() == (by_tick.size >= 600)
    before = ruler.atoms_on(face).items().sum(count => Int(count))
    grow_for(edit face, 1, pace: pace)
    timing.count(face, pace)
    gain = ruler.atoms_on(face).items().sum(count => Int(count)) - before
    by_tick += List.filled(pace, 4 * gain / pace)
  }

  // Each cell's part of a step that's cut is rounded down to a whole atom.
  probes = timing.probes.items()
  missed = by_tick[..600].sum() - 4 * probes.sum(probe => probe.last - probe.first)
  expect by_tick[599] > 100 and 0 <= missed < 4 * probes.size
}

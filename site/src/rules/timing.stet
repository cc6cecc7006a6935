// Counts the atoms that a ruler's cells gain in ten seconds of crystal time. It only reads the
// face.
import gpu
import ./atoms { Count }
import ./cell { Pace }
import ./face { Face, cell_at }
import ./lattice { Site }
import ./rates { Rate, rate_of, ticks_per_second }
import ./rulers { Ruler }

pub const timed_ticks = 10 * ticks_per_second
pub type Elapsed = Int where 0 <= it <= timed_ticks

// `held` is the atoms that the cell had when it was last looked at.
pub data Probe { site: Site, held: Count, gained: Int = 0 }

pub type Timing { pub readonly ticks: Elapsed = 0, pub readonly probes: gpu.Buffer<Probe> }

pub fn Timing.new(ruler: Ruler, face: Face) -> Timing {
  cells = ruler.cells()
  Timing {
    probes: gpu.Buffer.filled_by(cells.size, k => Probe {
      site: cells[k],
      held: cell_at(face.cells, cells[k]).atoms.in_crystal,
    }),
  }
}

// Call this each time that the face has grown. After a change of speed, the time may run out
// partway through a quick step. Cutting that step short would change how the crystal grows, so it
// runs in full, and each of its ticks counts for an equal part of what it adds.
pub fn Timing.count(edit self, face: Face, pace: Pace) {
  counted = min(pace, timed_ticks - @ticks)
  @probes.each((_, edit probe) => {
    held = cell_at(face.cells, probe.site).atoms.in_crystal
    probe.gained += (held - probe.held) * counted / pace
    probe.held = held
  })

  @ticks += counted
}

pub fn Timing.is_over(self) -> Bool { @ticks == timed_ticks }

// This is for the probes of a timing that's over.
pub fn timed_rate(probes: [Probe]) -> Rate {
  rate_of(probes.sum(probe => probe.gained), probes.size, timed_ticks)
}

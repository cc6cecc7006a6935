// Counts the atoms that a ruler's cells gain in ten seconds of crystal time. It only reads the
// face.
import gpu
import ./atoms { Count }
import ./cell { Pace }
import ./face { Face, cell_at }
import ./lattice { Site }
import ./rates { Rate, rate_of, ticks_per_second }
import ./rulers { Ruler }

pub const timed_ticks = 10 * ticks_per_second
pub type Elapsed = Int where 0 <= it <= timed_ticks

// A cell, and its atoms at the start and at the end of the time that has been counted.
pub data Probe { site: Site, first: Count, last: Count }

pub type Timing { pub readonly ticks: Elapsed = 0, pub readonly probes: gpu.Buffer<Probe> }

pub fn Timing.new(ruler: Ruler, face: Face) -> Timing {
  claim result.ticks == 0
  claim result.probes.items() == ruler.cells()
    .map(site => Probe { site, first: atoms_at(face, site), last: atoms_at(face, site) })

  cells = ruler.cells()
  probes = gpu.Buffer.filled_by(cells.size, k => {
    held = atoms_at(face, cells[k])
    Probe { site: cells[k], first: held, last: held }
  })

  Timing { probes }
}

// Call this each time that the face has grown. After a change of speed, the time may run out
// partway through a quick step. Cutting that step short would change how the crystal grows, so it
// runs in full, and each of its ticks counts for an equal part of what it adds.
pub fn Timing.count(edit self, face: Face, pace: Pace) {
  spec left = 600 - old @ticks
  claim @ticks == old @ticks + min(pace, left)
  claim @probes.size == (old @probes).size and every k, before in (old @probes).items() {
    (after, held) = (@probes.items()[k], atoms_at(face, before.site))
    after.site == before.site
      and after.first == before.first
      and after.last
        == if pace <= left { held } else { before.last + (held - before.last) * left / pace }
  }

  counted = min(pace, timed_ticks - @ticks)
  @probes.each((_, edit probe) => {
    probe.last += (atoms_at(face, probe.site) - probe.last) * counted / pace
  })

  @ticks += counted
}

fn atoms_at(face: Face, site: Site) -> Count { cell_at(face.cells, site).atoms.in_crystal }

pub fn Timing.is_over(self) -> Bool { @ticks == timed_ticks }

// This is for the probes of a timing that's over.
pub fn timed_rate(probes: [Probe]) -> Rate {
  // A layer a second is 100,000 atoms for each cell, and the rate is to the nearest thousandth.
  claim (100 * probes.size * result.units - probes.sum(probe => probe.last - probe.first)).abs()
    <= 50 * probes.size

  rate_of(probes.sum(probe => probe.last - probe.first), probes.size, timed_ticks)
}

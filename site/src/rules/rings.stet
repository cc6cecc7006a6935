// The first rule, for rulers: around any ring of them, the steps up minus the steps down equal the
// net twist inside. This is only for proofs.
import ./defects { Defect }
import ./face { Face, cell_at }
import ./lattice { Site, Spot }
import ./rulers { Ruler }

pub proof fn a_ring_climbs_by_its_twist(ring: [Ruler], face: Face) {
  require is_chain(ring) and ring[ring.size - 1].end == ring[0].start
  claim ring.sum(ruler => ruler.climb_on(face))
    == ring.sum(ruler => twist_passed(ruler, face.layout.defects))

  a_chain_climbs_by_its_twist(ring, face)
}

spec fn is_chain(chain: [Ruler]) -> Bool {
  chain.size > 0 and every i in 1..chain.size { chain[i - 1].end == chain[i].start }
}

// A ring goes counterclockwise around a defect once for each time that it passes due north of it
// going west, less the times going east. Seams run east, so this knows nothing of them.
spec fn twist_passed(ruler: Ruler, defects: [Defect]) -> Int {
  defects.sum(defect => defect.twist * passes_north(ruler.start, ruler.end, defect.spot))
}

spec fn passes_north(from: Site, to: Site, spot: Spot) -> Int {
  if to.x <= spot.x < from.x and is_north_of(to, from, spot) { return 1 }
  if from.x <= spot.x < to.x and is_north_of(from, to, spot) { return -1 }
  0
}

// A spot that's right on the line counts as being just east of it.
spec fn is_north_of(west: Site, east: Site, spot: Spot) -> Bool {
  line = 2 * (east.y - west.y) * (spot.x - west.x)
  level = (2 * (spot.y - west.y) + 1) * (east.x - west.x)
  line < level or (line == level and east.y < west.y)
}

// The twist of the defects that a site is northeast of.
spec fn twist_behind(site: Site, defects: [Defect]) -> Int {
  defects.sum(defect => if site.x > defect.spot.x and site.y <= defect.spot.y {
    defect.twist
  } else {
    0
  })
}

spec fn level_at(site: Site, face: Face) -> Int {
  cell_at(face.cells, site).atoms.layer() + twist_behind(site, face.layout.defects)
}

proof fn a_chain_climbs_by_its_twist(chain: [Ruler], face: Face) {
  require is_chain(chain)
  claim chain.sum(ruler => ruler.climb_on(face))
    == chain.sum(ruler => twist_passed(ruler, face.layout.defects))
      + level_at(chain[chain.size - 1].end, face)
      - level_at(chain[0].start, face)

  shear_follows_turns(chain[chain.size - 1], face.layout.defects)
  if chain.size > 1 { a_chain_climbs_by_its_twist(chain[..chain.size - 1], face) }
}

// The seam and the line due north are the two sides of the quarter that's northeast of a defect.
proof fn shear_follows_turns(ruler: Ruler, defects: [Defect]) {
  claim defects.sum(defect => ruler.shear_to(ruler.end.y, defect))
    == twist_passed(ruler, defects)
      + twist_behind(ruler.end, defects)
      - twist_behind(ruler.start, defects)

  if defects.size > 0 { shear_follows_turns(ruler, defects[..defects.size - 1]) }
}

// The crystal, its weather and its picture, which all live on the GPU.
import browser
import gpu
import shading { Vec2 }
import ./picture/picture { Picture, Viewer }
import ./places { extent }
import ./rules/cell { Pace }
import ./rules/census { Census }
import ./rules/face { Face, cell_at }
import ./rules/lattice { Site }
import ./rules/layout { Layout }
import ./rules/loops { Loop }
import ./weather { Weather }

// The weather changes slowly, so it's only worked out once in this many steps.
const steps_per_drift = 6

// `ticks` is the crystal time since the face was flat.
pub type World {
  pub readonly face: Face,
  pub readonly ticks: Int = 0,
  weather: Weather,
  picture: Picture,
  steps: Int = 0,
}

// The gaps that are open are those for this layout's specks and supply.
pub spec fn World.is_ready_for(self, layout: Layout) -> Bool {
  @face.layout == layout and @face.is_laid()
}

pub fn World.new(layout: Layout) -> World {
  claim result.is_ready_for(layout)

  World {
    face: Face.new(layout, extent),
    weather: Weather.new(extent),
    picture: Picture.new(layout, extent),
  }
}

// Brings the face up to date with what the person has done. A new defect comes with a puff of
// vapor, or else the steps of an older hill would sweep over it before it had one of its own.
// So does one that's back, even if it went since the last frame.
pub fn World.follow(edit self, layout: Layout) {
  claim if (old @face).is_laid() { @is_ready_for(layout) }

  // Whatever the person has done or undone, no atom is added or taken away.
  claim every site: Site {
    cell_at(@face.cells, site).atoms == cell_at(old @face.cells, site).atoms
  }

  if layout == @face.layout { return }
  for defect in layout.defects {
    is_new = layout.has_given_since(@face.layout, defect.tint)
      or layout.has_returned_since(@face.layout, defect.tint)
    if is_new or not @face.layout.defects.has(defect) { @puff(places.of_spot(defect.spot)) }
  }

  @face.rearrange(layout)
  @picture.rearrange(layout)
}

pub fn World.set_clouds(edit self, has_clouds: Bool) {
  @weather.follow(@face.layout.supply, has_clouds)
}

pub fn World.offers_its_supply(self) -> Bool {
  @weather.supply == @face.layout.supply or @steps % steps_per_drift == 0
}

pub fn World.puff(edit self, at: Vec2) { @weather.puff(at) }

// The page calls this 60 times a second, and each step counts for `pace` ticks.
pub fn World.step(edit self, pace: Pace) {
  proved require @face.is_laid()
  claim @is_ready_for(old @face.layout)

  if @steps % steps_per_drift == 0 {
    @weather.drift(u8(steps_per_drift * pace), @face.layout.supply)
  }

  @face.grow(@weather.offered, pace)
  @steps += 1
  @ticks += pace
}

pub fn World.census_of_rows(self) -> gpu.Buffer<Census> { census.of_each_row(@face) }

// The top layer at each of a walk's sites.
pub fn World.layers_along(self, walk: Loop) -> gpu.Buffer<Size> { @face.layers_along(walk) }

pub fn World.draw(edit self, canvas: HTMLCanvasElement, viewer: Viewer) {
  @picture.draw(canvas, @face, viewer, @ticks)
}

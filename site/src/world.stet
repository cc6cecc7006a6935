// The crystal and its picture, which both live on the GPU.
import browser
import gpu
import graphics { Frame, Grid }
import shading { Camera2d, Vec2, black, vec2 }
import ./picture/cursor { Ring }
import ./picture/light
import ./picture/pins
import ./picture/relief { Relief }
import ./picture/specks
import ./picture/terraces
import ./places { extent }
import ./rules/atoms { Vapor }
import ./rules/cell { Pace }
import ./rules/dirt { Gap }
import ./rules/face { Face }
import ./rules/layout { Layout }

pub type World { face: Face, relief: Relief, shut_gaps: gpu.Buffer<Gap>, ticks: Int = 0 }

pub fn World.new(layout: Layout) -> World {
  var relief = Relief.new(extent)
  relief.wind_around(layout.defects)
  World { face: Face.new(layout, extent), relief, shut_gaps: shut_gaps(layout) }
}

fn shut_gaps(layout: Layout) -> gpu.Buffer<Gap> {
  gpu.Buffer.of(dirt.narrow_gaps(layout.specks, layout.supply))
}

// Brings the face up to date with what the person has done.
pub fn World.follow(edit self, layout: Layout) {
  if layout == @face.layout { return }
  @face.rearrange(layout)
  @relief.wind_around(layout.defects)
  @shut_gaps = shut_gaps(layout)
}

// Moves on by one tick, which is a sixtieth of a second.
pub fn World.step(edit self, pace: Pace) {
  @ticks += pace
  @face.grow(Grid.filled(1, 1, Vapor(@face.layout.supply * atoms.per_percent)), pace)
}

pub fn World.draw(edit self, canvas: HTMLCanvasElement, camera: Camera2d, reach: Ring?) {
  @relief.measure(@face)
  var frame = Frame.new(canvas)
  lighting = light.draw(edit frame, @relief)
  pixel_size = camera.size.y / F32(frame.height)
  frame.render_to_screen(black, (edit pass) => {
    pass.camera = camera
    pass.fill(pixel => {
      at = pixel.position_2d()
      exposure = light.exposure_at(lighting, at) * vignette(pixel.uv)
      terraces.point_at(@relief.samples, at).color(pixel_size, exposure)
    })

    specks.draw(edit pass, @face.layout.specks, @shut_gaps, pixel_size)
    pins.draw(edit pass, @face.layout.defects, F32(@ticks % 90) / 90, pixel_size)
    if reach is some(ring) { cursor.draw(edit pass, ring, pixel_size) }
  })
}

// The corners are darker, as they are in a microscope.
fn vignette(uv: Vec2) -> F32 { 1.02 - (uv - vec2(0.5, 0.5)).length_squared() * 0.36 }

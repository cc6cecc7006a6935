// Puts the picture together, and keeps what it needs on the GPU.
import browser
import gpu
import graphics { Frame }
import shading { Camera2d, Vec2, black, clamp, vec2 }
import ../rules/dirt { Gap }
import ../rules/face { Face }
import ../rules/lattice { Extent }
import ../rules/layout { Layout }
import ../rules/loops { Loop }
import ../rules/rulers { Ruler }
import ./cursor { Ring }
import ./light
import ./mist { Mote }
import ./pins
import ./relief { Relief }
import ./specks
import ./straightedge
import ./tags { TaggedMarks }
import ./terraces
import ./trail { Trail }

pub type Picture { relief: Relief, shut_gaps: gpu.Buffer<Gap>, motes: gpu.Buffer<Mote> }

// What the person is looking at and doing.
pub data Viewer { camera: Camera2d, reach: Ring?, walk: Loop?, ruler: Ruler? }

pub fn Picture.new(layout: Layout, extent: Extent) -> Picture {
  var picture = Picture {
    relief: Relief.new(extent),
    shut_gaps: gpu.Buffer.of(List<Gap>()),
    motes: mist.motes(),
  }

  picture.rearrange(layout)
  picture
}

pub fn Picture.rearrange(edit self, layout: Layout) {
  @relief.wind_around(layout.defects)
  @shut_gaps = gpu.Buffer.of(dirt.narrow_gaps(layout.specks, layout.supply))
}

pub fn Picture.draw(edit self, canvas: HTMLCanvasElement, face: Face, viewer: Viewer, ticks: Int) {
  @relief.measure(face)
  (digits, unit) = (digit_height(canvas, viewer.camera), viewer.camera.size.y / 140)
  trail = viewer.walk.map(walk => Trail.new(walk))
  var lines_of_marks = List<TaggedMarks>()
  if trail is some(walked) {
    lines_of_marks.push(TaggedMarks.new(walked.marks_on(face), digits, viewer.camera))
  }

  if viewer.ruler is some(ruler) {
    lines_of_marks.push(TaggedMarks.new(straightedge.marks_on(ruler, face), digits, viewer.camera))
  }

  var frame = Frame.new(canvas)
  lighting = light.draw(edit frame, @relief, face)
  pixel_size = viewer.camera.size.y / F32(frame.height)
  mist_phase = F32(ticks % mist.period) / mist.period

  frame.render_to_screen(black, (edit pass) => {
    pass.camera = viewer.camera
    pass.fill(pixel => {
      at = pixel.position_2d()
      conditions = light.conditions_at(lighting, at)
      exposure = conditions.exposure * vignette(pixel.uv)
      surface = terraces.point_at(@relief.samples, at).color(pixel_size, exposure)
      mist.veil(surface, at, conditions, mist_phase)
    })

    mist.draw_motes(edit pass, @motes, lighting, mist_phase)
    specks.draw(edit pass, face.layout.specks, @shut_gaps, pixel_size)
    pins.draw(edit pass, face.layout.defects, F32(ticks % 90) / 90, pixel_size)
    if viewer.ruler is some(ruler) { straightedge.draw(edit pass, ruler, unit, pixel_size) }
    if trail is some(walked) {
      walked.draw_dashes(edit pass, F32(ticks % 45) / 45, unit, pixel_size)
    }

    // The numbers come last, so that no triangle hides one, and the loop's are on top.
    for marks in lines_of_marks { marks.draw_triangles(edit pass, unit, pixel_size) }
    for marks in reverse lines_of_marks { marks.draw_numbers(edit pass, pixel_size) }
    if viewer.reach is some(ring) { cursor.draw(edit pass, ring, pixel_size) }
  })
}

// This is in cells. The digits on a loop's or a ruler's tags grow with the window, as their marks
// do, but they're never less than 11 of the page's pixels high.
fn digit_height(canvas: HTMLCanvasElement, camera: Camera2d) -> F32 {
  camera.size.y / clamp(F32(canvas.client_height) / 11, 1, 62)
}

// The corners are darker, as they are in a microscope.
fn vignette(uv: Vec2) -> F32 { 1.02 - (uv - vec2(0.5, 0.5)).length_squared() * 0.36 }

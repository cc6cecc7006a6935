// The part of the face that the window shows. A window's size and the points in it are in pixels.
import shading { Camera2d, Vec2, clamp, saturate }
import ./places

const max_zoom: F32 = 8

pub type Viewport { center: Vec2, zoom: F32 }

pub fn Viewport.new() -> Viewport {
  Viewport { center: places.top_left + places.size / 2, zoom: 1 }
}

// The face always covers the window.
pub fn Viewport.camera(self, window: Vec2) -> Camera2d {
  size = window * (min(places.size.x / window.x, places.size.y / window.y) / @zoom)
  farthest = places.top_left + places.size - size
  Camera2d { top_left: (@center - size / 2).min(farthest).max(places.top_left), size }
}

// The place on the face that's under a point, or at the window's edge if the point is beyond it.
pub fn Viewport.locate(self, point: Vec2, window: Vec2) -> Vec2 {
  camera = @camera(window)
  camera.top_left + (point / window).map(saturate) * camera.size
}

// The place that's some pixels from another, or the nearest to it that the window shows.
pub fn Viewport.shifted(self, at: Vec2, pixels: Vec2, window: Vec2) -> Vec2 {
  camera = @camera(window)
  @locate((at - camera.top_left) / camera.size * window + pixels, window)
}

// Zooms by `scale`, and moves what was under one point to another, as far as the face's edges
// allow.
pub fn Viewport.follow(edit self, from: Vec2, to: Vec2, scale: F32, window: Vec2) {
  before = @camera(window)
  held = before.top_left + from / window * before.size
  @zoom = clamp(@zoom * scale, 1, max_zoom)

  size = @camera(window).size
  @center = held - to / window * size + size / 2
  @center = @camera(window).top_left + size / 2
}

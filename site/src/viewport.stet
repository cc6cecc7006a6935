// The part of the face that the window shows.
import shading { Camera2d, Vec2, vec2 }
import ./places

pub type Viewport { center: Vec2, zoom: F32 }

pub fn Viewport.new() -> Viewport {
  Viewport { center: places.top_left + places.size / 2, zoom: 1 }
}

// The face always covers the window, whose width over its height is `aspect`.
pub fn Viewport.camera(self, aspect: F32) -> Camera2d {
  size = vec2(aspect, 1) * (min(places.size.x / aspect, places.size.y) / @zoom)
  farthest = places.top_left + places.size - size
  Camera2d { top_left: (@center - size / 2).min(farthest).max(places.top_left), size }
}

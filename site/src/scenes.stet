// Ready-made experiments to start from.
import math { tau }
import shading { Vec2, direction, vec2 }
import ./places
import ./rules/layout { Hand, Layout }

// The face has already grown for `head_start` quick steps when a scene is first shown.
pub table Scene | title: Str         | head_start: Int {
  range         | "A range of hills" | 210
  single        | "One spiral"       | 0
  pair          | "Opposite hands"   | 0
  rivals        | "A stronger rival" | 60
  fence         | "Fences of dirt"   | 150
  triangles     | "Triangles"        | 60
  bare          | "A bare face"      | 0
}

pub fn Scene.layout(self) -> Layout {
  arrange(self) catch refusal { panic("a scene asks for too much: {refusal}") }
}

fn arrange(scene: Scene) -> Layout {
  var layout = Layout()
  match scene {
    :range => {
      pin(edit layout, :right, [vec2(118, 78), vec2(74, 168), vec2(326, 150), vec2(30, 70)])
      pin(edit layout, :left, [vec2(200, 128), vec2(272, 62), vec2(160, 196), vec2(262, 186)])
      drop(edit layout, [
        vec2(148, 52), vec2(160, 70), vec2(104, 138), vec2(304, 104), vec2(44, 124),
      ])
      drop(edit layout, [vec2(226, 88), vec2(235, 95), vec2(246, 98), vec2(208, 172)])
    }
    :single => {
      pin(edit layout, :right, [vec2(192, 110)])
      layout.supply = 80
    }
    :pair => {
      pin(edit layout, :right, [vec2(212, 110)])
      pin(edit layout, :left, [vec2(172, 110)])
    }
    :rivals => {
      pin(
        edit layout,
        :left,
        List.filled_by(6, k => vec2(200, 114) + direction(F32(k) * tau / 6 + 0.3) * vec2(120, 80)),
      )
      pin(edit layout, :right, [vec2(200, 114), vec2(200, 114)])
      (layout.habit, layout.supply) = (:rectangle, 70)
    }
    :fence => {
      pin(edit layout, :right, [vec2(128, 112)])
      drop(edit layout, List.filled_by(13, k => vec2(188, 30 + F32(k) * (6 + F32(k) * 0.6))))
      drop(edit layout, List.filled_by(16, k => vec2(268, 112) + direction(F32(k) * tau / 16) * 30))
    }
    :triangles => {
      pin(edit layout, :right, [vec2(110, 64), vec2(232, 118), vec2(340, 176), vec2(60, 150)])
      pin(edit layout, :left, [vec2(140, 174), vec2(318, 76), vec2(214, 36)])
      layout.habit = :triangle
    }
    :bare => {}
  }

  layout
}

fn drop(edit layout: Layout, positions: [Vec2]) {
  for at in positions { layout.drop_speck(places.spot_near(at)) }
}

fn pin(edit layout: Layout, hand: Hand, positions: [Vec2]) {
  for at in positions { layout.pin(places.spot_near(at), hand) }
}

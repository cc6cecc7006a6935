// The page, which grows the crystal 60 times a second and draws it on each frame.
import browser
import gpu
import graphics
import ./rules/defects { Defect }
import ./rules/lattice { Spot }
import ./rules/layout { Layout }
import ./viewport { Viewport }
import ./world { World }

const tick_ms = 1000.0 / 60.0

const first_layout = Layout {
  defects: [
    Defect { spot: Spot { x: 200, y: 81 }, twist: 1, tint: 0 },
    Defect { spot: Spot { x: 520, y: 70 }, twist: -1, tint: 1 },
    Defect { spot: Spot { x: 370, y: 170 }, twist: -1, tint: 2 },
    Defect { spot: Spot { x: 620, y: 191 }, twist: 1, tint: 3 },
    Defect { spot: Spot { x: 130, y: 201 }, twist: 1, tint: 4 },
  ],
}

var screen: HTMLCanvasElement? = none
var has_gpu: Bool? = none

// A browser may take its GPU away, as after a long sleep, and then have none for a while.
task find_gpu {
  loop {
    @has_gpu = await gpu.start()
    if @has_gpu == true {
      await gpu.lost()
      @has_gpu = none
    }

    await sleep(2s)
  }
}

task play {
  run while @has_gpu == true and @screen is some(canvas)

  var world = World.new(first_layout)
  var last_frame = await Window.next_frame(), unspent = tick_ms / 4.0
  loop {
    now = await Window.next_frame()

    // Ticks are all the same length. A hidden tab gets no frames, so the gap is limited.
    unspent = min(unspent + now - last_frame, 4.25 * tick_ms)
    last_frame = now
    while unspent >= tick_ms {
      world.step(4)
      unspent -= tick_ms
    }

    graphics.resize_to_display(canvas)
    world.draw(canvas, Viewport().camera(F32(canvas.width) / F32(max(canvas.height, 1))))
  }
}

view Page() {
  <main>
    <canvas
      role="img"
      aria-label="Growth spirals on a crystal face"
      on.mount={@screen = element}
    ></canvas>
    if @has_gpu == false { <p>"This page needs WebGPU."</p> }
  </main>
}

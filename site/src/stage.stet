// The canvas. It grows the crystal 60 times a second, draws it and measures it.
import browser
import gpu
import graphics
import shading { vec2 }
import ./bench
import ./gauge
import ./picture/picture { Viewer }
import ./recorder
import ./survey
import ./tools
import ./touch
import ./world { World }

const tick_ms = 1000.0 / 60.0

// Numbers that changed on every frame couldn't be read.
const measure_ms = 250.0

pub var has_gpu: Bool? = none
var screen: HTMLCanvasElement? = none

// A browser may take its GPU away, as after a long sleep, and then have none for a while.
task find_gpu {
  loop {
    @has_gpu = await gpu.start()
    if @has_gpu == true {
      await gpu.lost()
      @has_gpu = none
      recorder.abandon(:lost_gpu)
      survey.start_over()
      gauge.start_over()
    }

    await sleep(2s)
  }
}

task play {
  run while @has_gpu == true and @screen is some(canvas)
  restart on bench.faces_cut

  survey.start_over()
  gauge.start_over()
  var world = World.new(bench.layout)
  world.set_clouds(bench.has_clouds)
  for _ in 0..bench.head_start { world.step(4) }

  var last_frame = await Window.next_frame(), last_measured = 0.0, unspent = tick_ms / 4.0
  loop {
    now = await Window.next_frame()
    world.follow(bench.layout)
    world.set_clouds(bench.has_clouds)
    if tools.take_puff(touch.tool, touch.pointer) is some(at) { world.puff(at) }

    // Ticks are all the same length. A hidden tab gets no frames, so the gap is limited.
    if not bench.is_paused { unspent = min(unspent + now - last_frame, 4.25 * tick_ms) }
    last_frame = now
    while unspent >= tick_ms {
      recorder.before_step(world)
      world.step(bench.pace)
      recorder.after_step(world, bench.pace)
      unspent -= tick_ms
    }

    draw(edit world, canvas)
    if now - last_measured >= measure_ms {
      measure(world)
      last_measured = now
    } else if gauge.is_behind {
      measure_ruler(world)
    }
  }
}

fn draw(edit world: World, canvas: HTMLCanvasElement) {
  graphics.resize_to_display(canvas)
  camera = touch.viewport.camera(vec2(F32(max(canvas.width, 1)), F32(max(canvas.height, 1))))
  reach = touch.tool.ring_around(touch.pointer)
  world.draw(canvas, Viewer { camera, reach, walk: survey.walk, ruler: gauge.ruler })
}

fn measure(world: World) {
  survey.add_up(world.census_of_rows(), bench.layout)
  if survey.walk is some(walk) {
    survey.count_loop(walk, world.layers_along(walk), bench.layout.defects)
  }

  measure_ruler(world)
}

fn measure_ruler(world: World) {
  ruler = gauge.ruler else return
  gauge.measure(ruler, ruler.heights_on(world.face), ruler.atoms_on(world.face), world.ticks)
}

pub view Stage() {
  <canvas
    role="img"
    aria-label="A crystal face, on which steps wind around defects into terraced hills"
    tabindex="0"
    on.mount={@screen = element}
    on.pointerdown={touch.press(event)}
    on.pointermove={touch.move(event)}
    on.pointerup={touch.lift(event)}
    on.pointercancel={touch.cancel(event)}
    on.pointerleave={touch.leave()}
    on.wheel={touch.turn_wheel(event)}
    on.keydown={touch.press_key(event)}
  ></canvas>
}

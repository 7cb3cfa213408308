// The page: it moves the garden on, and draws it on each frame.
import browser
import gpu
import graphics
import shading { vec2 }
import ./scene/day { Day }
import ./scene/framing { Framing }
import ./scene/scene

var screen: HTMLCanvasElement? = none
var has_gpu: Bool? = none

// A browser may take its GPU away, as after a long sleep, and then have none for a while.
task find_gpu {
  loop {
    @has_gpu = await gpu.start()
    if @has_gpu == true {
      await gpu.lost()
      @has_gpu = none
    }

    await sleep(2s)
  }
}

task play {
  run while @has_gpu == true and @screen is some(canvas)

  loop {
    seconds = F32(await Window.next_frame() / 1000.0)
    graphics.resize_to_display(canvas)
    framing = Framing { window: vec2(F32(canvas.width), F32(canvas.height)) }
    day = Day { week: shading.modulo(seconds + 14, 48), seconds, pixel: framing.scale() }
    scene.draw(canvas, framing.camera(), day)
  }
}

view Page() {
  <main>
    <canvas role="img" aria-label="A garden wall" on.mount={@screen = element}></canvas>
    if @has_gpu == false { <p>"This page needs WebGPU."</p> }
  </main>
}

// The page: it moves the garden on, and draws it on each frame.
import browser
import gpu
import graphics
import shading { vec2 }
import ./play
import ./scene/day { Day }
import ./scene/framing { Framing }
import ./scene/pose
import ./scene/scene

var screen: HTMLCanvasElement? = none
var has_gpu: Bool? = none

// A browser may take its GPU away, as after a long sleep, and then have none for a while.
task find_gpu {
  loop {
    @has_gpu = await gpu.start()
    if @has_gpu == true {
      await gpu.lost()
      @has_gpu = none
    }

    await sleep(2s)
  }
}

task animate {
  run while @has_gpu == true and @screen is some(canvas)

  var last_frame = await Window.next_frame()
  var twigs = pose.settled(play.limbs, Day { week: play.week(), seconds: 0, pixel: 0 })
  loop {
    now = await Window.next_frame()

    // A hidden tab gets no frames, so the gap is limited.
    seconds = F32(min(now - last_frame, 250.0) / 1000.0)
    last_frame = now
    elapsed = pose.Elapsed { seconds, weeks: play.pass_time(seconds) }

    graphics.resize_to_display(canvas)
    framing = Framing { window: vec2(F32(canvas.width), F32(canvas.height)) }
    day = Day { week: play.week(), seconds: F32(now / 1000.0), pixel: framing.scale() }
    twigs = pose.follow(twigs, play.limbs, day, elapsed)
    scene.draw(canvas, framing.camera(), day, play.garden.wires, twigs)
  }
}

view Page() {
  <main>
    <canvas role="img" aria-label="A garden wall" on.mount={@screen = element}></canvas>
    if @has_gpu == false { <p>"This page needs WebGPU."</p> }
  </main>
}

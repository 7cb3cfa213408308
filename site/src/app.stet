// The page: it moves the garden on, and draws it on each frame.
import browser
import graphics
import shading { vec2 }
import extra/undo { History }
import widgets/toasts { ToastList }
import widgets/tooltips { Tooltips }
import ./aim as aiming
import ./commands { Help, Question }
import ./hand
import ./hint { Hint }
import ./keeping
import ./keyboard
import ./panels { Almanac, SapLedger }
import ./picture { Display, WebGpu }
import ./play
import ./plot
import ./pointer
import ./rules/garden { Garden }
import ./scene/pose { Elapsed }
import ./scene/scene
import ./scene/stage { Stage }
import ./toolbar { Toolbar }
import ./viewport

// The garden changes only by a move or a week, which keep its laws, or else is swapped for another.
// These cover every handler and task, and plot.stet and play.stet say what each function here does.
claim never uses Garden.make except [plot.make, plot.tend, plot.showpiece]
claim never uses Garden.pass_week except [plot.pass_week, plot.showpiece]
claim never uses Garden.new except [plot.plant, plot.showpiece]
claim never uses plot.showpiece except [plot.opening_garden]
claim never uses History.undo except [plot.undo]
claim never uses History.redo except [plot.redo]
claim never uses plot.make except [play.make]
claim never uses play.make except [pointer.lift, keyboard.confirm, commands.do_job]
claim never uses commands.do_job except [commands.obey]
claim never uses plot.tend except [play.let_gardener_do]
claim never uses play.let_gardener_do except [play.pass_time]
claim never uses plot.pass_week except [play.end_week]
claim never uses play.end_week except [play.pass_time]
claim never uses play.pass_time except [advance]

// Only a button or a key swaps the garden, and `obey` says which.
claim never uses plot.plant except [commands.obey]
claim never uses plot.undo except [commands.obey]
claim never uses plot.redo except [commands.obey]

// The browser's storage is written in one place.
claim never uses Storage.set except [keeping.keep]

// Praise is for finishing, which only a move or the passing of time can do.
claim never uses toasts.show except [play.praise, keeping.warn]
claim never uses play.praise except [play.make, play.pass_time]

// Another tree uses the same numbers for other joints, so no wood is held across a swap.
claim before plot.plant(_) { hand.let_go called }
claim before plot.undo() { hand.let_go called }
claim before plot.redo() { hand.let_go called }

with Display = WebGpu {}

var screen: HTMLCanvasElement? = none

// The visitor's own aim comes first, and otherwise the head gardener's is shown.
live aim = if hand.aim is none and play.is_tended and play.job is some(job) {
  aiming.of_move(plot.garden, play.limbs, job.move)
} else {
  hand.aim
}

// The ring points out the next job, unless a move is being shown.
live ringed = if @aim is none { play.job } else { none }

task animate {
  run while picture.is_shown and @screen is some(canvas)

  :at(first_frame) = await Display.next_frame() else return
  var last_frame = first_frame
  var stage = Stage(play.limbs, play.week())
  var swaps_seen = play.swaps
  loop {
    :at(now) = await Display.next_frame() else return
    if replace(edit swaps_seen, play.swaps) != play.swaps { stage.swap(play.limbs, play.week()) }

    // A hidden tab gets no frames, so the gap is limited.
    seconds = F32(min(now - last_frame, 250.0) / 1000.0)
    last_frame = now
    advance(edit stage, canvas, seconds)
    scene.draw(canvas, viewport.framing.camera(), stage, plot.garden, @aim, @ringed)
  }
}

fn advance(edit stage: Stage, canvas: HTMLCanvasElement, seconds: F32) {
  // A frame never swaps the garden.
  claim never uses plot.plant
  claim never uses plot.undo
  claim never uses plot.redo

  graphics.resize_to_display(canvas)
  viewport.fit(vec2(F32(canvas.client_width), F32(canvas.client_height)), seconds)
  pixel = viewport.framing.camera().size.x / F32(max(canvas.width, 1))
  weeks = if commands.is_in_dialog { 0 } else { play.pass_time(seconds * hand.pace()) }
  dusk: F32 = if play.shows_signal { 1 } else if hand.aim is not none { 0.7 } else { 0 }
  stage.pass_time(play.week(), seconds, pixel, dusk)

  // A shoot that's being dragged bends with the hand, before it has been tied or untied.
  if hand.aim is some(drag) and drag.intent is :tie(_) | :untie | :pull | :strain {
    stage.follow(drag.after, Elapsed { seconds, weeks }, held: drag.pulled_shoot())
  } else {
    stage.follow(play.limbs, Elapsed { seconds, weeks })
  }

  stage.hold_secateurs(@aim, seconds)
}

view Page() {
  <main class="light" on.keydown={commands.press(event)}>
    <canvas
      role="img"
      aria-label="A pear tree on a garden wall. Click its wood to cut or notch it, or drag a green shoot onto a wire or off it. The help lists the keys."
      class.aiming={hand.aim is not none}
      class.notching={hand.tool is :knife}
      on.mount={@screen = element}
      on.pointerdown={pointer.press(event, panels.cover())}
      on.pointermove={pointer.move(event, panels.cover())}
      on.pointerup={pointer.lift(event, panels.cover())}
      on.pointerleave={pointer.leave()}
      on.pointercancel={pointer.cancel(event)}
      on.wheel.prevent={pointer.wheel(event)}
    ></canvas>
    <Almanac/>
    <SapLedger/>
    <div class="clearing"></div>
    <div class="bench"><Hint/><Toolbar/></div>
    if picture.has_gpu == false {
      <p class="panel no-gpu">"This garden needs a browser with WebGPU."</p>
    }
    <Question/>
    <Help/>
    <Tooltips/>
    <ToastList/>
  </main>
}

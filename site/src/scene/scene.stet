// Draws the garden, from the back to the front.
import browser
import gpu
import graphics { Frame, Texture }
import shading { Camera2d, Vec2, black, direction, transparent }
import ../aim { Aim }
import ../rules/garden { Garden }
import ../rules/job { Job }
import ./backdrop
import ./border
import ./cast { Cast }
import ./day { Day }
import ./marks { Mark }
import ./pears
import ./stage { Stage }
import ./tools
import ./visitors

// `aim` is the move that's being thought about, and `ringed` is a job to point out.
pub fn draw(
  canvas: HTMLCanvasElement,
  camera: Camera2d,
  stage: Stage,
  garden: Garden,
  aim: Aim?,
  ringed: Job?,
) {
  day = stage.day
  var cast = Cast {}, lights = List<Mark>()
  cast.add_wires(garden.wires)
  border.add_to(edit cast, day, camera)
  pears.add_basket(edit cast.props, day)
  stage.add_to(edit cast, edit lights, garden.last_crop)
  if aim is some(planned) and planned.intent is :notch | :refused(_) {
    tools.add_knife(edit cast.props, stage.twigs[planned.place])
  }

  visitors.add_to(edit cast, day)
  visitors.add_snow(edit lights, day, camera)

  // The signal is shown as it would be after the move.
  if day.dusk > 0.01 {
    limbs = aim?.after else stage.twigs.map(twig => twig.limb)
    marks.add_signal(edit lights, stage.twigs, limbs, min(day.dusk * 1.6, 1))
  }

  if aim is some(planned) { marks.add_aim(edit lights, stage.twigs, planned, day) }
  if ringed is some(job) { tools.add_ring(edit lights, job, day) }
  paint(canvas, camera, day, cast, lights)
}

fn paint(canvas: HTMLCanvasElement, camera: Camera2d, day: Day, cast: Cast, lights: [Mark]) {
  var frame = Frame.new(canvas)
  layer = frame.render_to_texture(frame.width, frame.height, transparent, (edit pass) => {
    pass.camera = camera
    cast.draw(edit pass, day)
  })

  shadows = cast_shadows(edit frame, layer, camera, day)
  frame.render_to_screen(black, (edit pass) => {
    pass.camera = camera
    pass.fill(pixel => {
      shadow = pixel.sample(shadows, pixel.uv).a
      behind = day.dimmed(backdrop.color_at(day, pixel.position_2d(), shadow))
      front = pixel.sample(layer, pixel.uv)
      behind * (1 - front.a) + front.rgb() * (1 - day.dusk * 0.35)
    })

    pass.draw_quads(
      gpu.Buffer.of(lights),
      :alpha,
      mark => mark.quad(day),
      (pixel, mark) => mark.color_at(pixel, day),
    )
  })
}

const shadow_samples = 12

// Turning by this much each time spreads samples evenly around a point.
const golden_angle: F32 = 2.4

// A blurred copy of the layer's outline, moved away from the sun.
fn cast_shadows(edit frame: Frame, layer: Texture, camera: Camera2d, day: Day) -> Texture {
  (width, height) = (max(frame.width / 2, 1), max(frame.height / 2, 1))
  frame.render_to_texture(width, height, transparent, (edit pass) => {
    pass.fill_with_alpha(:replace, pixel => {
      var cover: F32 = 0
      for k in 0..shadow_samples {
        blur = direction(F32(k) * golden_angle) * (0.004 + F32(k) * 0.001)
        cover += pixel.sample(layer, pixel.uv + (blur - day.shadow_offset()) / camera.size).a
      }

      black.with_alpha(cover / F32(shadow_samples))
    })
  })
}

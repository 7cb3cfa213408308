// Draws the garden, from the back to the front.
import browser
import gpu
import graphics { Frame, RenderPass, Texture }
import shading { Camera2d, Vec2, black, direction, transparent }
import ../rules/wire { Wire }
import ./backdrop
import ./day { Day }
import ./pose { Twig }
import ./stems { Stem }

// The things that stand in front of the wall, sorted by the shader that draws them.
data Cast { wires: List<Stem> = [], stems: List<Stem> = [] }

fn Cast.add_twigs(edit self, twigs: [Twig], opacity: F32) {
  // The thickest wood goes on last, and covers the joins.
  for twig in reverse twigs {
    stems.add_wood(edit @stems, twig, base_radius(twigs, twig), opacity)
  }

  for twig in twigs { stems.add_details(edit @stems, twig, opacity) }
}

// A joint tapers from its parent's thickness, and the trunk flares at the ground.
fn base_radius(twigs: [Twig], twig: Twig) -> F32 {
  below = twig.limb.parent else return twig.look.radius * 1.35
  min(twigs[below].look.radius, twig.look.radius * 1.3)
}

fn Cast.draw(self, edit pass: RenderPass, day: Day) {
  draw_stems(edit pass, @wires, day)
  draw_stems(edit pass, @stems, day)
}

fn draw_stems(edit pass: RenderPass, list: [Stem], day: Day) {
  pass.draw_quads(
    gpu.Buffer.of(list),
    :alpha,
    stem => stem.quad(day),
    (pixel, stem) => stem.color_at(pixel, day),
  )
}

pub fn draw(canvas: HTMLCanvasElement, camera: Camera2d, day: Day, wires: [Wire], twigs: [Twig]) {
  var cast = Cast {}
  for wire in wires { stems.add_wire(edit cast.wires, wire) }
  cast.add_twigs(twigs, 1)

  var frame = Frame.new(canvas)
  layer = frame.render_to_texture(frame.width, frame.height, transparent, (edit pass) => {
    pass.camera = camera
    cast.draw(edit pass, day)
  })

  shadows = cast_shadows(edit frame, layer, camera, day)
  frame.render_to_screen(black, (edit pass) => {
    pass.camera = camera
    pass.fill(pixel => {
      shadow = pixel.sample(shadows, pixel.uv).a
      behind = day.dimmed(backdrop.color_at(day, pixel.position_2d(), shadow))
      front = pixel.sample(layer, pixel.uv)
      behind * (1 - front.a) + front.rgb()
    })
  })
}

const shadow_samples = 12

// Turning by this much each time spreads samples evenly around a point.
const golden_angle: F32 = 2.4

// A blurred copy of the layer's outline, moved away from the sun.
fn cast_shadows(edit frame: Frame, layer: Texture, camera: Camera2d, day: Day) -> Texture {
  (width, height) = (max(frame.width / 2, 1), max(frame.height / 2, 1))
  frame.render_to_texture(width, height, transparent, (edit pass) => {
    pass.fill_with_alpha(:replace, pixel => {
      var cover: F32 = 0
      for k in 0..shadow_samples {
        blur = direction(F32(k) * golden_angle) * (0.004 + F32(k) * 0.001)
        cover += pixel.sample(layer, pixel.uv + (blur - day.shadow_offset()) / camera.size).a
      }

      black.with_alpha(cover / F32(shadow_samples))
    })
  })
}

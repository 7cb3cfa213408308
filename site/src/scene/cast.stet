// The things that stand in front of the wall, sorted by the shader that draws them.
import gpu
import graphics { RenderPass }
import ../rules/garden { Crop }
import ../rules/wire { Wire }
import ./blossom { Flower }
import ./day { Day }
import ./leaves { Leaf }
import ./pears { Pear }
import ./pose { Twig }
import ./stems { Stem }

// The fields are in the order that they're drawn. Leaves go behind the wood, to keep its shape
// clear.
pub data Cast {
  wires: List<Stem> = [],
  leaves: List<Leaf> = [],
  wood: List<Stem> = [],
  flowers: List<Flower> = [],
  pears: List<Pear> = [],
  props: List<Stem> = [],
}

pub fn Cast.add_wires(edit self, wires: [Wire]) {
  for wire in wires { stems.add_wire(edit @wires, wire) }
}

// At dusk the foliage fades, so that the signal and the buds can be seen.
fn foliage_opacity(day: Day) -> F32 { 1 - day.dusk * 0.75 }

pub fn Cast.add_crop(edit self, crop: Crop, twigs: [Twig], day: Day) {
  pears.add_crop(edit @pears, crop, twigs, day, foliage_opacity(day))
}

pub fn Cast.add_twigs(edit self, twigs: [Twig], day: Day, opacity: F32) {
  // The thickest wood goes on last, and covers the joins.
  for twig in reverse twigs { stems.add_wood(edit @wood, twig, opacity) }

  foliage = opacity * foliage_opacity(day)
  for twig in twigs {
    stems.add_details(edit @wood, twig, opacity)
    leaves.add_leaves(edit @leaves, twig, day, foliage)
    blossom.add_blossom(edit @flowers, edit @leaves, twig, day, foliage)
    pears.add_pear(edit @pears, twig, day, foliage)
  }
}

pub fn Cast.draw(self, edit pass: RenderPass, day: Day) {
  draw_stems(edit pass, @wires, day)
  pass.draw_quads(
    gpu.Buffer.of(@leaves),
    :alpha,
    leaf => leaf.quad(),
    (pixel, leaf) => leaf.color_at(pixel, day),
  )
  draw_stems(edit pass, @wood, day)
  pass.draw_quads(
    gpu.Buffer.of(@flowers),
    :alpha,
    flower => flower.quad(),
    (pixel, flower) => flower.color_at(pixel, day),
  )
  pass.draw_quads(
    gpu.Buffer.of(@pears),
    :alpha,
    pear => pear.quad(),
    (pixel, pear) => pear.color_at(pixel, day),
  )
  draw_stems(edit pass, @props, day)
}

fn draw_stems(edit pass: RenderPass, list: [Stem], day: Day) {
  pass.draw_quads(
    gpu.Buffer.of(list),
    :alpha,
    stem => stem.quad(day),
    (pixel, stem) => stem.color_at(pixel, day),
  )
}

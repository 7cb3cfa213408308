import ../rules/garden { Garden }
import ../rules/gardens { tended, tied_to, untying }
import ../rules/limbs { lay_out }
import ./pose

// Where each piece of twine is drawn.
fn twine_on(garden: Garden) -> List<Vec2> {
  var stems = List<Stem>()
  day = Day { week: 16, seconds: 0, pixel: 0.01 }
  for twig in pose.settled(lay_out(garden.tree.trunk), day) { add_details(edit stems, twig, 1) }
  stems.filter(stem => stem.color == twine).map(stem => stem.from.mix(stem.to, 0.5))
}

test "no twine is drawn on an arm that's untied, and the rest is where it was" {
  var garden = tended(:ladder, 0, 16)
  arm = tied_to(garden, garden.wires[1])
  before = twine_on(garden)
  elsewhere = before.filter(at => arm.all(limb => limb.distance(at) > 0.001))
  garden.make(untying(garden, arm[0]))
  expect 0 < elsewhere.size < before.size and twine_on(garden) == elsewhere
}

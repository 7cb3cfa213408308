import ../aim as aiming
import ../rules/garden { Garden }
import ../rules/gardener
import ../rules/limbs { find, lay_out }
import ../rules/pattern { Pattern }
import ../rules/tree { Move }
import ./pose

// A cut, or for an odd `choice`, a tie of any soft shoot that there is.
fn any_move(garden: Garden, limbs: [Limb], choice: Int) -> Move {
  soft = limbs.filter(limb => not limb.wood.is_hard)
  if choice % 2 == 0 or soft.is_empty() {
    return :cut(limbs[1 + choice / 2 % (limbs.size - 1)].wood.id)
  }

  :tie(limbs[soft[choice / 2 % soft.size].shoot].wood.id, garden.wires[choice % garden.wires.size])
}

fn centers(marks: [Mark], shape: Shape, color: Rgb) -> List<Vec2> {
  marks
    .filter(mark => mark.shape == shape and mark.color == color and mark.from == mark.to)
    .map(mark => mark.to)
}

test "a preview lights just the buds that the move goes on to wake, and the wood that it takes" (
  pattern: Pattern,
  seed: u16,
  weeks: u8,
  choice: u16,
) {
  var garden = Garden(pattern, seed)
  gardener.tend(edit garden, weeks)
  (limbs, day) = (lay_out(garden.tree.trunk), Day { week: 0, seconds: 0, pixel: 0.01 })
  (twigs, move) = (pose.settled(limbs, day), any_move(garden, limbs, choice))
  aim = aiming.of_move(garden, limbs, move) else panic("there's no such joint")
  var of_aim = List<Mark>(), of_signal = List<Mark>()
  add_aim(edit of_aim, twigs, aim, day)
  add_signal(edit of_signal, twigs, aim.after, 1)

  garden.make(move)
  left = lay_out(garden.tree.trunk)
  awake = twigs.filter(twig => find(left, twig.id()) is some(k) and left[k].side is :tip(_))
  woken = awake.filter(twig => twig.limb.side is not :tip(_)).map(twig => twig.bud())
  expect centers(of_aim, :ring, waking_green) == woken
  expect centers(of_aim, :glow, waking_green) == woken
  expect centers(of_signal, :glow, waking_green) == awake.map(twig => twig.bud())

  lost = twigs.filter(twig => find(left, twig.id()) is none)
  expect of_aim.filter(mark => mark.color == doomed_red).map(mark => mark.to)
    == lost.map(twig => twig.to)
}

import ../aim as aiming
import ../rules/garden { Garden }
import ../rules/gardens { bare_bud, bud_near, notched_ladder, shoot_near, tended, upright_leader }
import ../rules/limbs { find, lay_out }
import ../rules/meddling { Slip, move_of }
import ../rules/pattern { Pattern }
import ../rules/tree { Move }
import ./pose

fn centers(marks: [Mark], shape: Shape, color: Rgb) -> List<Vec2> {
  marks
    .filter(mark => mark.shape == shape and mark.color == color and mark.from == mark.to)
    .map(mark => mark.to)
}

test "a preview lights just the buds that the move goes on to wake, and the wood that it takes" (
  pattern: Pattern,
  seed: u16,
  weeks: u8,
  joint: u16,
  wire: u8,
) {
  garden = tended(pattern, seed, weeks)
  for slip in [Slip.cut(joint), :notch(joint), :tie_anywhere(joint, wire), :untie(joint)] {
    expect_lit_as_made(garden, move_of(garden, slip) else continue)
  }
}

test "the preview of an untying lights the bud that it goes on to wake" {
  (garden, move) = upright_leader()
  expect_lit_as_made(garden, move)
}

fn expect_lit_as_made(take garden: Garden, move: Move) {
  (limbs, day) = (lay_out(garden.tree.trunk), Day { week: 0, seconds: 0, pixel: 0.01 })
  twigs = pose.settled(limbs, day)
  aim = aiming.of_move(garden, limbs, move) else panic("there's no such joint")
  var of_aim = List<Mark>(), of_signal = List<Mark>()
  add_aim(edit of_aim, twigs, aim, day)
  add_signal(edit of_signal, twigs, aim.after, 1)

  garden.make(move)
  left = lay_out(garden.tree.trunk)
  awake = twigs.filter(twig => find(left, twig.id()) is some(k) and left[k].side is :tip(_))
  woken = awake.filter(twig => twig.limb.side is not :tip(_)).map(twig => twig.bud())
  expect centers(of_aim, :ring, waking_green) == woken
  expect centers(of_aim, :glow, waking_green) == woken
  expect centers(of_signal, :glow, waking_green) == awake.map(twig => twig.bud())

  lost = twigs.filter(twig => find(left, twig.id()) is none)
  expect of_aim.filter(mark => mark.color == doomed_red).map(mark => mark.to)
    == lost.map(twig => twig.to)
}

test "a cut's preview rings the joint that it leaves a fruit bud on, and no other" {
  week = each(12, 16)
  garden = notched_ladder(bare_bud, week)
  (limbs, day) = (lay_out(garden.tree.trunk), Day { week: 0, seconds: 0, pixel: 0.01 })
  twigs = pose.settled(limbs, day)
  aim = aiming.of_move(garden, limbs, :cut(shoot_near(garden, bare_bud)[0].wood.id))
    else panic("there's no such joint")
  var lit = List<Mark>()
  add_aim(edit lit, twigs, aim, day)
  stub = twigs.filter(twig => week == 16 and twig.id() == bud_near(garden, bare_bud).wood.id)
  expect centers(lit, :ring, fruiting_pink) == stub.map(twig => twig.bud())
}

import ../rules/garden { Garden }
import ../rules/gardener
import ../rules/gardens { neglected }
import ../rules/limbs { lay_out }

test "hardened wood is drawn just where the rules have it, and only loose shoots sway" {
  var garden = Garden(:fan, 0), twigs = List<Twig>(), most_sway: F32 = 0
  for frame in 0..70 * 30 {
    if frame % 30 == 0 { gardener.tend(edit garden, 1) }
    day = Day { week: F32(garden.date.week), seconds: F32(frame) / 30, pixel: 0.01 }
    elapsed = Elapsed { seconds: 1.0 / 30.0, weeks: 1.0 / 30.0 }
    twigs = follow(twigs, lay_out(garden.tree.trunk), day, elapsed)
    for twig in twigs.filter(twig => twig.look.age > 4) {
      drift = (twig.to - twig.limb.to).length()
      if twig.look.hardness == 1 { expect drift < 0.001 } else { most_sway = max(most_sway, drift) }
    }
  }

  expect most_sway > 0.005
}

test "a free shoot doesn't sway while it's held" {
  limbs = lay_out(neglected(:ladder, 0, 11).tree.trunk)
  (day, leader) = (Day { week: 11, seconds: 1, pixel: 0.01 }, 11)
  for held in [some(leader), none] {
    twigs = follow(settled(limbs, day), limbs, day, Elapsed { seconds: 0, weeks: 0 }, held: held)
    is_still =
      twigs.all(twig => twig.limb.shoot != leader or (twig.to - twig.limb.to).length() < 0.0001)
    expect is_still == (held is not none)
  }
}

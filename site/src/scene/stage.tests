import ../rules/calendar { harvest, weeks_per_year }
import ../rules/garden { Garden }
import ../rules/gardener
import ../rules/limbs { lay_out }

fn pears_shown(stage: Stage) -> Int {
  var shown = Cast {}, lights = List<Mark>()
  stage.add_to(edit shown, edit lights)
  shown.pears.count(pear => pear.opacity == 1)
}

test "no cut takes picked pears out of the basket" (seed: u16, joint: u8, frames: u8) {
  var garden = Garden(:ladder, seed)
  gardener.tend(edit garden, 2 * weeks_per_year + harvest - 1)
  var stage = Stage(lay_out(garden.tree.trunk), F32(harvest + 4))
  garden.pass_week()
  expect pears_shown(stage) == garden.last_crop.pears > 0

  garden.make(:cut(stage.twigs[joint % stage.twigs.size].id()))
  for _ in 0..=frames % 4 {
    stage.pass_time(F32(harvest + 4), 1, 0.005, 0)
    stage.follow(lay_out(garden.tree.trunk), Elapsed { seconds: 1, weeks: 0 })
    expect pears_shown(stage) == garden.last_crop.pears
  }
}

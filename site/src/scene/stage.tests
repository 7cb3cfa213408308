import ../rules/calendar { harvest, midwinter, weeks_per_year }
import ../rules/garden { Garden }
import ../rules/gardens { tended }
import ../rules/limbs { lay_out }
import ../rules/pattern { Pattern }

fn pears_shown(stage: Stage, garden: Garden) -> Int {
  var shown = Cast {}, lights = List<Mark>()
  stage.add_to(edit shown, edit lights, garden.last_crop)
  shown.pears.count(pear => pear.opacity == 1)
}

test "no cut takes picked pears out of the basket" (seed: u16, joint: u8, frames: u8) {
  var garden = tended(:ladder, seed, 2 * weeks_per_year + harvest - 1)
  var stage = Stage(lay_out(garden.tree.trunk), F32(harvest + 4))
  garden.pass_week()
  expect pears_shown(stage, garden) == garden.last_crop.pears.size > 0

  garden.make(:cut(stage.twigs[joint % stage.twigs.size].id()))
  for _ in 0..=frames % 4 {
    stage.pass_time(F32(harvest + 4), 1, 0.005, 0)
    stage.follow(lay_out(garden.tree.trunk), Elapsed { seconds: 1, weeks: 0 })
    expect pears_shown(stage, garden) == garden.last_crop.pears.size
  }
}

fn pears_in_basket(stage: Stage, garden: Garden) -> Int {
  var shown = Cast {}, lights = List<Mark>()
  stage.add_to(edit shown, edit lights, garden.last_crop)
  shown.pears.count(pear => pear.opacity > 0 and (pear.stalk - vec2(2.1, 0.1)).length() < 0.3)
}

// `swap` is how Undo and Redo show a garden, and `open` is how a page that has just loaded does.
type Event = week | cut(u8) | swap | open
type Events = List<Event> where it.size <= 12

test "the basket holds that year's crop and no other, however the week was come to" (
  pattern: Pattern,
  seed: u16,
  events: Events,
) {
  set_time_limit(5m)
  var garden = tended(pattern, seed, 3 * weeks_per_year + harvest - 2)
  var stage = Stage(lay_out(garden.tree.trunk), F32(garden.date.week))

  // Pears that are watched take three weeks to be picked.
  var is_picking = false
  for event in List.filled(each(0, 2, 5), Event.week) + events {
    match event {
      :week => garden.pass_week()
      :cut(k) => garden.make(:cut(stage.twigs[k % stage.twigs.size].id()))
      :swap => stage.swap(lay_out(garden.tree.trunk), F32(garden.date.week))
      :open => stage = Stage(lay_out(garden.tree.trunk), F32(garden.date.week))
    }

    week = garden.date.week
    if week >= midwinter { return }
    if event is :week and week == harvest { is_picking = true }
    if event is :swap | :open or week == harvest + 3 { is_picking = false }

    stage.pass_time(F32(week), 1, 0.005, 0)
    stage.follow(lay_out(garden.tree.trunk), Elapsed { seconds: 1, weeks: 1 })
    crop = if week < harvest { 0 } else { garden.last_crop.pears.size }
    held = pears_in_basket(stage, garden)
    expect held == crop or (is_picking and held < crop)
  }
}

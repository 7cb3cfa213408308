import shading { Vec2, vec2 }
import ./aim as aiming
import ./rules/gardens {
  bare_bud, bud_near, ladder_without_an_arm, notched_ladder, old_ladder, run_weeks, shoot_base,
  shoot_near, tended, tied_down, untying, upright_leader,
}
import ./rules/tree { Move }
import ./rules/limbs { lay_out }
import ./rules/pattern { Pattern }

test "a cut is described by what falls, what wakes and why" {
  garden = Garden(:ladder, 0)
  limbs = lay_out(garden.tree.trunk)
  note = about_aim(aiming.of_move(garden, limbs, :cut(8)) else panic("no aim"), limbs, garden.date)
  expect note.headline == "A cut here takes 24 cm of wood, and wakes 3 buds."
  expect note.detail
    == "The bud below would hear a signal of 0, and wakes under {limbs[7].wood.threshold}."
}

test "a cut at the foot of a fruiting tree counts every pear" {
  garden = tended(:ladder, 0, 3 * 48 + 20)
  limbs = lay_out(garden.tree.trunk)
  pears = garden.tree.trunk.pears().size
  note = about_aim(aiming.of_move(garden, limbs, :cut(1)) else panic("no aim"), limbs, garden.date)
  expect pears > 1
  expect note.headline
    == "A cut here takes {(limbs.size - 1) * 8} cm of wood and {pears} pears, and wakes 1 bud."
}

test "a wire's slope says whether it will fruit" {
  wires = Garden(:fan, 0).wires
  expect about_slope(wires[1]).starts_with("Leaning")
    and about_slope(wires[4]).starts_with("Leaning")
  expect about_slope(wires[0]).starts_with("Upright")
    and about_slope(wires[9]).starts_with("Upright")
}

test "a bud is only said to be due if that's sure" {
  forecast = Forecast { wire: Garden(:ladder, 0).wires[0], bud: 5, year: 9, is_sure: true }
  expect about_waiting(forecast).headline.ends_with("which is due to wake in year 9.")
  expect about_waiting(Forecast { ..forecast, is_sure: false }).headline
    .ends_with("which may wake in year 9.")
}

test "pears that were cut off aren't said to have starved" {
  var garden = tended(:ladder, 0, 3 * 48 + calendar.harvest - 1)
  garden.make(:cut(1))
  garden.pass_week()
  expect about_season(garden) == "This year’s pears were cut off before the harvest."
}

test "a bud that's awake already isn't said to wake" {
  var garden = Garden(:ladder, 0)
  garden.make(:cut(3))
  limbs = lay_out(garden.tree.trunk)
  note = about_aim(aiming.of_move(garden, limbs, :cut(2)) else panic("no aim"), limbs, garden.date)
  expect note.headline == "A cut here takes 8 cm of wood, and wakes no buds."
  expect note.detail == "The bud below is already awake, and would carry on."
}

test "the figures for the bud below a cut say whether that cut wakes it" (
  pattern: Pattern,
  seed: u16,
  weeks: u8,
) {
  garden = tended(pattern, seed, weeks / 2)
  limbs = lay_out(garden.tree.trunk)
  for limb in limbs {
    below = limb.parent else continue
    aim = aiming.of_move(garden, limbs, :cut(limb.wood.id)) else panic("no aim")
    figures = about_aim(aim, limbs, garden.date).detail.replace(",", "").replace(".", "")
    [signal, threshold] = figures.words().list().filter_map(word => word.to_int()) else continue
    expect (signal < threshold) == aim.woken.has(limbs[below].wood.id)
  }
}

// Decades of neglect make a thicket, whose pears get little sap or none.
test "the harvest is described by what became of that summer's pears" (
  seed: u16,
  years_tended: u8,
  years_neglected: u8,
  cut: u8?,
) {
  set_time_limit(10m)
  var garden = tended(:ladder, seed, Int(years_tended % 4) * 48)
  run_weeks(edit garden, Int(years_neglected % 32) * 48 + calendar.sap_starts)
  expect about_season(garden).starts_with("The sap is rising") == (garden.sap.rising > 0)

  run_weeks(edit garden, calendar.harvest - 1 - calendar.sap_starts)
  (grown, limbs) = (garden.tree.trunk.pears(), lay_out(garden.tree.trunk))
  if cut is some(k) { garden.make(:cut(limbs[k % 8].wood.id)) }
  left = garden.tree.trunk.pears()
  ripe = left.count(pear => pear.sap >= 15)

  garden.pass_week()
  line = about_season(garden)
  expect line.starts_with("The harvest is {ripe} pear") == (ripe > 0)
  expect line.contains("starved") == (ripe == 0 and not left.is_empty())
  expect line.contains("cut off") == (left.is_empty() and grown.any(pear => pear.sap > 0))
}

fn note_on(garden: Garden, move: Move, by: Means = :pointer) -> Note {
  limbs = lay_out(garden.tree.trunk)
  about_aim(aiming.of_move(garden, limbs, move) else panic("no aim"), limbs, garden.date, by)
}

test "untying is described by how to do it, and by any bud that it wakes" {
  garden = tied_down()
  expect note_on(garden, untying(garden, shoot_near(garden, shoot_base)[0])) == Note {
    headline: "Let go to untie it.",
    detail: "It will curl toward the light, and no longer fill its wire.",
  }

  (upright, move) = upright_leader()
  expect note_on(upright, move, :keys) == Note {
    headline: "Press X to untie it.",
    detail: "It will no longer fill its wire, and 1 bud will wake.",
  }
}

fn notch_near(garden: Garden, at: Vec2) -> Move { :notch(bud_near(garden, at).wood.id) }

test "a notch is described by what its bud hears, would hear and wakes under" {
  garden = old_ladder()
  expect note_on(garden, notch_near(garden, bare_bud)) == Note {
    headline: "A notch here wakes this bud.",
    detail: "It hears a signal of 466, would hear 23, and wakes under 196.",
  }

  cut = ladder_without_an_arm()
  expect note_on(cut, notch_near(cut, vec2(0, 0.48))) == Note {
    headline: "A notch here leaves this bud asleep.",
    detail: "It hears a signal of 2,878, would hear 143, and wakes under 20.",
  }
}

test "the line says why a bud can't be notched" {
  var garden = ladder_without_an_arm()
  (scar, below) = (notch_near(garden, vec2(0, 0.48)), notch_near(garden, vec2(0, 0.4)))
  for move in [scar, below] { garden.make(move) }
  expect note_on(garden, scar).headline.starts_with("This bud is notched already.")
  expect note_on(garden, below).headline.starts_with("This bud is awake already")

  run_weeks(edit garden, 4)
  expect note_on(garden, below).headline.starts_with("This bud has a shoot already")
  shoot = garden.tree.next_id - 1
  expect note_on(garden, :notch(shoot)).headline.starts_with("This wood is too soft to notch")
}

test "the line says what shoots are being left to grow for" {
  expect about_awaiting_pruning(Date { week: 15 }).headline.ends_with("grow until July.")
  expect about_awaiting_pruning(Date { week: 16 }).headline.ends_with("grow to 24 cm.")
}

fn cut_of_shoot(garden: Garden, at: Vec2, joint: Int = 0) -> Move {
  :cut(shoot_near(garden, at)[joint].wood.id)
}

test "a cut's preview promises a fruit bud, or names the months to cut in, to a finger too" {
  (week, length, detail) = each(
    (8, 8, "To leave a fruit bud, cut it in July or August, once it’s 24 cm long."),
    (12, 24, "To leave a fruit bud, cut it in July or August instead."),
    (16, 40, "It leaves a fruit bud, which becomes a spur in November."),
    (24, 64, "It’s too late for a fruit bud, which takes a cut in July or August."),
  )

  garden = notched_ladder(bare_bud, week)
  note = note_on(garden, cut_of_shoot(garden, bare_bud))
  expect note.headline.starts_with("A cut here takes {length} cm of wood") and note.detail == detail
  expect note_on(garden, cut_of_shoot(garden, bare_bud), :tap).detail
    == "{detail} Tap it again to cut."
}

test "a July cut that's too short for a fruit bud says how long it should be" {
  var garden = notched_ladder(bare_bud, calendar.july)
  garden.make(cut_of_shoot(garden, bare_bud, 2))
  expect note_on(garden, cut_of_shoot(garden, bare_bud)).detail.ends_with("once it’s 24 cm long.")
}

test "no fruit bud is spoken of farther out on a shoot, or on the trunk" {
  (at, joint) = each((bare_bud, 1), (vec2(0, 1.76), 0))
  garden = notched_ladder(at, calendar.july)
  expect note_on(garden, cut_of_shoot(garden, at, joint)).detail
    == "It’s still soft, so you could drag it onto a wire instead."
}

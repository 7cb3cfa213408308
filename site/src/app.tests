import shading { Vec2 }
import test_tabs { BrowserTab, TestColor, becomes_true, wait }
import ./plot
import ./rules/gardener
import ./rules/gardens {
  finished, july_ladder, pruned_ladder, run_until, shoot_base, shoot_near, spur_count, tied_down,
  tied_to,
}
import ./rules/kept
import ./rules/limbs { lay_out }
import ./helpers {
  click_at, color, is_bark, is_brick, is_green, kept_garden, look, look_away, open_garden, point,
  pull, shows, text,
}

with test_tabs

test "a hover shows what would fall and what would wake, a click cuts, and Undo takes it back" {
  set_time_limit(1h)
  tab = open_garden()
  tab.click("Ladder")
  (top, cut) = (vec2(0, 0.84), vec2(0, 0.68))
  look(tab)
  expect is_bark(color(tab, top)) and is_brick(color(tab, vec2(0.3, 0.84)))
  look_away(tab)

  point(tab, cut)
  wait(1s)
  look(tab)
  doomed = color(tab, top)
  expect doomed.r > 170 and doomed.g < 110
  for y in [0.64, 0.56, 0.48] { expect color(tab, vec2(0, F32(y))).g > 170 }

  // Of all the buds, only the three below the cut and the lowest are lit as waking.
  expect text(tab, ".headline").ends_with("wakes 4 buds.")
  lit = List.filled_by(11, k => k + 1).filter(joints => {
    [-0.012, 0.012].any(x => is_waking(color(tab, vec2(F32(x), F32(joints) * 0.08))))
  })

  expect lit == [1, 6, 7, 8]
  expect color(tab, vec2(0.3, 0.84)).r < 130                    // The wall has dimmed.
  expect shows(tab, vec2(0.12, 0.6), vec2(0.17, 0.67), is_red)  // The secateurs' handles.
  look_away(tab)

  // The pruning drops to the ground, where it lies for a moment.
  click_at(tab, cut)
  wait(800ms)
  look(tab)
  expect shows(tab, vec2(0.2, -0.106), vec2(0.28, -0.09), c => c.r > 105 and c.r > c.b + 40)
  look_away(tab)
  wait(1200ms)
  look(tab)
  expect is_brick(color(tab, vec2(-0.011, 0.84))) and is_bark(color(tab, vec2(0, 0.2)))
  look_away(tab)

  tab.click("Undo")
  look(tab)
  expect is_bark(color(tab, top))
  expect text(tab, ".date") == "March, year 1"
}

test "a new tree waits for the first move, and then its sap is shared out week by week" {
  set_time_limit(15m)
  tab = open_garden()
  expect text(tab, ".date") == "April, year 6"
  tab.click("Fan")
  wait(6s)
  expect text(tab, ".date") == "March, year 1"
  expect text(tab, ".score") == "Fan 5% filled · 0 pears picked"
  expect text(tab, ".sap h2") == "This year’s sap: 4,128 drops"
  expect text(tab, ".sap dt") == "Shoots | Fruit | Reserve | To rise"
  expect text(tab, ".sap dd") == "0 | 0 | 0 | 4,128"

  // The first week's ration is a 24th, or 172 drops. Three buds drink all but a tenth of it.
  click_at(tab, vec2(0, 0.52))
  wait(4s)
  expect text(tab, ".sap dd") == "155 | 0 | 17 | 3,956"

  tab.click("Pause")
  wait(6s)
  expect text(tab, ".sap dd") == "155 | 0 | 17 | 3,956"
  tab.click("Hurry")
  wait(4s)
  expect text(tab, ".date") == "June, year 1"
}

test "the advice leads through a first cut and a first tie, and hardened wood won't move" {
  set_time_limit(1h)
  tab = open_garden()
  tab.click("Ladder")
  expect text(tab, ".headline") == "Cut at the ring, just above where the wires branch."
  look(tab)
  expect [0.054, 0.06, 0.066].any(x => color(tab, vec2(F32(x), 0.68)).b > 200)
  look_away(tab)

  point(tab, vec2(0, 0.3))
  tab.pointer_down()
  point(tab, vec2(0.5, 0.56))
  expect text(tab, ".headline") == "This wood has hardened. It can be cut, but never moved."
  tab.pointer_up()

  // Three wake below the cut, and a fourth near the ground, where their signal has faded.
  point(tab, vec2(0, 0.68))
  expect text(tab, ".headline") == "A cut here takes 24 cm of wood, and wakes 4 buds."

  click_at(tab, vec2(0, 0.68))
  tab.click("Hurry")
  wait(6s)
  tab.click("Pause")
  expect text(tab, ".headline") == "Drag the ringed shoot back onto its wire."
  expect text(tab, ".score") == "Ladder 3% filled · 0 pears picked"

  // The leader is bent right over, onto the lowest wire.
  point(tab, vec2(0, 0.72))
  tab.pointer_down()
  point(tab, vec2(0.6, 0.6))
  expect text(tab, ".detail") == "Leaning wood grows slowly, and sets fruit."
  tab.pointer_up()
  wait(4s)
  look(tab)
  expect is_green(color(tab, vec2(0.4, 0.56))) and not is_green(color(tab, vec2(0.8, 0.56)))
  expect text(tab, ".score") == "Ladder 6% filled · 0 pears picked"
}

fn ring(tab: BrowserTab) -> Vec2 {
  gardener.next_job(kept_garden(tab))?.at else panic("there's no job")
}

test "the example in README.md goes as it says" {
  set_time_limit(15m)
  tab = open_garden()
  tab.click("Ladder")
  point(tab, ring(tab))
  expect text(tab, ".headline").starts_with("A cut here takes 24 cm of wood, and wakes")
  click_at(tab, ring(tab))
  point(tab, vec2(2.6, 1.8))
  expect becomes_true(20s, () => text(tab, ".date") == "June, year 1")
  tab.click("Pause")

  for wire, (headline, goal) in [
    ("Drag the ringed shoot back onto its wire.", vec2(0, 1.25)),
    ("Drag the ringed shoot onto the bare wire beside it.", vec2(0.6, 0.56)),
    ("Drag the ringed shoot onto the bare wire beside it.", vec2(-0.6, 0.56)),
  ] {
    expect text(tab, ".headline") == headline
    was = kept_garden(tab)
    pull(tab, ring(tab), goal)
    tab.pointer_up()
    expect tied_to(kept_garden(tab), was.wires[wire]).size > tied_to(was, was.wires[wire]).size
  }
}

test "the head gardener trains a new tree when asked" {
  set_time_limit(15m)
  tab = open_garden()
  tab.click("Fan")
  tab.click("Head gardener")
  tab.click("Hurry")
  wait(12s)
  expect text(tab, ".date") == "October, year 1"
  expect text(tab, ".headline").starts_with("There are no pears this year.")
  expect text(tab, ".score") == "Fan 16% filled · 0 pears picked"
}

fn is_white(c: TestColor) -> Bool { min(c.r, min(c.g, c.b)) > 195 }

// Brighter than any leaf, and greener than the signal.
fn is_waking(c: TestColor) -> Bool { c.g > 230 and is_green(c) }

fn is_red(c: TestColor) -> Bool { c.r > 150 and c.g < c.r / 2 and c.b < c.r / 3 }

fn is_gold(c: TestColor) -> Bool { c.r > 190 and c.g > 130 and c.b < c.r - 120 }

// The ends of the joints that have spurs on the lowest tier of the first tree, and of those that
// have none and no neighbor with one.
fn spurs_and_gaps() -> (List<Vec2>, List<Vec2>) {
  tier = lay_out(plot.showpiece().tree.trunk).filter(limb => {
    limb.wood.is_hard and (limb.to.y - 0.56).abs() < 0.03 and limb.to.x.abs() > 0.3
  })

  spurs = tier.filter(limb => limb.wood.spur is not :bare).map(limb => limb.to)
  (spurs, tier.map(limb => limb.to).filter(at => spurs.all(spur => (spur - at).length() > 0.12)))
}

test "the first screen has sky, wall, wire, lawn and a tree with blossom on its spurs" {
  set_time_limit(15m)
  tab = open_garden()
  tab.click("Pause")
  look(tab)
  sky = color(tab, vec2(-0.9, 3.0))
  expect sky.b > 200 and sky.b > sky.r
  expect is_brick(color(tab, vec2(2.6, 1.8))) and is_green(color(tab, vec2(-2.7, -0.45)))
  expect is_bark(color(tab, vec2(0, 0.12))) and is_bark(color(tab, vec2(0, 0.8)))

  // The top tier hasn't reached the end of its wire.
  wire = [-0.006, 0.0, 0.006].map(rise => color(tab, vec2(1.85, F32(2.0 + rise))).r)
  expect (wire.min() else 255) < 140

  // There's twine round the trunk, daffodils in the border, and a robin on the wall.
  expect shows(tab, vec2(0, 0.274), vec2(0, 0.286), c => c.r > 170 and c.g > 150)
  expect shows(tab, vec2(0.5, 0.05), vec2(0.74, 0.17), is_gold)
  expect shows(tab, vec2(0.48, 2.55), vec2(0.6, 2.59), is_red)

  // The trunk's shadow falls to its right.
  expect color(tab, vec2(0.075, 0.36)).r < color(tab, vec2(-0.075, 0.36)).r - 20

  (spurs, gaps) = spurs_and_gaps()
  above = vec2(0.016, 0.06)
  expect spurs.count(at => is_white(color(tab, at + above))) > spurs.size / 2
  expect gaps.size > 0 and gaps.all(at => not is_white(color(tab, at + above)))
}

test "leaves and pears follow the blossom, the pears go into the basket, and then it snows" {
  set_time_limit(1h)
  tab = open_garden()
  (spurs, gaps) = spurs_and_gaps()
  (below, basket) = (vec2(-0.005, -0.07), vec2(2.1, 0))
  tab.click("Hurry")
  wait(8400ms)
  tab.click("Pause")
  look(tab)
  expect text(tab, ".date") == "September, year 6"
  expect spurs.count(at => is_gold(color(tab, at + below))) > spurs.size / 2
  expect gaps.all(at => not is_gold(color(tab, at + below))) and not is_gold(color(tab, basket))
  expect spurs.count(at => is_green(color(tab, at + vec2(0.03, 0.06)))) > spurs.size / 2
  look_away(tab)

  tab.click("Hurry")
  wait(2600ms)
  tab.click("Pause")
  look(tab)

  // The page gets the same crop as the rules do by themselves.
  var model = plot.showpiece()
  gardener.tend(edit model, 24)
  crop = model.last_crop
  expect (crop.pears.size, crop.grams(), crop.shriveled) == (78, 15_618, 0)
  expect text(tab, ".headline") == "The harvest is 78 pears, weighing 15.6 kg."
  expect text(tab, ".score") == "Ladder 100% filled · 201 pears picked"
  shares = [model.sap.shoots, model.sap.fruit, model.sap.reserve, 0]
  expect model.sap.fruit > 0
    and text(tab, ".sap dd") == shares.map(drops => drops.with_commas()).join(" | ")
  expect is_gold(color(tab, basket))
  look_away(tab)

  tab.click("Hurry")
  wait(3s)
  tab.click("Pause")
  look(tab)
  expect text(tab, ".date") == "January, year 6"
  expect is_white(color(tab, vec2(-2.7, -0.45)))
  expect spurs.all(at => not is_green(color(tab, at + vec2(0.03, 0.06))))
}

fn is_notch(c: TestColor) -> Bool { c.r > 200 and 70 < c.g < 140 and c.b < 60 }

fn is_fruit_bud(c: TestColor) -> Bool { c.r > 170 and c.g < 110 and c.b > c.g + 20 }

test "a notch and a fruit bud show after a reload, until November makes a spur of the bud" {
  set_time_limit(1h)
  tab = open_garden(kept: kept.write(pruned_ladder()))
  for button in ["Play", "Pause"] { tab.click(button) }
  tab.reload()
  notch = (vec2(-0.03, 0.26), vec2(0.03, 0.27))
  bud = (vec2(1, 0.58), vec2(1.04, 0.61))
  look(tab)
  expect shows(tab, notch.0, notch.1, is_notch) and shows(tab, bud.0, bud.1, is_fruit_bud)
  expect text(tab, ".spurs") == "89 spurs"
  look_away(tab)

  tab.click("Hurry")
  expect becomes_true(10s, () => text(tab, ".date") == "October, year 6")
  expect text(tab, ".spurs") == "89 spurs"
  expect becomes_true(10s, () => text(tab, ".date") == "November, year 6")
  tab.click("Pause")
  look(tab)
  expect not shows(tab, notch.0, notch.1, is_notch) and not shows(tab, bud.0, bud.1, is_fruit_bud)

  // The rest come by luck, on the wood that has just hardened.
  var model = pruned_ladder()
  run_until(edit model, 32)
  expect text(tab, ".spurs") == "{spur_count(model)} spurs" and spur_count(model) > 89
}

test "after Undo, Redo or a reload the basket holds the harvest, and there's no praise" {
  set_time_limit(1h)
  tab = open_garden()
  tab.click("Hurry")
  wait(11s)
  tab.click("Pause")
  expect text(tab, ".date") == "November, year 6"
  expect text(tab, ".score") == "Ladder 100% filled · 201 pears picked"

  click_at(tab, vec2(1, 0.56))
  expect not text(tab, ".score").starts_with("Ladder 100%")
  tab.click("Undo")
  expect text(tab, ".headline") == "The harvest is 78 pears, weighing 15.6 kg."
  expect_harvest_and_no_praise(tab)
  tab.click("Redo")
  expect_harvest_and_no_praise(tab)
  tab.reload()
  expect_harvest_and_no_praise(tab)
}

fn expect_harvest_and_no_praise(tab: BrowserTab) {
  look(tab)
  expect is_gold(color(tab, vec2(2.1, 0))) and text(tab, ".score").ends_with("201 pears picked")
  expect not tab.is_visible("Every wire is filled, in year 6.")
  look_away(tab)
}

test "the signal is drawn from the tip down, and is gone from a stem that has lost its tip" {
  set_time_limit(15m)
  tab = open_garden()
  tab.click("Ladder")
  tab.click("Signal")
  wait(1s)
  look(tab)
  stem = List.filled_by(16, k => vec2(0, 0.5 + F32(k) * 0.01))
  expect is_gold(color(tab, vec2(0, 0.88))) and stem.any(at => is_gold(color(tab, at)))
  expect [-0.026, 0.026].any(x => color(tab, vec2(F32(x), 0.4)).b > 170)  // A sleeping bud.
  look_away(tab)

  point(tab, vec2(0, 0.44))
  look(tab)
  expect not is_gold(color(tab, vec2(0, 0.88))) and not stem.any(at => is_gold(color(tab, at)))
}

test "a shoot that's pulled off its wire is drawn in its free shape, until Escape puts it back" {
  set_time_limit(1h)
  (tied, free) = (shoot_near(tied_down(), shoot_base), shoot_near(july_ladder(), shoot_base))
  tab = open_garden(kept: kept.write(tied_down()))
  tab.click("Signal")
  pull(tab, tied[3].middle(), vec2(1.7, 1.76))
  wait(6s)
  look(tab)
  expect has_lit_tip(tab, free[5].to) and not has_lit_tip(tab, tied[5].to)
  look_away(tab)

  tab.press("escape")
  wait(6s)
  look(tab)
  expect has_lit_tip(tab, tied[5].to) and not has_lit_tip(tab, free[5].to)
}

// A tip may sway, and its bud's light pales part of it.
fn has_lit_tip(tab: BrowserTab, at: Vec2) -> Bool {
  shows(tab, at - vec2(0.02, 0.01), at + vec2(0.02, 0.01), is_gold)
}

test "a pattern that's finished is praised" {
  set_time_limit(15m)
  tab = open_garden()

  // Going away and coming back makes the nearly finished first tree the visitor's own.
  tab.click("Fan")
  tab.click("Undo")
  tab.click("Head gardener")
  tab.click("Hurry")
  expect not tab.is_visible("Every wire is filled, in year 6.")
  expect becomes_true(10s, () => tab.is_visible("Every wire is filled, in year 6."))
}

test "pressing things at random breaks nothing" {
  set_time_limit(15m)
  open_garden().run_random_steps(25)
}

import shading { vec2 }
import test_tabs { BrowserTab, css, wait }
import ./helpers {
  clear_of_wires, click_at, kept_garden, on_shoot, open_garden, point, pull, pull_by_finger, tap_at,
  text,
}
import ./rules/garden { Garden }
import ./rules/gardens {
  bare_bud, bud_behind, bud_near, july_ladder, limb_of, notched_ladder, old_ladder, old_ladder_text,
  shoot_base, shoot_near, tended, tied_down, tied_to,
}
import ./rules/kept
import ./rules/gardener
import ./rules/limbs { lay_out }

with test_tabs

// The tree that's gone back to will grow another joint with the number of the one that was tapped.
test "a tap is forgotten after Undo" {
  set_time_limit(15m)
  tab = open_garden(by_touch: true)
  tab.click("Ladder")
  tab.press("j")
  wait(8s)
  tap_at(tab, vec2(0, 0.7))
  expect text(tab, ".detail") == "Tap it again to cut."

  tab.click("Undo")
  tab.press("j")
  wait(12s)
  expect text(tab, ".detail") != "Tap it again to cut." and text(tab, ".date") == "May, year 1"
}

// ## The ring

// In June of its year 10, the first joint of the ringed stray lies exactly on that of a diagonal.
fn full_lattice() -> Garden { tended(:lattice, 129, 444) }

const on_stray = vec2(-0.3, 0.51)

fn after_job(take garden: Garden) -> Garden {
  job = gardener.next_job(garden) else panic("there's no job")
  garden.make(job.move)
  garden
}

test "a click, two taps, or Up and X take the ringed stray, and not the diagonal that it lies on" {
  set_time_limit(15m)
  (lattice, by) = (full_lattice(), each("mouse", "finger", "keys"))
  tab = open_garden(by_touch: by == "finger", kept: kept.write(lattice))
  point(tab, on_stray + vec2(0.424, 0.424))
  expect text(tab, ".headline").starts_with("A cut here takes 168 cm of wood and")
  point(tab, vec2(2.6, 1.8))
  match by {
    "mouse" => point(tab, on_stray)
    "finger" => tap_at(tab, on_stray)
    else => tab.press("up")
  }

  expect text(tab, ".headline").starts_with("A cut here takes 40 cm of wood, and")
  match by {
    "mouse" => click_at(tab, on_stray)
    "finger" => tap_at(tab, on_stray)
    else => tab.press("x")
  }

  expect text(tab, ".score").starts_with("Lattice 100% filled")
  expect text(tab, ".spurs") == "105 spurs" and kept_garden(tab) == after_job(lattice)
}

test "a tap on the ring isn't taken for a second tap on the wood beside it" {
  set_time_limit(15m)
  tab = open_garden(by_touch: true)
  tab.click("Ladder")
  maiden = kept_garden(tab)
  tap_at(tab, vec2(0, 0.6))
  expect text(tab, ".headline").starts_with("A cut here takes 32 cm of wood")
  tap_at(tab, vec2(0, 0.68))
  expect text(tab, ".headline").starts_with("A cut here takes 24 cm of wood")
  expect kept_garden(tab) == maiden
  tap_at(tab, vec2(0, 0.68))
  expect kept_garden(tab) == after_job(maiden)
}

// ## The knife

fn notches(tab: BrowserTab) -> List<Id> {
  lay_out(kept_garden(tab).tree.trunk)
    .filter(limb => limb.wood.is_notched)
    .map(limb => limb.wood.id)
}

test "a click notches the bud that's previewed, Undo and Redo follow it, and after N a click cuts" {
  set_time_limit(15m)
  tab = open_garden(kept: old_ladder_text())
  (was, bud) =
    (text(tab, ".date, .score, .spurs, .sap dd"), bud_near(old_ladder(), bare_bud).wood.id)
  tab.click("Notch")
  expect tab.attribute("Notch", "aria-pressed") == "true" and was.contains("89 spurs")
  point(tab, bare_bud)
  expect text(tab, ".hint p")
    == "A notch here wakes this bud. | It hears a signal of 466, would hear 23, and wakes under 196."

  click_at(tab, bare_bud)
  tab.click("Pause")
  expect notches(tab) == [bud] and limb_of(kept_garden(tab), bud).side is :tip(_)
  expect text(tab, ".date, .score, .spurs, .sap dd") == was
  point(tab, vec2(0.94, 0.56))
  expect text(tab, ".detail").starts_with("It hears a signal of 585,")

  tab.click("Undo")
  expect kept_garden(tab) == old_ladder()
  tab.click("Redo")
  expect notches(tab) == [bud] and tab.attribute("Notch", "aria-pressed") == "true"

  point(tab, vec2(0.5, 0.56))
  tab.press("n")
  expect tab.attribute("Notch", "aria-pressed") == "false"
  tab.pointer_down()
  tab.pointer_up()
  expect notches(tab).is_empty() and not text(tab, ".score").starts_with("Ladder 94%")
}

test "the knife does nothing to a green shoot and says why, but a drag still ties it" {
  set_time_limit(15m)
  in_july = notched_ladder(bare_bud, 16)
  shoot = shoot_near(in_july, bare_bud)
  tab = open_garden(by_touch: true, kept: kept.write(in_july))
  tab.press("n")
  for attempt in 0..4 {
    match attempt {
      0 => click_at(tab, shoot[2].middle())
      1 | 2 => tap_at(tab, shoot[2].middle())
      else => tab.press("x")
    }

    expect text(tab, ".headline") == "This wood is too soft to notch, until it hardens in November."
    expect tab.is_disabled("Undo") and kept_garden(tab) == in_july
  }

  point(tab, shoot[2].middle())
  tab.pointer_down()
  point(tab, vec2(1.5, 0.58))
  tab.pointer_up()
  expect limb_of(kept_garden(tab), shoot[0].wood.id).is_tied_to(in_july.wires[1])
}

test "two taps make a notch, and so do the arrows and X, but a tap isn't carried to the other tool" {
  set_time_limit(15m)
  tab = open_garden(by_touch: true, kept: old_ladder_text())
  tab.click("Notch")
  tap_at(tab, bare_bud)
  expect text(tab, ".detail")
    .ends_with("would hear 23, and wakes under 196. Tap it again to notch.")
  tab.click("Notch")
  tap_at(tab, bare_bud)
  tab.click("Notch")
  tap_at(tab, bare_bud)
  expect tab.is_disabled("Undo")
  tap_at(tab, bare_bud)
  tab.click("Pause")
  expect notches(tab) == [bud_near(old_ladder(), bare_bud).wood.id]

  for key in ["up", "down", "down"] { tab.press(key) }
  expect text(tab, ".headline").starts_with("A notch here")
  tab.press("x")
  expect notches(tab).size == 2 and kept_garden(tab).tree.trunk.count() == 219
}

test "what the keys have chosen follows the tool, and the joint in the ground is only notched" {
  set_time_limit(15m)
  tab = open_garden()
  tab.click("Ladder")
  for key in ["up", "n"] { tab.press(key) }
  expect text(tab, ".headline") == "A notch here wakes this bud."
  for _ in 0..9 { tab.press("down") }
  expect text(tab, ".detail").starts_with("It hears a signal of 505, would hear 25,")
  for key in ["n", "x"] { tab.press(key) }
  expect text(tab, ".score").starts_with("Ladder 5% filled") and notches(tab).is_empty()
  tab.press("n")
  expect text(tab, ".headline").starts_with("Turn off Notch. Cut at the ring")
}

// ## Untying

fn heard_behind(tab: BrowserTab) -> Int { bud_near(kept_garden(tab), bud_behind).heard() }

test "a shoot that's dragged onto a wire and then clear of them is as it was" {
  set_time_limit(15m)
  tab = open_garden(kept: kept.write(july_ladder()))
  for button in ["Play", "Pause"] { tab.click(button) }
  shares = text(tab, ".sap dd")
  pull(tab, on_shoot(july_ladder()), vec2(1.6, 1.04))
  tab.pointer_up()
  expect heard_behind(tab) == 902

  pull(tab, on_shoot(tied_down()), clear_of_wires)
  expect text(tab, ".headline") == "Let go to untie it." and kept_garden(tab) == tied_down()
  tab.pointer_up()
  expect heard_behind(tab) == 1053 and text(tab, ".sap dd") == shares
  expect kept_garden(tab) == july_ladder()
}

test "wherever it was held, Undo ties an untied shoot again, and Redo and a reload leave it free" {
  set_time_limit(15m)
  in_august = tied_down(20)
  tab = open_garden(kept: kept.write(in_august))
  pull(tab, on_shoot(in_august, each(0, 3, 6)), clear_of_wires)
  tab.pointer_up()
  freed = kept_garden(tab)
  expect shoot_near(freed, shoot_base).map(limb => limb.wood.heading)
    == [26, 20, 20, 20, 16, 18, 18]
  expect shoot_near(freed, shoot_base).all(limb => limb.wood.tie is none)

  tab.click("Undo")
  expect kept_garden(tab) == in_august and text(tab, ".date") == "August, year 6"
  expect heard_behind(tab) == 872
  tab.click("Redo")
  expect kept_garden(tab) == freed
  tab.reload()
  expect kept_garden(tab) == freed

  pull(tab, on_shoot(freed), vec2(1.6, 1.04))
  tab.pointer_up()
  expect kept_garden(tab) == in_august
}

test "a free shoot springs back, and a tied one stays tied after Escape, or goes to another wire" {
  set_time_limit(15m)
  tab = open_garden(kept: kept.write(july_ladder()))
  pull(tab, on_shoot(july_ladder()), clear_of_wires)
  expect text(tab, ".detail") == "If you let go here, it will spring back."
  tab.pointer_up()
  expect tab.is_disabled("Undo") and kept_garden(tab) == july_ladder()

  pull(tab, on_shoot(july_ladder()), vec2(1.6, 1.04))
  tab.pointer_up()
  pull(tab, on_shoot(tied_down()), clear_of_wires)
  tab.press("escape")
  tab.pointer_up()
  expect kept_garden(tab) == tied_down()

  pull(tab, on_shoot(tied_down()), clear_of_wires)
  point(tab, vec2(1.7, 2))
  tab.pointer_up()
  expect shoot_near(kept_garden(tab), shoot_base).all(limb => limb.wood.tie?.id == 7)
  expect heard_behind(tab) == 982
}

test "a second finger cancels an untying" {
  set_time_limit(15m)
  tab = open_garden(by_touch: true, kept: kept.write(tied_down()))
  pull_by_finger(tab, on_shoot(tied_down()), clear_of_wires)
  expect text(tab, ".headline") == "Let go to untie it."
  tab.finger_down(css("canvas"), 200.0, 300.0, finger: 2)
  tab.finger_up(finger: 2)
  tab.finger_up()
  expect tab.is_disabled("Undo") and kept_garden(tab) == tied_down()
}

test "a finger unties a shoot, and so does the mouse with Notch on" {
  set_time_limit(15m)
  by_touch = each(true, false)
  tab = open_garden(by_touch: by_touch, kept: kept.write(tied_down()))
  if by_touch {
    pull_by_finger(tab, on_shoot(tied_down()), clear_of_wires)
    tab.finger_up()
  } else {
    tab.click("Notch")
    pull(tab, on_shoot(tied_down()), clear_of_wires)
    tab.pointer_up()
  }

  expect kept_garden(tab) == july_ladder()
}

test "the arrows, T and X untie a shoot, with either tool" {
  set_time_limit(15m)
  tab = open_garden(kept: kept.write(tied_down()))
  if each(false, true) { tab.press("n") }

  // The first key chooses the ringed shoot, at the end of the same arm.
  for key in ["up", "right", "t", "t", "t"] { tab.press(key) }
  expect text(tab, ".headline").starts_with("Press X to tie it here.")
  tab.press("t")
  expect text(tab, ".headline") == "Press X to untie it." and kept_garden(tab) == tied_down()
  tab.press("x")
  expect kept_garden(tab) == july_ladder()
}

test "an older arm can't be pulled off by its hardened part, which stays when the green part goes" {
  set_time_limit(15m)
  garden = tended(:ladder, 0, 48 + 16)
  arm = tied_to(garden, garden.wires[1])
  tab = open_garden(kept: kept.write(garden))
  pull(tab, arm[3].middle(), clear_of_wires)
  expect text(tab, ".headline") == "This wood has hardened. It can be cut, but never moved."
  tab.pointer_up()
  expect tab.is_disabled("Undo") and kept_garden(tab) == garden

  pull(tab, arm[arm.size - 1].middle(), clear_of_wires)
  tab.pointer_up()
  left = lay_out(kept_garden(tab).tree.trunk).filter(limb => limb.is_tied_to(garden.wires[1]))
  expect left.size < arm.size
  expect left.map(limb => limb.to) == arm.filter(limb => limb.wood.is_hard).map(limb => limb.to)
}

import shading { vec2 }
import test_tabs { css }
import ./helpers {
  clear_of_wires, click_at, cut_of_arm, kept_garden, on_arm, on_shoot, open_garden, pixel_of, point,
  pull, pull_by_finger, tap_at, text,
}
import ./rules/garden { Garden }
import ./rules/gardens { fifteen_years, july_ladder, neglected, tied_down }
import ./rules/kept
import ./rules/limbs { lay_out }

with test_tabs

test "a click cuts even if it slips, but a right click, a drag that comes back or a stray X doesn't" {
  set_time_limit(15m)
  tab = open_garden(kept: kept.write(fifteen_years()))
  point(tab, on_arm)
  expect text(tab, ".headline") == cut_of_arm

  // A test can only right click in the middle of the window, which is on the trunk.
  point(tab, vec2(0, 1.2))
  expect text(tab, ".headline").starts_with("A cut here takes")
  tab.right_click(css("canvas"))
  expect tab.is_disabled("Undo") and kept_garden(tab) == fifteen_years()

  point(tab, on_arm)
  expect text(tab, ".headline") == cut_of_arm
  tab.hover("Notch")
  expect text(tab, ".headline") == "This is your tree, as you left it."
  tab.press("x")
  expect tab.is_disabled("Undo")

  (x, y) = pixel_of(on_arm)
  point(tab, on_arm)
  tab.pointer_down()
  for slip in [9.0, 0.0] { tab.point_at(css("canvas"), x, y + slip) }
  tab.pointer_up()
  expect tab.is_disabled("Undo")

  for slip in [1.0, 0.0] { tab.point_at(css("canvas"), x, y + slip) }
  tab.pointer_down()
  tab.point_at(css("canvas"), x, y + 5)
  tab.pointer_up()
  expect text(tab, ".score").starts_with("Ladder 94% filled")
}

test "turning the wheel during a drag doesn't make it a cut" {
  set_time_limit(15m)
  tab = open_garden()
  point(tab, vec2(0, 0.3))
  tab.pointer_down()
  point(tab, vec2(0.8, 0.3))
  tab.scroll_by(css("canvas"), 0.0, 10.0)
  expect text(tab, ".headline") == "This wood has hardened. It can be cut, but never moved."
  tab.pointer_up()
  expect tab.is_disabled("Undo")
}

test "a double click makes one cut, even from a hand that shakes" {
  set_time_limit(15m)
  tab = open_garden()
  tab.click("Ladder")
  click_at(tab, vec2(0, 0.66))
  tab.pointer_down()
  tab.pointer_up()
  click_at(tab, vec2(0.01, 0.65))

  // Eight of the maiden's eleven joints are left.
  point(tab, vec2(0, 0.12))
  expect text(tab, ".headline").starts_with("A cut here takes 56 cm of wood")
}

test "a drag that follows a tap isn't described as a cut" {
  set_time_limit(15m)
  tab = open_garden(by_touch: true)
  tap_at(tab, vec2(0, 0.3))
  (x, y) = pixel_of(vec2(0, 0.3))
  tab.finger_down(css("canvas"), x, y)
  tab.finger_move(css("canvas"), x + 80, y)
  expect text(tab, ".detail") == "Only this year’s green shoots bend, and they harden in November."
}

test "a drag that ends on the bare wall, or is let go of by Escape, makes no move" {
  set_time_limit(15m)
  tab = open_garden()
  tab.click("Pause")
  tab.click("Head gardener")
  score = text(tab, ".score")

  point(tab, vec2(0, 0.3))
  tab.pointer_down()
  point(tab, vec2(0.5, 0.3))
  tab.pointer_up()
  expect tab.is_disabled("Undo") and text(tab, ".score") == score

  point(tab, vec2(0, 0.3))
  tab.pointer_down()
  expect text(tab, ".headline").starts_with("A cut here takes")
  tab.press("escape")
  tab.pointer_up()
  expect tab.is_disabled("Undo") and text(tab, ".score") == score

  click_at(tab, vec2(0, 0.3))
  expect not tab.is_disabled("Undo") and text(tab, ".score") != score
}

test "a finger's first tap previews a cut, and its second makes it" {
  set_time_limit(15m)
  tab = open_garden(by_touch: true)
  tab.click("Ladder")
  tap_at(tab, vec2(0, 0.68))
  expect text(tab, ".detail") == "Tap it again to cut."
  expect text(tab, ".score") == "Ladder 5% filled · 0 pears picked"

  tap_at(tab, vec2(0.02, 0.62))
  expect text(tab, ".score") == "Ladder 3% filled · 0 pears picked"
}

test "a touch that the browser cancels unties nothing, though lifting the finger would" {
  set_time_limit(15m)
  tab = open_garden(by_touch: true, kept: kept.write(tied_down()))
  pull_by_finger(tab, on_shoot(tied_down()), clear_of_wires)
  expect text(tab, ".headline") == "Let go to untie it."
  tab.cancel_touch()
  expect text(tab, ".headline") == "This is your tree, as you left it."
  expect tab.is_disabled("Undo") and kept_garden(tab) == tied_down()

  pull_by_finger(tab, on_shoot(tied_down()), clear_of_wires)
  tab.finger_up()
  expect kept_garden(tab) == july_ladder()
}

fn woken_buds(garden: Garden) -> Int {
  lay_out(garden.tree.trunk).count(limb => limb.side is :tip(_))
}

test "a leader that's dragged onto a level wire wakes the bud that the line says it will" {
  set_time_limit(15m)
  ladder = neglected(:ladder, 0, 8)
  tab = open_garden(kept: kept.write(ladder))
  pull(tab, vec2(0, 1), vec2(0.8, 1.04))
  expect text(tab, ".headline")
    == "Let go to tie it here. Its signal will weaken, and 1 bud will wake."
  tab.pointer_up()
  expect woken_buds(kept_garden(tab)) == woken_buds(ladder) + 1
}

test "a shoot that can reach no wire says so, and letting go of it makes no move" {
  set_time_limit(15m)
  fan = neglected(:fan, 0, 100)
  tab = open_garden(kept: kept.write(fan))
  pull(tab, vec2(0.3, 2.1), vec2(2.4, 2.2))
  expect text(tab, ".hint p")
    == "This shoot can’t reach any wire yet. | Let it grow longer, or cut it off."
  tab.pointer_up()
  expect tab.is_disabled("Undo") and kept_garden(tab) == fan
}

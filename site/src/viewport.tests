import shading { vec2 }
import test_tabs { css, wait }
import ./helpers { cut_of_arm, on_arm, open_garden, point, tap_at, text }
import ./rules/gardens { fifteen_years }
import ./rules/kept

with test_tabs

test "the zoom stops at four times, a drag of the wall moves the view, and zooming out comes home" {
  set_time_limit(15m)
  tab = open_garden(kept: kept.write(fifteen_years()))
  cut = "A cut here takes 152 cm of wood and 12 pears, and wakes 2 buds."
  for _ in 0..5 { tab.press("z") }
  tab.point_at(css("canvas"), 800.0, 404.0)
  expect text(tab, ".headline") == cut

  tab.point_at(css("canvas"), 800.0, 250.0)
  tab.pointer_down()
  tab.point_at(css("canvas"), 500.0, 250.0)
  tab.pointer_up()
  tab.point_at(css("canvas"), 500.0, 404.0)
  expect tab.is_disabled("Undo") and text(tab, ".headline") == cut

  for key in ["escape", "shift+z", "shift+z"] { tab.press(key) }
  point(tab, on_arm)
  expect text(tab, ".headline") == cut_of_arm
}

test "a pinch that starts on the tree zooms in, and cuts nothing" {
  set_time_limit(15m)
  tab = open_garden(by_touch: true)
  tab.click("Ladder")
  wait(200ms)
  tab.finger_down(css("canvas"), 480.0, 420.0)
  tab.finger_down(css("canvas"), 580.0, 420.0, finger: 2)
  tab.finger_move(css("canvas"), 680.0, 420.0, finger: 2)
  tab.finger_up(finger: 2)
  tab.finger_up()
  expect text(tab, ".score") == "Ladder 5% filled · 0 pears picked"

  // At twice the size, the maiden's top joint is where there was bare wire.
  tap_at(tab, vec2(0, 1.22))
  expect text(tab, ".headline").starts_with("A cut here takes 8 cm of wood")
}

test "the keys zoom in on the wood that they've chosen, and out again" {
  set_time_limit(15m)
  tab = open_garden()
  tab.click("Ladder")
  for key in ["up", "z"] { tab.press(key) }
  point(tab, vec2(0, 1.2))
  expect text(tab, ".headline").starts_with("A cut here takes 24 cm of wood")
  tab.press("shift+z")
  point(tab, vec2(0, 0.84))
  expect text(tab, ".headline").starts_with("A cut here takes 8 cm of wood")
}

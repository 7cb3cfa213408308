import test_tabs { css }
import ./helpers { cut_of_arm, on_arm, open_garden, point, text }
import ./rules/gardens { fifteen_years }
import ./rules/kept

with test_tabs

test "the zoom stops at four times, a drag of the wall moves the view, and zooming out comes home" {
  set_time_limit(15m)
  tab = open_garden(kept: kept.write(fifteen_years()))
  cut = "A cut here takes 152 cm of wood and 12 pears, and wakes 2 buds."
  for _ in 0..5 { tab.press("z") }
  tab.point_at(css("canvas"), 800.0, 404.0)
  expect text(tab, ".headline") == cut

  tab.point_at(css("canvas"), 800.0, 250.0)
  tab.pointer_down()
  tab.point_at(css("canvas"), 500.0, 250.0)
  tab.pointer_up()
  tab.point_at(css("canvas"), 500.0, 404.0)
  expect tab.is_disabled("Undo") and text(tab, ".headline") == cut

  for key in ["escape", "shift+z", "shift+z"] { tab.press(key) }
  point(tab, on_arm)
  expect text(tab, ".headline") == cut_of_arm
}

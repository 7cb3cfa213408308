import test_tabs { css }
import ./helpers { click_at, open_garden, point, text }

with test_tabs

test "turning the wheel during a drag doesn't make it a cut" {
  set_time_limit(15m)
  tab = open_garden()
  point(tab, vec2(0, 0.3))
  tab.pointer_down()
  point(tab, vec2(0.8, 0.3))
  tab.scroll_by(css("canvas"), 0.0, 10.0)
  expect text(tab, ".headline") == "This wood has hardened. It can be cut, but never moved."
  tab.pointer_up()
  expect tab.is_disabled("Undo")
}

test "a double click makes one cut, even from a hand that shakes" {
  set_time_limit(15m)
  tab = open_garden()
  tab.click("Ladder")
  click_at(tab, vec2(0, 0.66))
  tab.pointer_down()
  tab.pointer_up()
  click_at(tab, vec2(0.01, 0.65))

  // Eight of the maiden's eleven joints are left.
  point(tab, vec2(0, 0.12))
  expect text(tab, ".headline").starts_with("A cut here takes 56 cm of wood")
}

import test_tabs { css, wait }
import ./helpers { click_at, open_garden, point, tap_at, text }

with test_tabs

test "turning the wheel during a drag doesn't make it a cut" {
  set_time_limit(15m)
  tab = open_garden()
  point(tab, vec2(0, 0.3))
  tab.pointer_down()
  point(tab, vec2(0.8, 0.3))
  tab.scroll_by(css("canvas"), 0.0, 10.0)
  expect text(tab, ".headline") == "This wood has hardened. It can be cut, but never moved."
  tab.pointer_up()
  expect tab.is_disabled("Undo")
}

test "a double click makes one cut, even from a hand that shakes" {
  set_time_limit(15m)
  tab = open_garden()
  tab.click("Ladder")
  click_at(tab, vec2(0, 0.66))
  tab.pointer_down()
  tab.pointer_up()
  click_at(tab, vec2(0.01, 0.65))

  // Eight of the maiden's eleven joints are left.
  point(tab, vec2(0, 0.12))
  expect text(tab, ".headline").starts_with("A cut here takes 56 cm of wood")
}

// The tree that's gone back to will grow another joint with the number of the one that was tapped.
test "a tap is forgotten after Undo" {
  set_time_limit(15m)
  tab = open_garden(by_touch: true)
  tab.click("Ladder")
  tab.press("j")
  wait(8s)
  tap_at(tab, vec2(0, 0.7))
  expect text(tab, ".detail") == "Tap it again to cut."

  tab.click("Undo")
  tab.press("j")
  wait(12s)
  expect text(tab, ".detail") != "Tap it again to cut." and text(tab, ".date") == "May, year 1"
}

test "time stops for a tap, until the visitor asks for it to go on" {
  set_time_limit(15m)
  tab = open_garden(by_touch: true)
  tap_at(tab, vec2(0, 0.3))
  wait(5s)
  expect text(tab, ".date") == "April, year 6"
  tab.click("Play")
  wait(5s)
  expect text(tab, ".date") == "May, year 6"
}

test "a drag that follows a tap isn't described as a cut" {
  set_time_limit(15m)
  tab = open_garden(by_touch: true)
  tap_at(tab, vec2(0, 0.3))
  (x, y) = helpers.pixel_of(vec2(0, 0.3))
  tab.finger_down(css("canvas"), x, y)
  tab.finger_move(css("canvas"), x + 80, y)
  expect text(tab, ".detail") == "Only this year’s green shoots bend, and they harden in November."
}

test "the keys zoom in on the wood that they've chosen, and out again" {
  set_time_limit(15m)
  tab = open_garden()
  tab.click("Ladder")
  for key in ["up", "z"] { tab.press(key) }
  point(tab, vec2(0, 1.2))
  expect text(tab, ".headline").starts_with("A cut here takes 24 cm of wood")
  tab.press("shift+z")
  point(tab, vec2(0, 0.84))
  expect text(tab, ".headline").starts_with("A cut here takes 8 cm of wood")
}

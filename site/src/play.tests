import shading { vec2 }
import test_tabs { wait }
import ./helpers { kept_garden, open_garden, point, tap_at, text }
import ./rules/gardens { fifteen_years }
import ./rules/kept

with test_tabs

test "ten seconds of Play take eight weeks" {
  set_time_limit(15m)
  tab = open_garden(kept: kept.write(fifteen_years()))
  expect kept_garden(tab).date.week == 18
  tab.press("p")
  wait(10s)
  expect kept_garden(tab).date.week == 26
}

test "time stops for a tap, until the visitor asks for it to go on" {
  set_time_limit(15m)
  tab = open_garden(by_touch: true)
  tap_at(tab, vec2(0, 0.3))
  wait(5s)
  expect text(tab, ".date") == "April, year 6"
  tab.click("Play")
  wait(5s)
  expect text(tab, ".date") == "May, year 6"
}

test "time crawls while wood is pointed at, stops while it's held, and P doesn't go back to Hurry" {
  set_time_limit(15m)
  tab = open_garden(kept: kept.write(fifteen_years()))
  point(tab, vec2(0, 0.3))
  tab.press("p")
  wait(10s)
  expect kept_garden(tab).date.week == 19
  tab.pointer_down()
  wait(10s)
  expect kept_garden(tab).date.week == 19

  tab.press("escape")
  tab.pointer_up()
  for key in ["h", "p", "p"] { tab.press(key) }
  expect tab.is_disabled("Undo")
  expect ["Play", "Hurry"].map(button => tab.attribute(button, "aria-pressed") == "true")
    == [true, false]
}

import test_tabs { becomes_true, css, wait }
import ./helpers {
  click_at, color, is_bark, is_brick, is_green, look, look_away, open_garden, point, text,
}

with test_tabs

test "a hover shows what would fall and what would wake, a click cuts, and Undo takes it back" {
  set_time_limit(120s)
  tab = open_garden()
  tab.click("Ladder")
  (top, cut) = (vec2(0, 0.84), vec2(0, 0.68))
  look(tab)
  expect is_bark(color(tab, top)) and is_brick(color(tab, vec2(0.3, 0.84)))
  look_away(tab)

  point(tab, cut)
  wait(1s)
  look(tab)
  doomed = color(tab, top)
  expect doomed.r > 170 and doomed.g < 110
  for y in [0.64, 0.56, 0.48] { expect color(tab, vec2(0, F32(y))).g > 170 }
  expect color(tab, vec2(0.3, 0.84)).r < 130  // The wall has dimmed.
  look_away(tab)

  click_at(tab, cut)
  wait(2400ms)
  look(tab)
  expect is_brick(color(tab, vec2(-0.011, 0.84))) and is_bark(color(tab, vec2(0, 0.2)))
  look_away(tab)

  tab.click("Undo")
  look(tab)
  expect is_bark(color(tab, top))
  expect text(tab, ".date") == "March, year 1"
}

test "a new tree waits for the first move, and then its sap is shared out week by week" {
  set_time_limit(120s)
  tab = open_garden()
  expect text(tab, ".date") == "April, year 7"
  tab.click("Fan")
  wait(6s)
  expect text(tab, ".date") == "March, year 1"
  expect text(tab, ".score") == "Fan 5% filled · 0 pears picked"
  expect text(tab, ".sap h2") == "This year’s sap: 4,128 drops"
  expect text(tab, ".sap dt") == "Shoots | Fruit | Reserve | To rise"
  expect text(tab, ".sap dd") == "0 | 0 | 0 | 4,128"

  // The first week's ration is a 24th, or 172 drops. Three buds drink all but a tenth of it.
  click_at(tab, vec2(0, 0.52))
  wait(4s)
  expect text(tab, ".sap dd") == "155 | 0 | 17 | 3,956"

  tab.click("Pause")
  wait(6s)
  expect text(tab, ".sap dd") == "155 | 0 | 17 | 3,956"
  tab.click("Hurry")
  wait(4s)
  expect text(tab, ".date") == "June, year 1"
}

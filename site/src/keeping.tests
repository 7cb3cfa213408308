import shading { vec2 }
import test_tabs { BrowserTab, becomes_true, open_tab, wait }
import ./helpers { click_at, figures, kept_text, open_garden, point, reload, text }
import ./plot

with test_tabs

const as_left = "This is your tree, as you left it."
const opening_tree = "April, year 6 | Ladder 94% filled · 123 pears picked"

fn kept_garden(tab: BrowserTab) -> Garden {
  kept.read(kept_text(tab) else panic("nothing is kept")) else panic("it was refused")
}

fn is_tended(tab: BrowserTab) -> Bool { tab.attribute("Head gardener", "aria-pressed") == "true" }

test "a reload opens the garden as it was left, and it waits for Play" {
  set_time_limit(30m)
  tab = open_garden()
  tab.click("Fan")
  click_at(tab, vec2(0, 0.52))
  wait(4s)
  tab.click("Pause")
  (left, garden) = (figures(tab), kept_garden(tab))
  expect left.starts_with("March, year 1 | Fan") and left.ends_with("155 | 0 | 17 | 3,956")

  reload(tab)
  expect figures(tab) == left and text(tab, ".headline") == as_left
  expect tab.is_disabled("Undo") and tab.is_disabled("Redo") and not is_tended(tab)

  // Looking isn't going on.
  point(tab, vec2(0, 0.3))
  expect text(tab, ".headline").starts_with("A cut here takes")
  for button in ["Pause", "Signal"] { tab.click(button) }
  wait(1m)
  expect figures(tab) == left and text(tab, ".headline") == as_left and kept_garden(tab) == garden

  tab.click("Play")
  wait(1400ms)
  var model = copy garden
  model.pass_week()
  expect text(tab, ".date") == "April, year 1" and text(tab, ".headline") != as_left
  expect kept_garden(tab) == model
}

test "someone who has only watched gets the opening tree again" {
  set_time_limit(30m)
  tab = open_garden()
  tab.click("Hurry")
  expect becomes_true(15s, () => text(tab, ".date") == "November, year 6")
  point(tab, vec2(0, 0.3))
  expect text(tab, ".headline").starts_with("A cut here takes")
  reload(tab)
  expect figures(tab).starts_with(opening_tree) and is_tended(tab) and kept_text(tab) is none
}

test "the head gardener's jobs are kept too, and finishing a reopened tree is praised" {
  set_time_limit(30m)
  tab = open_garden(kept: kept.write(plot.showpiece()))
  for button in ["Head gardener", "Hurry"] { tab.click(button) }
  expect becomes_true(10s, () => tab.is_visible("Every wire is filled, in year 6."))
  tab.click("Pause")
  left = figures(tab)

  reload(tab)
  wait(1s)
  expect figures(tab) == left and left.contains("100% filled") and not is_tended(tab)
  expect not tab.is_visible("Every wire is filled, in year 6.")
}

test "a move, a planting or a call for the head gardener is going on" {
  tab = open_tab("/")
  tab.click("Fan")
  tab.reload()
  tab.click("Pause")
  expect text(tab, ".headline") == as_left
  match each(0, 1, 2) {
    0 => tab.press("j")
    1 => tab.click("Lattice")
    else => tab.click("Head gardener")
  }

  expect text(tab, ".headline") != as_left
}

test "of several tabs, the one that changed last is kept, and none changes another" {
  set_time_limit(30m)
  (watching, first, second) = (open_garden(), open_garden(), open_garden())
  first.click("Fan")
  second.click("Lattice")
  (fan, lattice) = (figures(first), figures(second))
  expect fan.contains("Fan") and lattice.contains("Lattice")

  watching.show()
  wait(5s)
  expect figures(watching).starts_with("May, year 6 | Ladder")
  expect kept_garden(watching).pattern == :lattice and figures(first) == fan

  first.press("j")
  expect kept_garden(first).pattern == :fan and figures(second) == lattice
  second.close()
  reload(watching)
  expect figures(watching) == figures(first)

  // Both now play the fan at once, and each tab's goes its own way.
  for tab in [first, watching] { tab.click("Play") }
  wait(2s)
  watching.click("Pause")
  paused = figures(watching)
  wait(4s)
  first.click("Pause")
  expect figures(watching) == paused and figures(first) != paused
  reload(watching)
  expect figures(watching) == figures(first)
}

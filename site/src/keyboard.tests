import test_tabs { wait }
import ./helpers { open_garden, text }

with test_tabs

test "the keys alone can train a tree, and time stands still behind the help" {
  set_time_limit(15m)
  tab = open_garden()
  expect text(tab, ".headline")
    == "Train a pear tree flat against the wall, with only cuts, ties and notches."
  tab.click("Ladder")
  tab.press("j")
  expect text(tab, ".score") == "Ladder 3% filled · 0 pears picked"

  tab.press("?")
  wait(6s)
  expect tab.is_visible("How to train a pear tree") and text(tab, ".date") == "March, year 1"
  tab.click("Back to the garden")
  wait(6s)
  expect text(tab, ".date") == "April, year 1"

  tab.press("ctrl+z")
  expect text(tab, ".score") == "Ladder 5% filled · 0 pears picked"
  tab.press("ctrl+z")
  expect text(tab, ".date") == "April, year 6"
}

test "the keys alone can preview and make a cut and a tie that the advice doesn't ask for" {
  set_time_limit(15m)
  tab = open_garden()
  tab.click("Ladder")
  tab.press("up")
  expect text(tab, ".headline") == "A cut here takes 24 cm of wood, and wakes 4 buds."
  tab.press("down")
  expect text(tab, ".headline").starts_with("A cut here takes 32 cm of wood")
  expect text(tab, ".score").starts_with("Ladder 5% filled")
  tab.press("x")
  expect text(tab, ".score").starts_with("Ladder 3% filled")

  // The ring is on the new leader, which is tried on the trunk's wire and then on the lowest.
  tab.press("h")
  wait(6s)
  for key in ["up", "t"] { tab.press(key) }
  expect text(tab, ".detail") == "Upright wood races away, and sets no fruit."
  tab.press("t")
  expect text(tab, ".headline").starts_with("Press X to tie it here.")
  expect text(tab, ".detail") == "Leaning wood grows slowly, and sets fruit."
  tab.press("x")
  expect text(tab, ".headline") == "Drag the ringed shoot onto the lit wire, as its new leader."
}

import test_tabs {
  BoundingBox, BrowserTab, becomes_true, css, open_blank_tab, open_tab, role, wait,
}
import ./helpers { StillDisplay, figures, kept_text, open_garden, question, text }
import ./picture { Display }
import ./rules/gardens { fifteen_years }
import ./rules/kept

with test_tabs

test "showing and hiding the signal leaves the garden as it was" with Display = StillDisplay {} {
  tab = open_tab("/")
  for button in ["Fan", "Signal", "Signal"] { tab.click(button) }
  expect figures(tab) == "March, year 1 | Fan 5% filled · 0 pears picked | 0 | 0 | 0 | 4,128"
}

// The buttons are read from the screen and every letter is tried, so that new ones are covered too.
fn idle_buttons(tab: BrowserTab) -> List<Text> {
  var labels = List<Text>()
  for part in tab.screen().split('[').list()[1..] {
    button = part.cut(']').0
    if not button.ends_with(", disabled") { labels.push(button.cut(',').0) }
  }

  labels.filter(label => label is not "Ladder" | "Fan" | "Lattice" | "Undo" | "Redo")
}

fn idle_keys() -> List<Text> {
  var keys: List<Text> = ["up", "down", "left", "right", "shift+z", "escape", "?", "escape"]
  for letter in "abcdefghiklmnopqrstuvwyz".chars { keys.push("{letter}") }
  keys
}

type Press = button(u8) | key(u8)
type Presses = List<Press> where it.size <= 12

// The tab must get no frames, so that time stays stopped whatever is pressed.
fn expect_no_change(presses: [Press]) {
  tab = open_tab("/")
  tab.click("Fan")
  tab.press("j")
  was = (figures(tab), kept_text(tab))
  for press in presses {
    (buttons, keys) = (idle_buttons(tab), idle_keys())
    match press {
      :button(k) => tab.click(role(:button, buttons[k % buttons.size]))
      :key(k) => tab.press(keys[k % keys.size])
    }

    expect (figures(tab), kept_text(tab)) == was
  }
}

test "no button or key changes the garden, but for a move, a planting, Undo or Redo" (
  presses: Presses,
) with Display = StillDisplay {} {
  set_time_limit(30m)
  expect_no_change(presses)
}

test "pressing any idle button or key twice running leaves the garden as it was"
    with Display = StillDisplay {} {
  set_time_limit(5m)
  twice = List.filled_by(2 * idle_keys().size, k => u8(k / 2))
  expect_no_change(twice.map(k => Press.key(k)) + twice.map(k => Press.button(k)))
}

// ## The question before planting

test "planting asks before it replaces an old tree, but not a maiden, and Space never says yes" {
  set_time_limit(1h)
  ladder = kept.write(fifteen_years())
  tab = open_garden(kept: ladder)
  tab.click("Fan")
  expect kept_text(tab) == ladder and tab.is_visible(question)
  tab.press("escape")
  expect kept_text(tab) == ladder and not tab.is_visible(question)
  tab.double_click("Fan")
  expect kept_text(tab) == ladder and tab.is_visible(question)

  tab.click("Plant a fan")
  expect figures(tab).starts_with("March, year 1 | Fan") and not tab.is_visible(question)
  tab.click("Ladder")
  expect figures(tab).starts_with("March, year 1 | Ladder") and not tab.is_visible(question)

  for key in ["g", "h"] { tab.press(key) }
  expect becomes_true(1m, () => text(tab, ".date") == "March, year 3")
  (shown, grown) = (figures(tab), kept_text(tab))
  for is_asking in [true, false, true] {
    tab.press("space")
    if is_asking { wait(3s) }
    expect (figures(tab), kept_text(tab)) == (shown, grown)
    expect tab.is_visible(question) == is_asking
  }

  // Time stood still while it asked, and now goes on as it did.
  tab.press("enter")
  wait(3s)
  expect text(tab, ".date").ends_with("year 3") and figures(tab) != shown
}

test "a double click isn't a yes, even where that button comes up under the pointer"
    with Display = StillDisplay {} {
  set_time_limit(5m)
  tab = open_blank_tab()
  tab.add_touch_screen()
  tab.resize(320, 335)
  tab.visit("/")
  for key in ["up", "x"] { tab.press(key) }
  (own, button) = (kept_text(tab), tab.bounding_box("Lattice"))
  tab.double_click("Lattice")
  expect kept_text(tab) == own

  middle = BoundingBox {
    x: button.x + button.width / 2,
    y: button.y + button.height / 2,
    width: 1,
    height: 1,
  }

  expect tab.bounding_box("Plant a lattice").overlaps(middle)
}

// ## The help

test "the help explains untying, notching and summer pruning, and what their shoots cost"
    with Display = StillDisplay {} {
  tab = open_tab("/")
  tab.press("?")
  for part in [
    "To untie one, drag it clear of the wires",
    "twentieth of its signal",
    "July or August",
    "sap that the pears could have had",
    "or cut again\nN",
  ] {
    expect tab.screen().contains(part)
  }
}

fn is_in_help(tab: BrowserTab, target: Str) -> Bool {
  (help, part) = (tab.bounding_box(css(".help")), tab.bounding_box(target))
  0 <= help.y <= part.y and part.y + part.height <= help.y + help.height
}

test "the help opens at its title, by the button or the key, wherever it was last left"
    with Display = StillDisplay {} {
  set_time_limit(5m)
  tab = open_tab("/")
  for (width, height) in [(1366, 768), (960, 600), (390, 844), (568, 320)] {
    tab.resize(width, height)
    for is_by_key in [false, true, false] {
      if is_by_key { tab.press("?") } else { tab.click("Help") }
      expect is_in_help(tab, css(".help h2")) and is_in_help(tab, css(".help h2 + p"))
      tab.scroll_by(css(".help"), 0.0, 5000.0)
      expect is_in_help(tab, "Back to the garden") and not is_in_help(tab, css(".help h2"))
      if is_by_key { tab.press("escape") } else { tab.click("Back to the garden") }
    }
  }
}

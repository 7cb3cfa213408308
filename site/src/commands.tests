// These tabs get no frames, so time stays stopped whatever is pressed.
import test_tabs { BrowserTab, css, open_tab, role }
import ./helpers { StillDisplay, figures, kept_text }
import ./picture { Display }

with test_tabs, Display = StillDisplay {}

test "showing and hiding the signal leaves the garden as it was" {
  tab = open_tab("/")
  for button in ["Fan", "Signal", "Signal"] { tab.click(button) }
  expect figures(tab) == "March, year 1 | Fan 5% filled · 0 pears picked | 0 | 0 | 0 | 4,128"
}

// The buttons are read from the screen and every letter is tried, so that new ones are covered too.
fn idle_buttons(tab: BrowserTab) -> List<Text> {
  var labels = List<Text>()
  for part in tab.screen().split('[').list()[1..] {
    button = part.cut(']').0
    if not button.ends_with(", disabled") { labels.push(button.cut(',').0) }
  }

  labels.filter(label => label is not "Ladder" | "Fan" | "Lattice" | "Undo" | "Redo")
}

fn idle_keys() -> List<Text> {
  var keys: List<Text> = ["up", "down", "left", "right", "shift+z", "escape", "?", "escape"]
  for letter in "abcdefghiklmnopqrstuvwyz".chars { keys.push("{letter}") }
  keys
}

type Press = button(u8) | key(u8)
type Presses = List<Press> where it.size <= 12

fn expect_no_change(presses: [Press]) {
  tab = open_tab("/")
  tab.click("Fan")
  tab.press("j")
  was = (figures(tab), kept_text(tab))
  for press in presses {
    (buttons, keys) = (idle_buttons(tab), idle_keys())
    match press {
      :button(k) => tab.click(role(:button, buttons[k % buttons.size]))
      :key(k) => tab.press(keys[k % keys.size])
    }

    expect (figures(tab), kept_text(tab)) == was
  }
}

test "no button or key changes the garden, but for a move, a planting, Undo or Redo" (
  presses: Presses,
) {
  set_time_limit(30m)
  expect_no_change(presses)
}

test "nor does any of them when it's turned on and off again" {
  set_time_limit(5m)
  twice = List.filled_by(2 * idle_keys().size, k => u8(k / 2))
  expect_no_change(twice.map(k => Press.key(k)) + twice.map(k => Press.button(k)))
}

test "the help explains untying, notching and summer pruning, and what their shoots cost" {
  tab = open_tab("/")
  tab.press("?")
  for part in [
    "To untie one, drag it clear of the wires",
    "twentieth of its signal",
    "July or August",
    "sap that the pears could have had",
    "or cut again\nN",
  ] {
    expect tab.screen().contains(part)
  }
}

fn is_in_help(tab: BrowserTab, target: Str) -> Bool {
  (help, part) = (tab.bounding_box(css(".help")), tab.bounding_box(target))
  0 <= help.y <= part.y and part.y + part.height <= help.y + help.height
}

test "the help opens at its title, by the button or the key, wherever it was last left" {
  set_time_limit(5m)
  tab = open_tab("/")
  for (width, height) in [(1366, 768), (960, 600), (390, 844), (568, 320)] {
    tab.resize(width, height)
    for is_by_key in [false, true, false] {
      if is_by_key { tab.press("?") } else { tab.click("Help") }
      expect is_in_help(tab, css(".help h2")) and is_in_help(tab, css(".help h2 + p"))
      tab.scroll_by(css(".help"), 0.0, 5000.0)
      expect is_in_help(tab, "Back to the garden") and not is_in_help(tab, css(".help h2"))
      if is_by_key { tab.press("escape") } else { tab.click("Back to the garden") }
    }
  }
}

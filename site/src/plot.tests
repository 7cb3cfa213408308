import shading { vec2 }
import test_tabs { open_tab, wait }
import ./helpers { StillDisplay, click_at, figures, kept_text, open_garden, point, question, text }
import ./picture { Display }
import ./rules/kept

with test_tabs

test "Redo brings back an undone planting with all its years, until the next move" {
  set_time_limit(30m)
  tab = open_garden()
  tab.click("Pause")
  ladder = figures(tab)
  for button in ["Fan", "Head gardener", "Hurry"] { tab.click(button) }
  wait(38s)
  tab.click("Pause")
  (fan, kept_fan) = (figures(tab), kept_text(tab))
  expect fan.contains("year 3 | Fan") and tab.is_disabled("Redo")

  tab.click("Undo")
  expect figures(tab) == ladder
  for button in ["Head gardener", "Play"] { tab.click(button) }
  wait(5s)
  expect text(tab, ".date") == "May, year 6"
  later = figures(tab)

  // Time stops, and the head gardener goes.
  tab.click("Redo")
  wait(3s)
  expect figures(tab) == fan and tab.attribute("Head gardener", "aria-pressed") == "false"
  expect kept_text(tab) == kept_fan

  tab.click("Undo")
  expect figures(tab) == later and tab.is_enabled("Redo")
  click_at(tab, vec2(0, 0.3))
  expect tab.is_disabled("Redo")
}

test "the key for Redo is in the help, and lets go of wood that's held" {
  set_time_limit(15m)
  tab = open_garden()
  tab.click("Ladder")
  for key in ["j", "ctrl+z"] { tab.press(key) }
  point(tab, vec2(0, 0.3))
  tab.pointer_down()
  expect text(tab, ".headline").starts_with("A cut here takes")
  tab.press("ctrl+shift+z")
  expect not text(tab, ".headline").starts_with("A cut here takes")
  tab.pointer_up()
  expect text(tab, ".score") == "Ladder 3% filled · 0 pears picked"

  tab.press("?")
  expect tab.screen().contains("Redo what you undid\nCtrl Shift Z")
}

test "Undo and Redo go back and forth over the last 50 plantings, and no more"
    with Display = StillDisplay {} {
  set_time_limit(15m)
  tab = open_tab("/")
  for button in ["Ladder", "Fan"] { tab.click(button) }
  for _ in 0..50 { tab.click("Lattice") }
  for (button, maiden) in [("Undo", "Fan"), ("Redo", "Lattice")] {
    for _ in 0..50 {
      expect tab.is_enabled(button)
      tab.click(button)
    }

    expect tab.is_disabled(button) and figures(tab).starts_with("March, year 1 | {maiden}")
  }
}

type Answer = yes | space | enter | escape
type Step = plant(Pattern, Answer) | cut | undo | redo | reload
type Steps = List<Step> where it.size <= 12

// This tab gets no frames, so no time passes. Each garden is known by its figures and its kept
// text.
test "Undo and Redo go through the gardens that there have been, and the one on show is kept" (
  steps: Steps,
) with Display = StillDisplay {} {
  set_time_limit(30m)
  tab = open_tab("/")
  var gardens: List<(Text, Text?)> = [(figures(tab), kept.write(showpiece()))]
  var at = 0, is_watching = true
  for step in steps {
    var is_declined = false
    match step {
      :plant(pattern, answer) => {
        tab.click(pattern.title)

        // Only a yes replaces the visitor's own tree after its first year.
        is_asked = not is_watching and not gardens[at].0.contains(", year 1 |")
        expect tab.is_visible(question) == is_asked
        if is_asked and answer is :yes {
          tab.click("Plant a {pattern.name}")
        } else if is_asked {
          tab.press(answer.name)
          is_declined = true
        }
      }
      :cut => {
        for key in ["up", "down"] { tab.press(key) }

        // A stump has nothing left to cut.
        if not text(tab, ".headline").starts_with("A cut here takes") { continue }
        tab.press("x")
      }
      :undo => tab.press("ctrl+z")
      :redo => tab.press("ctrl+shift+z")
      :reload => tab.reload()
    }

    match step {
      :undo => at = max(at - 1, 0)
      :redo => at = min(at + 1, gardens.size - 1)
      :reload => (gardens, at) = ([gardens[at]], 0)
      :plant(_, _) if is_declined => expect not tab.is_visible(question)
      else => {
        expect kept_text(tab) != gardens[at].1 or step is :plant(_, _)
        (at, is_watching) = (at + 1, false)
        gardens.truncate(at)
        gardens.push((figures(tab), kept_text(tab)))
      }
    }

    expect figures(tab) == gardens[at].0
    expect kept_text(tab) == (if is_watching { none } else { gardens[at].1 })
    expect tab.is_enabled("Undo") == (at > 0) and tab.is_enabled("Redo") == (at + 1 < gardens.size)
  }
}

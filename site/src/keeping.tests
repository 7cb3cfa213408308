import shading { vec2 }
import test_tabs { BrowserTab, becomes_true, css, open_blank_tab, open_tab, wait }
import ./helpers {
  StillDisplay, click_at, figures, kept_garden, kept_text, open_garden, point, text,
}
import ./picture { Display }
import ./plot
import ./rules/kept { coil }

with test_tabs

const as_left = "This is your tree, as you left it."
const opening_tree = "April, year 6 | Ladder 94% filled · 123 pears picked"

fn is_tended(tab: BrowserTab) -> Bool { tab.attribute("Head gardener", "aria-pressed") == "true" }

test "a reload opens the garden as it was left, and it waits for Play" {
  set_time_limit(30m)
  tab = open_garden()
  tab.click("Fan")
  click_at(tab, vec2(0, 0.52))
  wait(4s)
  tab.click("Pause")
  (left, garden) = (figures(tab), kept_garden(tab))
  expect left.starts_with("March, year 1 | Fan") and left.ends_with("155 | 0 | 17 | 3,956")

  tab.reload()
  expect figures(tab) == left and text(tab, ".headline") == as_left
  expect tab.is_disabled("Undo") and tab.is_disabled("Redo") and not is_tended(tab)

  // Looking isn't going on.
  point(tab, vec2(0, 0.3))
  expect text(tab, ".headline").starts_with("A cut here takes")
  for button in ["Pause", "Signal"] { tab.click(button) }
  wait(1m)
  expect figures(tab) == left and text(tab, ".headline") == as_left and kept_garden(tab) == garden

  tab.click("Play")
  wait(1400ms)
  var model = copy garden
  model.pass_week()
  expect text(tab, ".date") == "April, year 1" and text(tab, ".headline") != as_left
  expect kept_garden(tab) == model
}

test "someone who has only watched gets the opening tree again" {
  set_time_limit(30m)
  tab = open_garden()
  tab.click("Hurry")
  expect becomes_true(15s, () => text(tab, ".date") == "November, year 6")
  point(tab, vec2(0, 0.3))
  expect text(tab, ".headline").starts_with("A cut here takes")
  tab.reload()
  expect figures(tab).starts_with(opening_tree) and is_tended(tab) and kept_text(tab) is none
}

test "the head gardener's jobs are kept too, and finishing a reopened tree is praised" {
  set_time_limit(30m)
  tab = open_garden(kept: kept.write(plot.showpiece()))
  for button in ["Head gardener", "Hurry"] { tab.click(button) }
  expect becomes_true(10s, () => tab.is_visible("Every wire is filled, in year 6."))
  tab.click("Pause")
  left = figures(tab)

  tab.reload()
  wait(1s)
  expect figures(tab) == left and left.contains("100% filled") and not is_tended(tab)
  expect not tab.is_visible("Every wire is filled, in year 6.")
}

test "a move, a planting or a call for the head gardener is going on"
    with Display = StillDisplay {} {
  tab = open_tab("/")
  tab.click("Fan")
  tab.reload()
  tab.click("Pause")
  expect text(tab, ".headline") == as_left
  match each(0, 1, 2) {
    0 => tab.press("j")
    1 => tab.click("Lattice")
    else => tab.click("Head gardener")
  }

  expect text(tab, ".headline") != as_left
}

test "of several tabs, the one that changed last is kept, and none changes another" {
  set_time_limit(30m)
  (watching, first, second) = (open_garden(), open_garden(), open_garden())
  first.click("Fan")
  second.click("Lattice")
  (fan, lattice) = (figures(first), figures(second))
  expect fan.contains("Fan") and lattice.contains("Lattice")

  watching.show()
  wait(5s)
  expect figures(watching).starts_with("May, year 6 | Ladder")
  expect kept_garden(watching).pattern == :lattice and figures(first) == fan

  first.press("j")
  expect kept_garden(first).pattern == :fan and figures(second) == lattice
  second.close()
  watching.reload()
  expect figures(watching) == figures(first)

  // Both now play the fan at once, and each tab's goes its own way.
  for tab in [first, watching] { tab.click("Play") }
  wait(2s)
  watching.click("Pause")
  paused = figures(watching)
  wait(4s)
  first.click("Pause")
  expect figures(watching) == paused and figures(first) != paused
  watching.reload()
  expect figures(watching) == figures(first)
}

const unreadable = "Your kept tree couldn’t be opened."

const unkept =
  "This browser can’t keep your tree. You can play on, but closing the page may lose it."

test "the page says so if what's kept is damaged, and watching doesn't replace it" {
  set_time_limit(15m)
  sound = kept.write(Garden(:fan, 0))
  damaged = each(
    sound[..sound.size / 2],
    sound.replace(`"rising":4128`, `"rising":4127`),
    sound.replace(`"id":7,`, `"id":6,`),
  )

  tab = open_garden(kept: damaged)
  expect figures(tab).starts_with(opening_tree) and is_tended(tab) and tab.is_visible(unreadable)
  wait(2s)
  expect kept_text(tab) == damaged

  tab.click("Lattice")
  tab.reload()
  expect text(tab, ".headline") == as_left and not tab.is_visible(unreadable)
}

test "the page opens whatever text the browser holds" (held: Text) {
  set_time_limit(10m)
  tab = open_blank_tab()
  tab.store(:local, "garden", held)
  tab.visit("/")
  expect figures(tab).starts_with(opening_tree) and tab.is_visible(unreadable)
}

test "the page opens on the longest branch and the largest numbers that can be read" {
  set_time_limit(30m)
  tab = open_garden(
    kept: coil(2000)
      .replace(`"year":1,`, `"year":1000000000000,`)
      .replace(`"next_id":2000`, `"next_id":1000000000000`)
  )
  expect text(tab, ".headline") == as_left
  tab.click("Hurry")
  wait(2s)
  expect text(tab, ".date") == "April, year 1000000000000"
}

test "with the storage full, the page says so once, and play goes on" {
  set_time_limit(30m)
  tab = open_garden()
  tab.set_storage_full(true)
  wait(2s)
  expect not tab.is_visible(unkept) and not tab.is_visible(unreadable)
  tab.click("Lattice")
  expect tab.is_visible(unkept)
  tab.click(css(".toasts button"))

  first_job = "Cut at the ring, just above where the wires branch."
  tab.press("j")
  expect text(tab, ".headline") != first_job
  tab.click("Undo")
  expect text(tab, ".headline") == first_job
  tab.click("Redo")
  expect text(tab, ".headline") != first_job

  // Only ties can add to the score.
  expect text(tab, ".score") == "Lattice 1% filled · 0 pears picked"
  tab.click("Hurry")
  while text(tab, ".date") != "March, year 2" {
    wait(400ms)
    tab.press("j")
    expect not tab.is_visible(unkept)
  }

  expect kept_text(tab) is none and text(tab, ".score") == "Lattice 7% filled · 0 pears picked"

  // It's kept after all once there's room.
  tab.set_storage_full(false)
  wait(1s)
  expect kept_garden(tab).date.year == 2
}

import shading { vec2 }
import test_tabs { becomes_true, wait }
import ./helpers { click_at, open_garden, text }
import ./rules/gardener
import ./rules/gardens { fifteen_years, finished, scarred_tier }
import ./rules/kept

with test_tabs

test "after a cut through the trunk, the page asks for a notch and rings its shoot as the new leader" {
  set_time_limit(15m)
  tab = open_garden()
  tab.click("Pause")
  click_at(tab, vec2(0, 0.61))
  expect text(tab, ".score").starts_with("Ladder 25% filled")
  tab.click("Head gardener")
  expect text(tab, ".headline") == "Turn on Notch. Nick the bark at the ringed bud."
  tab.click("Notch")
  expect text(tab, ".headline") == "Nick the bark at the ringed bud."

  tab.press("j")
  tab.click("Hurry")
  leader = "Drag the ringed shoot onto the lit wire, as its new leader."
  expect becomes_true(6s, () => text(tab, ".headline") == leader)
}

test "where no notch would do, the page says which year a bud is due in" {
  set_time_limit(15m)
  tab = open_garden(kept: kept.write(scarred_tier(1)))
  tab.click("Play")
  expect text(tab, ".headline")
    == "Wait for a bud beside the bare wire, which is due to wake in year 8."
}

test "on a finished tree, the line says why it waits for July, and then asks for the pruning" {
  set_time_limit(15m)
  var in_may = finished(:ladder, 4)
  gardener.tend(edit in_may, 11)
  tab = open_garden(kept: kept.write(in_may))
  tab.click("Play")
  expect text(tab, ".headline") == "Let the side shoots on bare, leaning wood grow until July."
  expect becomes_true(10s, () => text(tab, ".date").starts_with("July"))
  expect text(tab, ".headline") == "Cut the ringed shoot off at its base."
}

test "the line below says why trained wood must go, and for long enough if the gardener cuts it" {
  set_time_limit(15m)

  // This has lost its top tier on the right, where no notch would do and no bud is due.
  tab = open_garden(kept: kept.write(scarred_tier(7)))
  for button in ["Play", "Pause"] { tab.click(button) }
  why = "Its signal keeps asleep a bud that the bare wire needs. The branch will grow back."
  expect text(tab, ".headline") == "Shorten the trained branch at the ring."
  expect text(tab, ".detail") == why

  tab.click("Head gardener")
  tab.click("Play")
  wait(4s)
  expect text(tab, ".headline") == "The head gardener cuts back some trained wood."
  expect text(tab, ".detail") == why
  wait(4s)
  expect text(tab, ".detail").starts_with("The head gardener is at work.")
}

test "with no job to do, the line says what the tool, a pause or the head gardener means" {
  set_time_limit(15m)
  var in_january = fifteen_years()
  gardener.tend(edit in_january, 22)
  tab = open_garden(kept: kept.write(in_january))
  for (button, detail) in [
    ("Play", "Click wood to cut it, or drag a green shoot onto a wire."),
    ("Notch", "Click a bud to notch it, or drag a green shoot onto a wire."),
    ("Pause", "Time is stopped until you press Play."),
    (
      "Head gardener",
      "The head gardener is at work. Point at a bud to see whether a notch would wake it.",
    ),
  ] {
    tab.click(button)
    expect text(tab, ".headline")
      == "The tree is resting. Buds that are woken now will grow in spring."
    expect text(tab, ".detail") == detail
  }
}

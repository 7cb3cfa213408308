import shading { vec2 }
import test_tabs { becomes_true, css, open_blank_tab, wait }
import ./helpers {
  click_at, color, figures, is_bark, kept_garden, kept_text, look, on_arm, open_garden, point, text,
}
import ./rules/gardens { fifteen_years }
import ./rules/kept

with test_tabs

const no_gpu = "This garden needs a browser with WebGPU."

test "with no GPU, a click on the blank page, the keys and the buttons leave the kept tree alone" {
  set_time_limit(15m)
  ladder = kept.write(fifteen_years())
  tab = open_blank_tab()
  tab.store(:local, "garden", ladder)
  tab.visit("/")
  expect tab.is_visible(no_gpu)
  tab.point_at(css("canvas"), 640.0, 600.0)
  tab.pointer_down()
  tab.pointer_up()
  expect text(tab, ".score").starts_with("Ladder 100% filled")
  for key in ["up", "x", "j"] { tab.press(key) }
  for button in ["Fan", "Play", "Head gardener"] {
    if tab.is_enabled(button) { tab.click(button) }
  }

  wait(5s)
  expect kept_text(tab) == ladder

  with_gpu = open_garden()
  expect figures(with_gpu).starts_with("July, year 15 | Ladder 100% filled")
  expect text(with_gpu, ".spurs") == "146 spurs"
}

test "losing the GPU ends a preview or a press, and play goes on once the picture is back" {
  set_time_limit(15m)
  ladder = fifteen_years()
  tab = open_garden(kept: kept.write(ladder))
  point(tab, on_arm)
  expect text(tab, ".headline").starts_with("A cut here takes")
  tab.lose_gpu(missing_for: 3s)
  expect text(tab, ".headline") == "This is your tree, as you left it."
  click_at(tab, on_arm)
  expect becomes_true(3s, () => tab.is_visible(no_gpu))
  click_at(tab, on_arm)
  wait(5s)
  expect kept_garden(tab) == ladder and not tab.is_visible(no_gpu)

  // This press outlasts the loss.
  point(tab, on_arm + vec2(0.2, 0))
  tab.pointer_down()
  tab.lose_gpu(missing_for: 1s)
  wait(3s)
  tab.pointer_up()
  expect kept_garden(tab) == ladder

  click_at(tab, on_arm)
  expect not text(tab, ".score").starts_with("Ladder 100%")
  tab.click("Undo")
  expect kept_garden(tab) == ladder

  // Nor do the keys leave anything to happen when it's back.
  tab.press("up")
  tab.lose_gpu(missing_for: 1s)
  for key in ["x", "ctrl+shift+z", "g", "p", "up"] { tab.press(key) }
  expect tab.is_disabled("Redo") and tab.is_disabled("Play") and tab.is_enabled("Help")
  wait(5s)
  tab.press("x")
  expect kept_garden(tab) == ladder and tab.is_enabled("Redo")

  // The question before planting is withdrawn too.
  tab.click("Fan")
  expect tab.is_visible("Keep my tree")
  tab.lose_gpu()
  expect not tab.is_visible("Keep my tree") and kept_garden(tab) == ladder
}

test "the garden outlasts the loss of the GPU" {
  set_time_limit(15m)
  tab = open_garden()
  tab.click("Ladder")
  tab.lose_gpu(missing_for: 3s)
  expect becomes_true(3s, () => tab.is_visible("This garden needs a browser with WebGPU."))
  wait(5s)
  look(tab)
  expect is_bark(color(tab, vec2(0, 0.84))) and text(tab, ".date") == "March, year 1"
}

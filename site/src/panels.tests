import shading { Vec2, vec2 }
import test_tabs { BoundingBox, BrowserTab, css, wait }
import ./helpers { fifteen_years, is_bark, kept_garden, look, open_garden, text }
import ./rules/gardener
import ./rules/kept
import ./rules/pattern { Pattern }
import ./scene/framing { Framing }

with test_tabs

// The view when it's zoomed right out, on a tree that's within its wires.
fn view_of(tab: BrowserTab) -> Framing {
  canvas = tab.bounding_box(css("canvas"))
  Framing { window: vec2(F32(canvas.width), F32(canvas.height)) }
}

fn pixel_in(framing: Framing, at: Vec2) -> (F64, F64) {
  pixel = (at - framing.place_under(Vec2.zero())) * vec2(1, -1) / framing.scale()
  (F64(pixel.x), F64(pixel.y))
}

fn tap_twice(tab: BrowserTab, pixel: (F64, F64)) {
  for _ in 0..2 {
    tab.finger_down(css("canvas"), pixel.0, pixel.1)
    tab.finger_up()
  }
}

// No panel overlaps the box around every pattern's wires, from the ground up.
fn expect_patterns_clear(tab: BrowserTab) {
  framing = view_of(tab)
  (from, to) = (pixel_in(framing, vec2(-2.16, 2.28)), pixel_in(framing, vec2(2.16, 0)))
  wires = BoundingBox { x: from.0, y: from.1, width: to.0 - from.0, height: to.1 - from.1 }
  expect tab.bounding_boxes(css(".panel")).filter(panel => panel.overlaps(wires)) == []
}

test "on a short phone, a new tree and its wires are clear, and two taps on the ring head it back" {
  set_time_limit(1h)
  tab = open_garden(by_touch: true)
  for (width, height) in [(320, 568), (360, 560), (375, 553), (360, 640), (390, 664), (568, 320)] {
    tab.resize(width, height)
    for pattern in Pattern.all {
      tab.click(pattern.title)
      wait(200ms)
      expect tab.is_visible("With the tip gone, its signal stops, and the nearest buds wake.")
      expect_patterns_clear(tab)

      var maiden = kept_garden(tab)
      job = gardener.next_job(maiden) else panic("there's no job")
      maiden.make(job.move)
      tap_twice(tab, pixel_in(view_of(tab), job.at))
      expect kept_garden(tab) == maiden
    }
  }

  // The picture is where the pointer takes it to be.
  look(tab)
  (x, y) = pixel_in(view_of(tab), vec2(0, 0.2))
  expect is_bark(tab.color_at(css("canvas"), x, y))
}

test "two taps on the line, the date or the sap don't touch the trunk behind it" {
  set_time_limit(15m)
  ladder = fifteen_years()
  tab = open_garden(by_touch: true, kept: kept.write(ladder))
  tab.resize(375, 553)
  wait(200ms)
  tab.finger_down(css("canvas"), 167.5, 260.0)
  tab.finger_down(css("canvas"), 207.5, 260.0, finger: 2)
  tab.finger_move(css("canvas"), 107.5, 260.0)
  tab.finger_move(css("canvas"), 267.5, 260.0, finger: 2)
  tab.finger_up(finger: 2)
  tab.finger_up()

  for words in [".detail", ".score", ".sap dl"] {
    box = tab.bounding_box(css(words))
    for _ in 0..2 {
      tab.finger_down(css("canvas"), 187.5, box.y + box.height / 2)
      tab.finger_up()
      expect text(tab, ".headline") == "This is your tree, as you left it."
    }
  }

  expect tab.is_disabled("Undo") and kept_garden(tab) == ladder

  // It's the trunk that runs on behind the line.
  tab.finger_down(css("canvas"), 187.5, tab.bounding_box(css(".hint")).y - 5)
  tab.finger_up()
  expect text(tab, ".headline").starts_with("A cut here takes")
}

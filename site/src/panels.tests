import shading { Vec2, vec2 }
import test_tabs { BoundingBox, BrowserTab, css, open_blank_tab, wait }
import ./helpers { StillDisplay, kept_garden, look, open_garden, tap_at, text }
import ./picture { Display }
import ./rules/gardener
import ./rules/gardens { fifteen_years }
import ./rules/kept
import ./rules/limbs { Limb, find, lay_out }
import ./rules/pattern { Pattern }
import ./scene/framing { Framing }

with test_tabs

// The view when it's zoomed right out, on a tree that's within its wires.
fn view_of(tab: BrowserTab) -> Framing {
  canvas = tab.bounding_box(css("canvas"))
  clearing = tab.bounding_box(css(".clearing"))
  Framing {
    window: vec2(F32(canvas.width), F32(canvas.height)),
    margins: (F32(clearing.y), F32(canvas.height - clearing.y - clearing.height)),
  }
}

fn pixel_in(framing: Framing, at: Vec2) -> (F64, F64) {
  pixel = (at - framing.place_under(Vec2.zero())) * vec2(1, -1) / framing.scale()
  (F64(pixel.x), F64(pixel.y))
}

fn tap_twice(tab: BrowserTab, pixel: (F64, F64)) {
  for _ in 0..2 {
    tab.finger_down(css("canvas"), pixel.0, pixel.1)
    tab.finger_up()
  }
}

// ## On a phone

// No panel overlaps the box around every pattern's wires, from the ground up.
fn expect_patterns_clear(tab: BrowserTab) {
  framing = view_of(tab)
  (from, to) = (pixel_in(framing, vec2(-2.16, 2.28)), pixel_in(framing, vec2(2.16, 0)))
  wires = BoundingBox { x: from.0, y: from.1, width: to.0 - from.0, height: to.1 - from.1 }
  expect tab.bounding_boxes(css(".panel")).filter(panel => panel.overlaps(wires)) == []
}

test "on a short phone, a new tree and its wires are clear, and two taps on the ring head it back" {
  set_time_limit(1h)
  tab = open_garden(by_touch: true)
  for (width, height) in [(320, 568), (360, 560), (375, 553), (360, 640), (390, 664), (568, 320)] {
    tab.resize(width, height)
    for pattern in Pattern.all {
      tab.click(pattern.title)
      wait(200ms)
      expect tab.is_visible("With the tip gone, its signal stops, and the nearest buds wake.")
      expect_patterns_clear(tab)

      var maiden = kept_garden(tab)
      job = gardener.next_job(maiden) else panic("there's no job")
      maiden.make(job.move)
      tap_twice(tab, pixel_in(view_of(tab), job.at))
      expect kept_garden(tab) == maiden
    }
  }

  // The ring is drawn where the pointer takes it to be.
  tab.click("Ladder")
  look(tab)
  for side in [vec2(0.06, 0), vec2(-0.06, 0)] {
    (x, y) = pixel_in(view_of(tab), vec2(0, 0.68) + side)
    expect [-1.0, 0.0, 1.0].any(off => tab.color_at(css("canvas"), x + off, y).b > 200)
  }
}

// These are on either side of each size at which the layout changes.
fn phones(by_touch: Bool) -> List<(Int, Int)> {
  var sizes = List<(Int, Int)>()
  for width in [320, 340, 359, 360, 375, 390, 430, 480] {
    for height in [550, 620, 621, 667, 760, 761, 844, 932] { sizes.push((width, height)) }
  }

  for width in [568, 592, 640, 699, 700, 840, 841, 891, 956] {
    for height in [320, 360, 390, 440, 520] { sizes.push((width, height)) }
  }

  // A phone that unfolds is only told from a small window by its touch screen.
  if by_touch {
    sizes.extend([(641, 521), (720, 540), (841, 673), (673, 841), (959, 600)])
  }

  sizes
}

test "on any phone, the panels leave the pattern clear, and the line and every button in reach"
    with Display = StillDisplay {} {
  set_time_limit(15m)
  tab = open_blank_tab()
  by_touch = each(true, false)
  if by_touch { tab.add_touch_screen() }
  tab.visit("/")

  // The greeting has the longest headline and the longest detail of any line.
  var views = List<Framing>()
  for is_greeting in [true, false] {
    expect text(tab, ".headline").starts_with("Train a pear tree") == is_greeting
    for k, (width, height) in phones(by_touch) {
      tab.resize(width, height)
      expect_patterns_clear(tab)
      expect tab.count(css(".hint p, .toolbar button")) == 14
      for box in tab.bounding_boxes(css(".panel, .hint p, .toolbar button")) {
        expect box.x >= 0 and box.x + box.width <= F64(width)
        expect box.y >= 0 and box.y + box.height <= F64(height)
      }

      // The tree doesn't move as the line changes, and an upright phone is 4.7 m across.
      if is_greeting { views.push(view_of(tab)) } else { expect view_of(tab) == views[k] }
      expect width > height or views[k].scale() * F32(width) < 4.701
    }

    for key in ["g", "up"] { tab.press(key) }
  }
}

test "each layout gives the line its own height" with Display = StillDisplay {} {
  set_time_limit(5m)
  tab = open_blank_tab()
  tab.add_touch_screen()
  tab.visit("/")
  for (width, height, line) in [
    (390, 844, 108), (359, 760, 85), (360, 521, 69), (699, 520, 52), (700, 320, 36), (641, 521, 70),
  ] {
    tab.resize(width, height)
    expect tab.bounding_box(css(".hint")).height == F64(line)
  }
}

test "the panels fit a phone, and leave the tree clear" {
  set_time_limit(15m)
  tab = open_garden()
  tab.resize(390, 800)
  wait(200ms)
  for panel in tab.bounding_boxes(css(".panel")) {
    expect panel.x >= 0 and panel.x + panel.width <= 390
    expect panel.y + panel.height < 290 or panel.y > 520
  }
}

test "a phone on its side says that a second tap will cut" {
  set_time_limit(15m)
  tab = open_garden(by_touch: true)
  tap_at(tab, vec2(0, 0.3))
  tab.resize(844, 390)
  expect tab.is_visible("Tap it again to cut.")
}

test "every phone, either way up, shows why a job is wanted, and covers no date" {
  set_time_limit(15m)
  tab = open_garden()
  tab.click("Fan")
  for (short, long) in [(360, 640), (375, 667), (360, 780), (390, 844), (430, 932)] {
    for (width, height) in [(short, long), (long, short)] {
      tab.resize(width, height)
      expect tab.is_visible("With the tip gone, its signal stops, and the nearest buds wake.")

      (date, sap) = (tab.bounding_box(css(".almanac")), tab.bounding_box(css(".sap")))
      expect date.x + date.width <= sap.x or date.y + date.height <= sap.y
    }
  }
}

// A finger's buttons are the larger. Each row of them is 44 pixels high, or 50 on a tall phone.
test "the toolbar takes one row on a phone on its side, and no more than three on an upright one" {
  set_time_limit(15m)
  tab = open_garden(by_touch: true)
  for (width, height, tallest) in [
    (592, 360, 44), (640, 360, 44), (844, 390, 44), (852, 393, 44), (896, 414, 44), (568, 320, 44),
    (360, 512, 94), (320, 568, 162), (390, 844, 162), (480, 854, 106),
  ] {
    tab.resize(width, height)
    expect tab.bounding_box(css(".toolbar")).height <= F64(tallest)
    for button in tab.bounding_boxes(css(".toolbar button")) {
      expect button.x >= 0 and button.x + button.width <= F64(width)
    }

    expect tab.bounding_box("Redo").width >= 36
  }
}

// ## Wood behind a panel

fn is_behind(panels: [BoundingBox], pixel: (F64, F64)) -> Bool {
  panels.any(
    box => box.x <= pixel.0 <= box.x + box.width and box.y <= pixel.1 <= box.y + box.height
  )
}

test "two taps on the line, the date or the sap don't touch the trunk behind it" {
  set_time_limit(15m)
  ladder = fifteen_years()
  tab = open_garden(by_touch: true, kept: kept.write(ladder))
  tab.resize(375, 553)
  wait(200ms)
  tab.finger_down(css("canvas"), 167.5, 260.0)
  tab.finger_down(css("canvas"), 207.5, 260.0, finger: 2)
  tab.finger_move(css("canvas"), 107.5, 260.0)
  tab.finger_move(css("canvas"), 267.5, 260.0, finger: 2)
  tab.finger_up(finger: 2)
  tab.finger_up()

  for words in [".detail", ".score", ".sap dl"] {
    box = tab.bounding_box(css(words))
    for _ in 0..2 {
      tab.finger_down(css("canvas"), 187.5, box.y + box.height / 2)
      tab.finger_up()
      expect text(tab, ".headline") == "This is your tree, as you left it."
    }
  }

  expect tab.is_disabled("Undo") and kept_garden(tab) == ladder

  // It's the trunk that runs on behind the line.
  tab.finger_down(css("canvas"), 187.5, tab.bounding_box(css(".hint")).y - 5)
  tab.finger_up()
  expect text(tab, ".headline").starts_with("A cut here takes")
}

fn is_hidden(limb: Limb, framing: Framing, panels: [BoundingBox]) -> Bool {
  List
    .filled_by(21, k => limb.from.mix(limb.to, F32(k) / 20))
    .all(at => is_behind(panels, pixel_in(framing, at)))
}

// Places on a panel that hides this pixel, and just outside each of its edges.
fn places_around(panels: [BoundingBox], pixel: (F64, F64)) -> List<(F64, F64)> {
  (x, y) = pixel
  box = panels.first_where(panel => is_behind([panel], pixel)) else return []
  [(x, y), (x, box.y - 2), (x, box.y + box.height + 2), (box.x - 2, y), (box.x + box.width + 2, y)]
}

test "no click or tap, on a panel or beside one, cuts or notches wood that's behind it" {
  set_time_limit(1h)
  ladder = fifteen_years()
  limbs = lay_out(ladder.tree.trunk)
  tab = open_garden(by_touch: true, kept: kept.write(ladder))
  tab.press("z")
  var tries = 0, moves = 0
  for (width, height) in [(960, 600), (700, 560), (568, 320)] {
    tab.resize(width, height)
    wait(200ms)
    framing = Framing { ..view_of(tab), zoom: 2 }
    (panels, buttons) = (tab.bounding_boxes(css(".panel")), tab.bounding_boxes(css(".tools")))
    hidden = limbs.filter(limb => is_hidden(limb, framing, panels))
    for k in 0..hidden.size by 4 {
      for (x, y) in places_around(panels, pixel_in(framing, hidden[k].middle())) {
        if is_behind(buttons, (x, y)) or not (0 < x < F64(width) and 0 < y < F64(height)) {
          continue
        }

        tries += 1
        if tries % 3 == 0 { tab.press("n") }

        // The line's size may go by what it says.
        in_front = tab.bounding_boxes(css(".panel"))

        // A browser gives a button the taps that just miss it.
        finger = BoundingBox { x: x - 20, y: y - 20, width: 40, height: 40 }
        if tries % 2 == 0 and not buttons.any(box => box.overlaps(finger)) {
          tap_twice(tab, (x, y))
        } else {
          tab.point_at(css("canvas"), x, y)
          tab.pointer_down()
          tab.pointer_up()
        }

        if tab.is_enabled("Undo") {
          left = lay_out(kept_garden(tab).tree.trunk)
          taken = limbs.first_where(limb => {
            left[find(left, limb.wood.id) else return true].wood.is_notched != limb.wood.is_notched
          })

          expect not is_behind(in_front, (x, y))
          expect taken is some(limb) and not is_hidden(limb, framing, in_front)
          moves += 1
          tab.press("ctrl+z")
        }

        tab.press("escape")
      }
    }
  }

  expect tries > 50 and moves > 5
}

import ../rules/calendar { sap_ends, weeks_per_year }
import ../rules/garden { Garden }
import ../rules/gardener
import ../rules/gardens { neglected, run_weeks, tended }
import ../rules/limbs { lay_out }
import ../rules/pattern { Pattern }

fn is_in_view(framing: Framing, at: Vec2) -> Bool {
  (top_left, bottom_right) = (framing.place_under(Vec2.zero()), framing.place_under(framing.window))
  top_left.x < at.x < bottom_right.x and bottom_right.y < at.y < top_left.y
}

// A shoot that isn't tied until September may be longer than what's left of its wire.
fn tied_late(pattern: Pattern, seed: u16, years: Int) -> Garden {
  var garden = tended(pattern, seed, years * weeks_per_year)
  run_weeks(edit garden, sap_ends)
  gardener.tend(edit garden, weeks_per_year - sap_ends)
  garden
}

test "a phone shows the ring on a branch that has overshot its wire" {
  var garden = tied_late(:fan, 3, 5)
  gardener.tend(edit garden, 32)
  job = gardener.next_job(garden) else panic("there's no advice")
  expect job.at.x < -2.7
  phone = Framing { window: vec2(390, 800) }
  drawn_back = phone.making_room(lay_out(garden.tree.trunk), 5)
  expect is_in_view(drawn_back, job.at)
  expect drawn_back.making_room(lay_out(Garden(:fan, 0).tree.trunk), 5) == phone
}

test "a window of any shape shows all of the tree" (
  pattern: Pattern,
  seed: u16,
  years_tended: u8,
  weeks_neglected: u8,
  width: u8,
  height: u8,
) {
  var garden = tied_late(pattern, seed, years_tended % 6)
  run_weeks(edit garden, weeks_neglected)
  window = vec2(F32(width), F32(height)) * 8 + vec2(300, 300)
  framing = Framing { window }.making_room(lay_out(garden.tree.trunk), 5)
  expect lay_out(garden.tree.trunk).all(limb => is_in_view(framing, limb.to))
}

test "the pattern keeps between any margins, and is no smaller in an upright window that has room" (
  pattern: Pattern,
  weeks_neglected: u8,
  width: u8,
  height: u8,
  above: u8,
  below: u8,
) {
  garden = neglected(pattern, 0, Int(weeks_neglected) * 2)
  limbs = lay_out(garden.tree.trunk)
  window = vec2(F32(width), F32(height)) * 3 + vec2(300, 300)
  (top, bottom) = (F32(above) * window.y / 700, F32(below) * window.y / 700)
  plain = Framing { window }.making_room(limbs, 50)
  framing = Framing { ..plain, margins: (top, bottom) }
  for end in garden.wires.flat_map(wire => [wire.from, wire.to]) {
    pixel = framing.pixel_over(end)
    expect top < pixel.y < window.y - bottom and (framing.place_under(pixel) - end).length() < 0.001
  }

  if window.x > window.y {
    expect limbs.all(limb => is_in_view(framing, limb.to))
  } else if (window.y - top - bottom) * plain.scale() > 2.41 {
    expect framing.scale() == plain.scale()
  }
}

// Which part of the garden the window shows.
import shading { Camera2d, Vec2, vec2 }
import ../rules/geometry { joint_length }
import ../rules/limbs { Limb }

// Zoomed right out, every pattern is in view, with room above and below for the panels.
const home = vec2(0, 1.2)
const least_size = vec2(4.7, 3.7)
const most_zoom: F32 = 4

// A phone's panels keep clear of these heights, which take in the ground and the highest wire.
const lowest: F32 = -0.06
const highest: F32 = 2.34

// `window` is its size in the page's pixels, and the pattern keeps out of the `margins` at its top
// and bottom. `middle` is the place at the view's center. `room` is the size of what has to be in
// view when it's zoomed right out.
pub data Framing {
  window: Vec2 = vec2(1280, 800),
  margins: (F32, F32) = (0, 0),
  room: Vec2 = least_size,
  middle: Vec2 = home,
  zoom: F32 = 1,
}

// The least scale at which the room fits in the window, and the pattern between the margins.
fn Framing.fitted_scale(self) -> F32 {
  between = @window.y - @margins.0 - @margins.1
  fits_room = max(@room.x / max(@window.x, 1), @room.y / max(@window.y, 1))
  max(fits_room, (highest - lowest) / max(between, 1))
}

// The window's middle pixel, moved up or down if that would put the pattern in a margin.
pub fn Framing.center(self) -> Vec2 {
  top = @margins.0 + (highest - home.y) / @fitted_scale()
  bottom = @window.y - @margins.1 - (home.y - lowest) / @fitted_scale()
  vec2(@window.x / 2, min(max(@window.y / 2, top), bottom))
}

// The size of one of the page's pixels, in meters. A wide window draws back until the room fits on
// both sides of the center. In an upright one, that would only bring more wood in behind the date.
pub fn Framing.scale(self) -> F32 {
  if @window.x <= @window.y { return @fitted_scale() / @zoom }
  to_edge = min(@center().y, @window.y - @center().y)
  max(@fitted_scale(), @room.y / max(2 * to_edge, 1)) / @zoom
}

pub fn Framing.place_under(self, pixel: Vec2) -> Vec2 {
  @middle + (pixel - @center()) * vec2(1, -1) * @scale()
}

pub fn Framing.pixel_over(self, place: Vec2) -> Vec2 {
  @center() + (place - @middle) * vec2(1, -1) / @scale()
}

// Its height is negative, since the garden's y runs up.
pub fn Framing.camera(self) -> Camera2d {
  Camera2d { top_left: @place_under(Vec2.zero()), size: @window * vec2(1, -1) * @scale() }
}

// Draws back to take in any wood that has outgrown the wires, or closes in once that's cut. It
// goes at a meter a second.
pub fn Framing.making_room(self, limbs: [Limb], seconds: F32) -> Framing {
  var wanted = least_size
  for limb in limbs {
    wanted = wanted.max(((limb.to - home).abs() + vec2(joint_length, joint_length)) * 2)
  }

  step = vec2(seconds, seconds)
  Framing { ..self, room: wanted.max(@room - step).min(@room + step) }
}

// Zooms by `factor`, and brings the place that was under `from` to `to`, without leaving the wall.
pub fn Framing.follow(edit self, from: Vec2, to: Vec2, factor: F32) {
  held = @place_under(from)
  @zoom = (@zoom * factor).clamp(1, most_zoom)
  leeway = @room / 2 * (1 - 1 / @zoom)
  @middle = (@middle + held - @place_under(to)).max(home - leeway).min(home + leeway)
}

test "a wide window and a tall one both show the whole pattern" {
  framing = Framing { window: each(vec2(1920, 800), vec2(390, 800)) }
  (top_left, bottom_right) = (framing.place_under(Vec2.zero()), framing.place_under(framing.window))
  expect top_left.x < -2.3 and top_left.y > 2.8 and bottom_right.x > 2.3 and bottom_right.y < -0.3
}

test "zooming in keeps a place under the pointer, and zooming out comes home" {
  var framing = Framing {}
  pointer = vec2(800, 550)
  before = framing.place_under(pointer)
  framing.follow(pointer, pointer, 2)
  expect framing.zoom == 2 and (framing.place_under(pointer) - before).length() < 0.001

  framing.follow(pointer, vec2(0, 0), 0.1)
  expect framing == Framing {}
}

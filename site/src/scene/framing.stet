// Which part of the garden the window shows.
import shading { Camera2d, Vec2, vec2 }

// Zoomed right out, every pattern is in view, with room above and below for the panels.
const home = vec2(0, 1.2)
const least_size = vec2(4.7, 3.7)
const most_zoom: F32 = 4

// `window` is its size in the page's pixels, and `middle` is the place at its center.
pub data Framing { window: Vec2 = vec2(1280, 800), middle: Vec2 = home, zoom: F32 = 1 }

// The size of one of the page's pixels, in meters.
pub fn Framing.scale(self) -> F32 {
  max(least_size.x / max(@window.x, 1), least_size.y / max(@window.y, 1)) / @zoom
}

pub fn Framing.place_under(self, pixel: Vec2) -> Vec2 {
  @middle + (pixel - @window / 2) * vec2(1, -1) * @scale()
}

// Its height is negative, since the garden's y runs up.
pub fn Framing.camera(self) -> Camera2d {
  Camera2d { top_left: @place_under(Vec2.zero()), size: @window * vec2(1, -1) * @scale() }
}

// Zooms by `factor`, and brings the place that was under `from` to `to`, without leaving the wall.
pub fn Framing.follow(edit self, from: Vec2, to: Vec2, factor: F32) {
  held = @place_under(from)
  @zoom = (@zoom * factor).clamp(1, most_zoom)
  leeway = least_size / 2 * (1 - 1 / @zoom)
  @middle = (@middle + held - @place_under(to)).max(home - leeway).min(home + leeway)
}

test "a wide window and a tall one both show the whole pattern" {
  framing = Framing { window: each(vec2(1920, 800), vec2(390, 800)) }
  (top_left, bottom_right) = (framing.place_under(Vec2.zero()), framing.place_under(framing.window))
  expect top_left.x < -2.3 and top_left.y > 2.8 and bottom_right.x > 2.3 and bottom_right.y < -0.3
}

test "zooming in keeps a place under the pointer, and zooming out comes home" {
  var framing = Framing {}
  pointer = vec2(800, 550)
  before = framing.place_under(pointer)
  framing.follow(pointer, pointer, 2)
  expect framing.zoom == 2 and (framing.place_under(pointer) - before).length() < 0.001

  framing.follow(pointer, vec2(0, 0), 0.1)
  expect framing == Framing {}
}

// Which part of the garden the window shows.
import shading { Camera2d, Vec2, vec2 }

// The whole of every pattern is always in view, with room above and below for the controls.
const middle = vec2(0, 1.2)
const least_size = vec2(4.7, 3.7)

// `window` is its size in the page's pixels.
pub data Framing { window: Vec2 = vec2(1280, 800) }

// The size of one of the page's pixels, in meters.
pub fn Framing.scale(self) -> F32 {
  max(least_size.x / max(@window.x, 1), least_size.y / max(@window.y, 1))
}

pub fn Framing.place_under(self, pixel: Vec2) -> Vec2 {
  middle + (pixel - @window / 2) * vec2(1, -1) * @scale()
}

// Its height is negative, since the garden's y runs up.
pub fn Framing.camera(self) -> Camera2d {
  Camera2d { top_left: @place_under(Vec2.zero()), size: @window * vec2(1, -1) * @scale() }
}

test "a wide window and a tall one both show the whole pattern" {
  framing = Framing { window: each(vec2(1920, 800), vec2(390, 800)) }
  (top_left, bottom_right) = (framing.place_under(Vec2.zero()), framing.place_under(framing.window))
  expect top_left.x < -2.3 and top_left.y > 2.8 and bottom_right.x > 2.3 and bottom_right.y < -0.3
}

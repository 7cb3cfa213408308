// Draws the garden, from the back to the front.
import browser
import graphics { Frame }
import shading { Camera2d, black }
import ./backdrop
import ./day { Day }

pub fn draw(canvas: HTMLCanvasElement, camera: Camera2d, day: Day) {
  Frame.new(canvas).render_to_screen(black, (edit pass) => {
    pass.camera = camera
    pass.fill(pixel => day.dimmed(backdrop.color_at(day, pixel.position_2d(), 0)))
  })
}

// Steps for the page's tests. The GPU here is drawn in software, so it's only on for a look.
import shading { Vec2, vec2 }
import test_tabs { BrowserTab, TestColor, css, open_blank_tab, wait }
import ./picture { Display }
import ./rules/garden { Garden }
import ./rules/gardens { shoot_base, shoot_near }
import ./rules/kept as keeper

// In a window of 960 by 600, the garden is 3.7 m high, and the middle is 1.2 m above the ground.
const pixels_per_meter = 600.0 / 3.7

pub fn pixel_of(at: Vec2) -> (F64, F64) {
  (480.0 + F64(at.x) * pixels_per_meter, 300.0 - (F64(at.y) - 1.2) * pixels_per_meter)
}

// `kept` is the text of a garden for the browser to hold already.
pub fn open_garden(by_touch: Bool = false, kept: Str? = none) -> BrowserTab {
  tab = open_blank_tab()
  if kept is some(text) { tab.store(:local, "garden", text) }
  if by_touch { tab.add_touch_screen() }
  tab.add_gpu()
  tab.resize(960, 600)
  tab.set_frame_rate(5)
  tab.visit("/")
  tab.set_gpu_drawing(false)
  tab
}

// A display that's always there but gives no frames, so nothing is drawn and time stays stopped.
pub data StillDisplay {}

pub StillDisplay is Display {
  fn find(self) -> Display.find { :found }

  fn next_frame(self) -> Display.next_frame { :timed_out }

  fn wait_for_loss(self) -> Display.wait_for_loss { :timed_out }
}

// Draws two frames, and leaves the second on the canvas.
pub fn look(tab: BrowserTab) {
  tab.set_gpu_drawing(true)
  wait(400ms)
}

pub fn look_away(tab: BrowserTab) { tab.set_gpu_drawing(false) }

pub fn point(tab: BrowserTab, at: Vec2) {
  (x, y) = pixel_of(at)
  tab.point_at(css("canvas"), x, y)
}

pub fn click_at(tab: BrowserTab, at: Vec2) {
  point(tab, at)
  tab.pointer_down()
  tab.pointer_up()
}

// Takes hold of the wood at one place and moves to another, without letting go.
pub fn pull(tab: BrowserTab, from: Vec2, to: Vec2) {
  point(tab, from)
  tab.pointer_down()
  point(tab, to)
}

pub fn pull_by_finger(tab: BrowserTab, from: Vec2, to: Vec2) {
  (start, end) = (pixel_of(from), pixel_of(to))
  tab.finger_down(css("canvas"), start.0, start.1)
  tab.finger_move(css("canvas"), end.0, end.1)
}

pub fn tap_at(tab: BrowserTab, at: Vec2) {
  (x, y) = pixel_of(at)
  tab.finger_down(css("canvas"), x, y)
  tab.finger_up()
}

pub fn color(tab: BrowserTab, at: Vec2) -> TestColor {
  (x, y) = pixel_of(at)
  tab.color_at(css("canvas"), x, y)
}

// Whether any of 25 points in a box, with these corners, has a color that passes the test.
pub fn shows(tab: BrowserTab, from: Vec2, to: Vec2, is_wanted: fn(TestColor) -> Bool) -> Bool {
  for k in 0..25 {
    at = from + (to - from) * vec2(F32(k % 5), F32(k / 5)) / 4
    if is_wanted(color(tab, at)) { return true }
  }

  false
}

pub fn text(tab: BrowserTab, selector: Str) -> Text { tab.texts(css(selector)).join(" | ") }

pub fn is_brick(c: TestColor) -> Bool { c.r > 130 and c.r > c.g > c.b > 60 }

pub fn is_bark(c: TestColor) -> Bool { c.r < 125 and c.r > c.g >= c.b and c.g < 85 }

pub fn is_green(c: TestColor) -> Bool { c.g > c.r + 15 and c.g > c.b + 30 }

// A place on the lowest right arm of `fifteen_years()`, and what the line says of a cut there.
pub const on_arm = vec2(1, 0.56)
pub const cut_of_arm = "A cut here takes 104 cm of wood and 6 pears, and wakes 2 buds."

// Halfway between two of the ladder's wires, where neither is offered.
pub const clear_of_wires = vec2(1.7, 1.76)

// A place on one of the joints of the side shoot that's tied down and untied.
pub fn on_shoot(garden: Garden, joint: Int = 3) -> Vec2 {
  shoot_near(garden, shoot_base)[joint].middle()
}

// The title of the dialog that comes before planting over a tree.
pub const question = "Replace your tree?"

// The date, the score and the shares of sap.
pub fn figures(tab: BrowserTab) -> Text { text(tab, ".date, .score, .sap dd") }

pub fn kept_text(tab: BrowserTab) -> Text? { tab.stored(:local, "garden") }

pub fn kept_garden(tab: BrowserTab) -> Garden {
  keeper.read(kept_text(tab) else panic("nothing is kept")) else panic("it was refused")
}

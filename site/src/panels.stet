// The date and the year's sap, which sit in the sky, and how much of the garden the panels hide.
import browser
import page { Rect }
import shading { Vec2 }
import ./play
import ./plot
import ./rules/calendar { weeks_per_year }

// How far the pattern has to keep from the window's top and bottom. The style sheet says where it
// goes. A window that's nearly all panels shows it behind them, and not as a speck between them.
pub fn margins(height: F32) -> (F32, F32) {
  clearing = page.rect(".clearing") else panic("the page has no clearing")
  if F32(clearing.height) < height / 4 { return (0, 0) }
  (F32(clearing.y), height - F32(clearing.y + clearing.height))
}

// The parts of the window that have a panel or a notice in front of the garden.
pub type Cover { boxes: List<Rect> }

pub fn cover() -> Cover {
  var boxes = List<Rect>()
  for panel in document.query_selector_all(".panel, .toasts > *") {
    box = panel.get_bounding_client_rect()
    boxes.push(Rect { x: box.x, y: box.y, width: box.width, height: box.height })
  }

  Cover { boxes }
}

pub fn Cover.hides(self, pixel: Vec2) -> Bool {
  (x, y) = (F64(pixel.x), F64(pixel.y))
  @boxes.any(box => box.x <= x <= box.x + box.width and box.y <= y <= box.y + box.height)
}

pub view Almanac() {
  live date = plot.garden.date
  live spurs = play.limbs.count(limb => limb.wood.spur is not :bare)

  <header class="panel almanac">
    <h1>"Pear Tree on Wires"</h1>
    <p class="date">"{@date.month()}, year {@date.year}"</p>
    <div class="year" aria-hidden="true">
      <span style.left="{@date.week * 100 / weeks_per_year}%"></span>
    </div>
    <p class="score">
      "{plot.garden.pattern.title} {play.filled}% filled · {plot.garden.pears_picked.with_noun("pear", "pears")} picked"
    </p>
    <p class="spurs">{@spurs.with_noun("spur", "spurs")}</p>
  </header>
}

pub view SapLedger() {
  live sap = plot.garden.sap
  live shares = [
    ("Shoots", @sap.shoots),
    ("Fruit", @sap.fruit),
    ("Reserve", @sap.reserve),
    ("To rise", @sap.rising),
  ]

  <section class="panel sap" aria-label="Sap">
    <h2>"This year’s sap: {@sap.total.with_commas()} drops"</h2>
    <div class="shares" aria-hidden="true">
      for k, (_, drops) in @shares key k {
        <span style.flex-grow="{drops}"></span>
      }
    </div>
    <dl>
      for k, (name, drops) in @shares key k {
        <div><dt>{name}</dt><dd>{drops.with_commas()}</dd></div>
      }
    </dl>
  </section>
}

// The date and the year's sap, which sit in the sky.
import ./play
import ./plot
import ./rules/calendar { weeks_per_year }

pub view Almanac() {
  live date = plot.garden.date
  live spurs = play.limbs.count(limb => limb.wood.spur is not :bare)

  <header class="panel almanac">
    <h1>"Pear Tree on Wires"</h1>
    <p class="date">"{@date.month()}, year {@date.year}"</p>
    <div class="year" aria-hidden="true">
      <span style.left="{@date.week * 100 / weeks_per_year}%"></span>
    </div>
    <p class="score">
      "{plot.garden.pattern.title} {play.filled}% filled · {plot.garden.pears_picked.with_noun("pear", "pears")} picked"
    </p>
    <p class="spurs">{@spurs.with_noun("spur", "spurs")}</p>
  </header>
}

pub view SapLedger() {
  live sap = plot.garden.sap
  live shares = [
    ("Shoots", @sap.shoots),
    ("Fruit", @sap.fruit),
    ("Reserve", @sap.reserve),
    ("To rise", @sap.rising),
  ]

  <section class="panel sap" aria-label="Sap">
    <h2>"This year’s sap: {@sap.total.with_commas()} drops"</h2>
    <div class="shares" aria-hidden="true">
      for k, (_, drops) in @shares key k {
        <span style.flex-grow="{drops}"></span>
      }
    </div>
    <dl>
      for k, (name, drops) in @shares key k {
        <div><dt>{name}</dt><dd>{drops.with_commas()}</dd></div>
      }
    </dl>
  </section>
}

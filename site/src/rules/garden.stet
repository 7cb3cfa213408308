// A tree on its wires, the date, and the year's sap. This is what moves on from week to week.
import ./calendar { Date }
import ./joint { Fruit }
import ./laws
import ./pattern { Pattern }
import ./preview
import ./sap { Ledger }
import ./tree { Move, Tree }
import ./wire { Wire }

pub data Crop { pears: List<Fruit> = [], shriveled: Int = 0 }

pub type Garden {
  pub readonly pattern: Pattern,
  pub readonly wires: List<Wire>,
  pub readonly tree: Tree,
  pub readonly sap: Ledger,
  pub readonly date: Date = Date {},
  pub readonly last_crop: Crop = Crop {},
  pub readonly pears_picked: Int = 0,
}
  // By the end of the summer, all the year's sap has been given out.
  claim @date.week < calendar.sap_ends or @sap.rising == 0
  // No wood is soft from November until growth begins again.
  claim @date.has_soft_wood() or laws.is_all_hard(@tree.trunk)
  // Whatever is done to a garden, and whatever a week brings, its tree keeps the laws.
  claim every method { laws.wood_stays_put(old @tree.trunk, @tree.trunk) }
  claim every method { laws.buds_wake_by_signal(old @tree.trunk, @tree.trunk) }
  claim every method { laws.tips_live_on(old @tree.trunk, @tree.trunk) }
  claim every method except [make] { laws.keeps_all_wood(old @tree.trunk, @tree.trunk) }
  // Buds change how soundly they sleep with each new year.
  claim every method {
    @date.year > old @date.year or laws.keeps_thresholds(old @tree.trunk, @tree.trunk)
  }
  // All soft wood hardens as November begins, and none does at any other time.
  claim every method {
    if laws.begins_november(old @date, @date) {
      laws.is_all_hard(@tree.trunk)
    } else {
      laws.nothing_hardens(old @tree.trunk, @tree.trunk)
    }
  }
  // A spur only appears as November begins, on wood that hardens then or has a fruit bud.
  claim every method {
    if laws.begins_november(old @date, @date) {
      laws.heals_and_makes_spurs(old @tree.trunk, @tree.trunk)
    } else {
      laws.keeps_spurs(old @tree.trunk, @tree.trunk)
    }
  }
  // Only a move makes a notch or a fruit bud, and left alone they last until November.
  claim every method except [make] {
    laws.begins_november(old @date, @date)
      or laws.keeps_notches_and_fruit_buds(old @tree.trunk, @tree.trunk)
  }

pub fn Garden.new(pattern: Pattern, seed: u16) -> Garden {
  wires = pattern.wires()
  tree = Tree(Int(seed) * 10_000, stake: wires[0])
  Garden { pattern, wires, sap: Ledger(years_sap(tree, 0)), tree }
}

// A garden as it was kept, unless it breaks a rule.
pub fn Garden.restore(
  pattern: Pattern,
  take tree: Tree,
  sap: Ledger,
  date: Date,
  take last_crop: Crop,
  pears_picked: Int,
) -> Garden? {
  if date.week >= calendar.sap_ends and sap.rising > 0 { return none }
  if not date.has_soft_wood() and not tree.trunk.is_all_hard() { return none }
  Garden { pattern, wires: pattern.wires(), tree, sap, date, last_crop, pears_picked }
}

// The roots give a fixed amount, and each joint's leaves add to it until they shade one another.
// A thicket costs more to keep than it gives, so a neglected tree comes to a halt until it's
// pruned. Half the reserve is burned to get through the winter.
fn years_sap(tree: Tree, reserve: Size) -> Size {
  joints = tree.trunk.count()
  income = 3600 + 48 * min(joints, 320)
  upkeep = 30 * max(joints - 450, 0)
  max(income - upkeep, 0) + reserve / 2
}

pub fn Garden.make(edit self, move: Move) {
  // A move does just what its preview showed, and nothing else.
  claim identical(self, Garden { ..old self, tree: preview.of(old @tree, move, @date).tree })
  claim laws.is_made(old @tree.trunk, @tree.trunk, move, @date)
  claim if move is not :cut(_) {
    laws.sap_in_shoots(@tree.trunk) == laws.sap_in_shoots(old @tree.trunk)
      and laws.sap_in_fruit(@tree.trunk) == laws.sap_in_fruit(old @tree.trunk)
  }

  @tree.make(move, @date)
}

pub fn Garden.pass_week(edit self) {
  // What the ledger gives to shoots and fruit is exactly what the tree gains.
  claim if old @date.is_growing() {
    @sap.total == old @sap.total
      and laws.sap_in_shoots(@tree.trunk) - laws.sap_in_shoots(old @tree.trunk)
        == @sap.shoots - old @sap.shoots
      and laws.sap_in_fruit(@tree.trunk) - laws.sap_in_fruit(old @tree.trunk)
        == @sap.fruit - old @sap.fruit
  }

  // For the rest of the year, the ledger stands as it is, and the tree gets no sap from elsewhere.
  claim old @date.is_growing() or @date.week == 0 or identical(@sap, old @sap)
  claim if not old @date.is_growing() {
    laws.sap_in_shoots(@tree.trunk) == laws.sap_in_shoots(old @tree.trunk)
      and laws.sap_in_fruit(@tree.trunk)
        == (if @date.week == calendar.harvest { 0 } else { laws.sap_in_fruit(old @tree.trunk) })
  }

  // Each crop is counted once.
  claim @pears_picked
    == old @pears_picked + (if @date.week == calendar.harvest { @last_crop.pears.size } else { 0 })

  // No week is skipped or repeated, and each year opens a ledger with nothing given out.
  claim @date.year * 48 + @date.week == old @date.year * 48 + old @date.week + 1
  claim if @date.week == 0 { @sap.rising == @sap.total >= old @sap.reserve / 2 }

  if @date.is_growing() {
    var ration = @sap.ration(calendar.sap_ends - @date.week, @tree.thirst())
    @tree.drink(edit ration)
    @sap.enter(ration)
  }

  spec grown = @tree.trunk
  @date = @date.next()
  match @date.week {
    0 => {
      @sap = Ledger(years_sap(@tree, @sap.reserve))
      @tree.pass(:spring(@date.year))
    }
    calendar.fruit_sets => {
      @tree.pass(:fruit_set(@date.year))
      proof laws.fruit_breaks_no_law(old @tree.trunk, grown, @tree.trunk)
    }
    calendar.harvest => {
      @last_crop = crop_of(@tree.trunk.pears())
      @pears_picked += @last_crop.pears.size
      @tree.pass(:harvest)
    }
    calendar.wood_hardens => @tree.pass(:autumn)
    else => {
      proof laws.rest_breaks_no_law(grown)
    }
  }
}

// A pear that had less sap than this shrivels, and isn't picked.
pub const least_pear = 15

fn crop_of(set: [Fruit]) -> Crop {
  pears = set.filter(pear => pear.sap >= least_pear)
  Crop { shriveled: set.size - pears.size, pears }
}

// A pear that had all the sap it wanted weighs a little over 200 grams.
pub fn Crop.grams(self) -> Int { @pears.sum(pear => pear.sap * 5 / 2) }

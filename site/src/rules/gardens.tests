// The gardens that several tests share, and the ways to grow them and find things on them.
import shading { Vec2, vec2 }
import ./calendar { weeks_per_year }
import ./garden { Garden }
import ./gardener { tend }
import ./kept
import ./limbs { Limb, find, first_to_untie, lay_out }
import ./pattern { Pattern, percent_filled }
import ./tree { Move }
import ./wire { Wire }

// ## Looking at a garden

pub fn filled(garden: Garden) -> Int { percent_filled(garden.wires, lay_out(garden.tree.trunk)) }

pub fn spur_count(garden: Garden) -> Int {
  lay_out(garden.tree.trunk).count(limb => limb.wood.spur is not :bare)
}

pub fn limb_of(garden: Garden, id: Int) -> Limb {
  lay_out(garden.tree.trunk).first_where(limb => limb.wood.id == id) else panic("no such joint")
}

pub fn tied_to(garden: Garden, wire: Wire) -> List<Limb> {
  lay_out(garden.tree.trunk).filter(limb => limb.is_tied_to(wire))
}

// The joints that have hardened on a wire.
pub fn trained_wood(garden: Garden) -> List<Limb> {
  lay_out(garden.tree.trunk).filter(limb => limb.wood.is_hard and limb.wood.tie is not none)
}

// The hardened joint whose bud is nearest to a place.
pub fn bud_near(garden: Garden, at: Vec2) -> Limb {
  hard = lay_out(garden.tree.trunk).filter(limb => limb.wood.is_hard)
  hard.min_by(limb => (limb.to - at).length()) else panic("nothing is hard")
}

// The joints of the side shoot that grows from the bud nearest to a place.
pub fn shoot_near(garden: Garden, at: Vec2) -> List<Limb> {
  limbs = lay_out(garden.tree.trunk)
  stub = find(limbs, bud_near(garden, at).wood.id)
  first = limbs.find_where(limb => limb.is_fork and limb.parent == stub) else panic("no shoot")
  limbs[first..first + limbs[first].load]
}

// The move that's made by pulling this joint off its wire.
pub fn untying(garden: Garden, held: Limb) -> Move {
  laid = lay_out(garden.tree.trunk)
  place = find(laid, held.wood.id) else panic("no such joint")
  :untie(first_to_untie(laid, place) else panic("it can't be untied"))
}

// ## Letting it grow

pub fn run_weeks(edit garden: Garden, weeks: Int) {
  for _ in 0..weeks { garden.pass_week() }
}

pub fn run_until(edit garden: Garden, week: Int) {
  while garden.date.week != week { garden.pass_week() }
}

// Notches the buds near a place and cuts off their shoots, which leaves scars that a notch can't
// wake until next spring. That takes six weeks of growth.
pub fn scar_buds(edit garden: Garden, at: Vec2) {
  while not (calendar.sap_starts <= garden.date.week < 20) { garden.pass_week() }
  for limb in lay_out(garden.tree.trunk).filter(limb => limb.distance(at) < 0.5) {
    garden.make(:notch(limb.wood.id))
  }

  run_weeks(edit garden, 6)
  limbs = lay_out(garden.tree.trunk)
  for limb in limbs {
    if limb.is_fork and limb.parent is some(below) and limbs[below].wood.is_notched {
      garden.make(:cut(limb.wood.id))
    }
  }
}

// ## Tended from planting

pub fn tended(pattern: Pattern, seed: u16, weeks: Int) -> Garden {
  var garden = Garden(pattern, seed)
  tend(edit garden, weeks)
  garden
}

// A tree in the first March after its wires were filled.
pub fn finished(pattern: Pattern, seed: u16) -> Garden {
  var garden = Garden(pattern, seed)
  while filled(garden) < 100 { tend(edit garden, weeks_per_year) }
  garden
}

// The ladder that a new visitor sees, in April of its year 6.
pub fn opening_tree() -> Garden { tended(:ladder, 4, 5 * weeks_per_year + 5) }

// The same ladder in July of its year 15, with every wire filled and 146 spurs.
pub fn fifteen_years() -> Garden { tended(:ladder, 4, 690) }

// The opening tree without one of its tiers, and with only scars near where that grew.
pub fn scarred_tier(wire: Int) -> Garden {
  var garden = opening_tree()
  tier = tied_to(garden, garden.wires[wire])
  garden.make(:cut(tier[0].wood.id))
  scar_buds(edit garden, tier[0].from)
  garden
}

// ## Left to itself

pub fn neglected(pattern: Pattern, seed: u16, weeks: Int) -> Garden {
  var garden = Garden(pattern, seed)
  run_weeks(edit garden, weeks)
  garden
}

// This leader has been tied upright for a month, and its tip would lean if it were free.
pub fn upright_leader() -> (Garden, Move) {
  var garden = neglected(:ladder, 3, 12)
  garden.make(:tie(30_011, garden.wires[0]))
  run_weeks(edit garden, 4)
  (garden, :untie(30_011))
}

// ## The old ladder

// The opening tree, as it was kept before there were notches or fruit buds.
const old_ladder_bytes: [u8] = embed "old_ladder.json"

pub fn old_ladder_text() -> Text { old_ladder_bytes.utf8_lossy() }

pub fn old_ladder() -> Garden { kept.read(old_ladder_text()) else panic("it was refused") }

// A bare joint on the old ladder's lowest right arm.
pub const bare_bud = vec2(1.02, 0.56)

// On the old ladder's third right arm: where a side shoot comes up, and the bud behind that.
pub const shoot_base = vec2(1.28, 1.52)
pub const bud_behind = vec2(1.2, 1.52)

pub fn ladder_without_an_arm() -> Garden {
  var garden = old_ladder()
  arm = tied_to(garden, garden.wires[1])
  garden.make(:cut(arm[0].wood.id))
  garden
}

// The old ladder in some week of its sixth year, with a shoot from a bud that was notched in April.
pub fn notched_ladder(at: Vec2, week: Int) -> Garden {
  var garden = old_ladder()
  garden.make(:notch(bud_near(garden, at).wood.id))
  run_until(edit garden, week)
  garden
}

// The old ladder in July, with a fruit bud on its lowest right arm and a notch on its trunk.
pub fn pruned_ladder() -> Garden {
  var garden = notched_ladder(bare_bud, calendar.july)
  garden.make(:cut(shoot_near(garden, bare_bud)[0].wood.id))
  garden.make(:notch(bud_near(garden, vec2(0, 0.24)).wood.id))
  garden
}

pub fn july_ladder() -> Garden {
  var garden = old_ladder()
  run_until(edit garden, calendar.july)
  garden
}

// The shoot at `shoot_base` is tied down to the second right wire in July, and left until `week`.
pub fn tied_down(week: Int = calendar.july) -> Garden {
  var garden = july_ladder()
  garden.make(:tie(shoot_near(garden, shoot_base)[0].wood.id, garden.wires[3]))
  run_until(edit garden, week)
  garden
}

import shading { vec2 }
import ./calendar { weeks_per_year }
import ./gardener
import ./gardens { bare_bud, bud_near, old_ladder, pruned_ladder, tended }
import ./meddling { PlainSlip, meddle, move_of }

type Slips = List<PlainSlip> where it.size <= 10

test "a garden that an earlier version kept opens as it was" {
  garden = old_ladder()
  limbs = lay_out(garden.tree.trunk)
  expect (garden.date.month(), garden.date.year, garden.pears_picked) == ("April", 6, 123)
  expect limbs.size == 219 and limbs.count(limb => limb.wood.spur is not :bare) == 89
  expect not limbs.any(limb => limb.wood.is_notched or limb.wood.has_fruit_bud)
}

fn reopened(garden: Garden) -> Garden { read(write(garden)) else panic("it was refused") }

test "a reopened garden is the one that was left, and grows as it would have for five years" (
  pattern: Pattern,
  seed: u16,
  before: Slips,
  years_neglected: u8,
  after: Slips,
) {
  set_time_limit(20m)
  var garden = Garden(pattern, seed)
  for slip in before {
    meddle(edit garden, slip)
    expect reopened(garden) == garden
  }

  for _ in 0..Int(years_neglected % 31) * weeks_per_year { garden.pass_week() }
  var again = reopened(garden)
  for week in 0..5 * weeks_per_year {
    expect again == garden
    if week % 20 == 0
        and after.get(week / 20) is some(slip)
        and move_of(garden, slip) is some(move) {
      garden.make(move)
      again.make(move)
    }

    // The head gardener comes in the second and fourth years.
    if week / weeks_per_year % 2 == 1 {
      gardener.tend(edit garden, 1)
      gardener.tend(edit again, 1)
    } else {
      garden.pass_week()
      again.pass_week()
    }
  }
}

test "a garden can be reopened in every week of thirty years, whether it's tended or not" {
  set_time_limit(20m)
  var garden = Garden(each(Pattern.ladder, :fan, :lattice), 65_535)
  years_tended = each(0, 4, 30)
  for week in 0..30 * weeks_per_year {
    meddle(edit garden, if week < years_tended * weeks_per_year { :tend(1) } else { :neglect(1) })
    expect reopened(garden) == garden
  }
}

// A ladder in the July of its fourth year, with pears on it and soft shoots.
fn in_summer() -> Kept {
  garden = tended(:ladder, 4, 3 * weeks_per_year + 18)
  kept_of(garden)
}

fn kept_of(garden: Garden) -> Kept {
  json.try_decode<Kept>(write(garden)) else panic("it can't be read")
}

fn opens(kept: Kept) -> Bool { read(json.encode(kept)) is not none }

fn Kept.first(self, is_wanted: fn(KeptJoint) -> Bool) -> Int {
  @joints.find_where(is_wanted) else panic("there's no such joint")
}

test "text that's cut short, or isn't a garden, is refused" {
  text = json.encode(in_summer())
  expect read(text) is not none
  expect read(each(text[..text.size / 2], text[..text.size - 1], "", "null", "[]", `{}`)) is none
}

test "a garden whose shares of sap don't add up to the year's total is refused" {
  text = write(Garden(:fan, 0))
  expect read(text) is not none and text.contains(`"rising":4128`)
  expect read(text.replace(`"rising":4128`, `"rising":4127`)) is none
}

type Flaw =
  | shared_number
  | number_still_to_come
  | sap_left_in_september
  | sleeps_through_silence
  | hard_on_soft
  | fruit_on_upright_wood
  | fruit_on_soft_wood
  | fruit_bud_on_upright_wood
  | fruit_bud_on_soft_wood
  | fruit_bud_on_a_spur
  | notch_on_soft_wood
  | notch_under_hard_shoot
  | sleeps_through_a_notch
  | no_such_wire
  | joint_missing
  | joint_left_over
  | no_joints

test "a garden that breaks a rule is refused" {
  var kept = in_summer()
  expect opens(kept)
  last = kept.joints.size - 1
  match Flaw.all[each(0..Flaw.all.size)] {
    :shared_number => kept.joints[last].id = kept.joints[3].id
    :number_still_to_come => kept.joints[last].id = kept.next_id
    :sap_left_in_september => kept.date.week = 26
    :sleeps_through_silence => kept.joints[kept.first(it => it.side is :closed)].threshold = 9999
    :hard_on_soft => kept.joints[1].is_hard = false
    :fruit_on_upright_wood => kept.joints[1].spur = :flower
    :fruit_on_soft_wood =>
      kept.joints[kept.first(it => not it.is_hard and it.heading.abs() > 40)].spur = :flower
    :fruit_bud_on_upright_wood => kept.joints[1].has_fruit_bud = true
    :fruit_bud_on_soft_wood =>
      kept.joints[kept.first(it => not it.is_hard and it.heading.abs() > 40)].has_fruit_bud = true
    :fruit_bud_on_a_spur => kept.joints[kept.first(it => it.spur is not :bare)].has_fruit_bud = true
    :notch_on_soft_wood => {
      soft = kept.first(it => not it.is_hard and it.side is :closed)
      kept.joints[soft].threshold = 1
      expect opens(kept)
      kept.joints[soft].is_notched = true
    }
    :notch_under_hard_shoot => kept.joints[kept.first(it => it.side is :joint)].is_notched = true
    :sleeps_through_a_notch => kept.joints[
      kept.first(it => it.side is :closed and it.heading.abs() > 80 and it.is_hard)
    ].is_notched = true
    :no_such_wire => kept.joints[last].wire = each(-1, 9)
    :joint_missing => kept.joints.truncate(last)
    :joint_left_over => kept.joints.push(KeptJoint { ..kept.joints[last], id: 0 })
    :no_joints => kept.joints.clear()
  }

  expect not opens(kept)
}

test "a fruit bud is refused, except from July until November" {
  garden = tended(:ladder, 4, 3 * weeks_per_year + each(0, 15, 16, 31, 32, 40))
  var kept = kept_of(garden)
  expect opens(kept)
  kept.joints[
    kept.first(it => it.is_hard and it.heading.abs() > 40 and it.spur is :bare)
  ].has_fruit_bud = true
  expect opens(kept) == (garden.date.week is 16 | 31)
}

test "an open notch and a waiting fruit bud are kept, and the garden grows as it would have" {
  var garden = pruned_ladder(), again = reopened(garden)
  expect bud_near(again, bare_bud).wood.has_fruit_bud
    and bud_near(again, vec2(0, 0.24)).wood.is_notched
  for _ in 0..2 * weeks_per_year {
    expect again == garden
    garden.pass_week()
    again.pass_week()
  }
}

type Oddity =
  | soft_in_winter
  | pears_in_winter
  | sap_given_early
  | pear_fed_from_nowhere
  | tip_fed_from_nowhere
  | foot_moved
  | foot_untied
  | year_zero
  | fewer_picked_than_in_the_basket

test "a garden that no play could have come to is refused" {
  garden = tended(:ladder, 4, 4 * weeks_per_year)
  var kept = kept_of(garden), summer = in_summer()
  expect opens(kept) and opens(summer)
  match Oddity.all[each(0..Oddity.all.size)] {
    :soft_in_winter => {
      kept.date.week = each(32, 47, 0, 2)
      if kept.date.week >= 32 { kept.sap = Ledger(0) }
      expect opens(kept)
      kept.joints[
        kept.first(it => it.ahead is :tip(_) and it.side is not :joint and it.spur is :bare)
      ].is_hard = false
    }
    :pears_in_winter => kept.joints[kept.first(it => it.spur is :flower)].spur = :pear(0)
    :sap_given_early => kept.sap = summer.sap
    :pear_fed_from_nowhere => {
      summer.joints[summer.first(it => it.spur is :pear(_))].spur = :pear(summer.sap.fruit)
      kept = summer
    }
    :tip_fed_from_nowhere => kept.joints[kept.first(it => it.ahead is :tip(_))].ahead = :tip(100)
    :foot_moved => kept.joints[0].heading = 1
    :foot_untied => kept.joints[0].wire = none
    :year_zero => kept.date.year = 0
    :fewer_picked_than_in_the_basket => kept.pears_picked = kept.last_crop.pears.size - 1
  }

  expect not opens(kept)
}

// The text of a maiden whose stem coils round and round, to this many joints.
pub fn coil(joints: Int) -> Text {
  var kept = kept_of(Garden(:ladder, 0))
  foot = KeptJoint { ..kept.joints[0], threshold: 1, side: :tip(0) }
  kept.joints =
    List.filled_by(joints, k => KeptJoint { ..foot, id: k, heading: geometry.heading_of(k * 20) })
  kept.joints[joints - 1].ahead = :tip(0)
  kept.next_id = joints
  json.encode(kept)
}

test "a branch of any length that a tree could have is read back" {
  garden = read(coil(2000)) else panic("it was refused")
  expect write(garden) == coil(2000) and read(coil(2001)) is none
}

// The first number chooses a joint.
type Edit =
  | id(u8, Int)
  | heading(u8, Heading)
  | threshold(u8, Threshold)
  | wire(u8, u8?)
  | spur(u8, Spur)
  | harden(u8)
  | notch(u8)
  | fruit_bud(u8)
  | untie_all
  | date(Date)
  | sap(Size)
  | picked(Int)
  | next_id(Int)
  | crop(Crop)
  | pattern(Pattern)

type Edits = List<Edit> where it.size <= 4

fn Kept.tamper(edit self, change: Edit) {
  size = @joints.size
  match change {
    :id(k, id) => @joints[k % size].id = id
    :heading(k, heading) => @joints[k % size].heading = heading
    :threshold(k, threshold) => @joints[k % size].threshold = threshold
    :wire(k, wire) => @joints[k % size].wire = wire.map(id => Int(id % 14))
    :spur(k, spur) => @joints[k % size].spur = spur
    :harden(k) => @joints[k % size].is_hard = not @joints[k % size].is_hard
    :notch(k) => @joints[k % size].is_notched = not @joints[k % size].is_notched
    :fruit_bud(k) => @joints[k % size].has_fruit_bud = not @joints[k % size].has_fruit_bud
    :untie_all => for k in 1..size { @joints[k].wire = none }
    :date(date) => @date = date
    :sap(total) => @sap = Ledger(total)
    :picked(pears) => @pears_picked = pears
    :next_id(id) => @next_id = id
    :crop(crop) => @last_crop = crop
    :pattern(pattern) => @pattern = pattern
  }
}

test "text that was changed by hand is refused, or opens just as it's written and can be played" (
  pattern: Pattern,
  seed: u16,
  slip: PlainSlip,
  weeks: u8,
  edits: Edits,
) {
  set_time_limit(20m)
  var garden = tended(pattern, seed, weeks)
  meddle(edit garden, slip)
  var kept = kept_of(garden)
  for change in edits { kept.tamper(change) }

  garden = read(json.encode(kept)) else return
  expect kept_of(garden) == kept and garden.last_crop.grams() >= 0
  gardener.tend(edit garden, 2 * weeks_per_year)
}

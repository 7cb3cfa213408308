// What the page says about the move in hand, the next job and the time of year.
import ./aim { Aim, Tool }
import ./rules/calendar { Date }
import ./rules/garden { Garden }
import ./rules/geometry { joint_length }
import ./rules/job { Forecast, Job, Reason }
import ./rules/joint { joints_for_fruit_bud }
import ./rules/limbs { Limb, Refusal, carried }
import ./rules/wire { Wire }

// A sentence, and another that explains it.
pub data Note { headline: Text, detail: Text }

// How the wood was chosen. After a tap, it takes another to make the move.
pub type Means = pointer | keys | tap

pub fn about_aim(aim: Aim, limbs: [Limb], date: Date, by: Means = :pointer) -> Note {
  match aim.intent {
    :cut => about_cut(aim, limbs, date, by)
    :tie(wire) => Note { headline: about_tie(aim, by), detail: about_slope(wire) }
    :untie => about_untying(aim, by)
    :pull if aim.reachable.is_empty() => Note {
      headline: "This shoot can’t reach any wire yet.",
      detail: "Let it grow longer, or cut it off.",
    }
    :pull => Note {
      headline: "Bring it to one of the lit wires.",
      detail: "If you let go here, it will spring back.",
    }
    :strain => Note {
      headline: "This wood has hardened. It can be cut, but never moved.",
      detail: "Only this year’s green shoots bend, and they harden in November.",
    }
    :notch => about_notch(aim, limbs, by)
    :refused(refusal) => Note {
      headline: why_not(refusal),
      detail: "A notch needs a sleeping bud on hardened wood.",
    }
  }
}

fn about_cut(aim: Aim, limbs: [Limb], date: Date, by: Means) -> Note {
  limb = limbs[aim.place]
  centimeters = (F32(limb.load) * joint_length * 100).round().to_int_clamped()
  pears = carried(limbs, aim.place).count(part => part.wood.spur is :pear(_))
  loss = "{centimeters} cm of wood"
    + (if pears > 0 { " and {pears.with_noun("pear", "pears")}" } else { "" })
  buds = if aim.woken.is_empty() { "no buds" } else { aim.woken.size.with_noun("bud", "buds") }

  // What comes before the cut keeps its place in the list.
  stub = limb.parent else panic("the joint in the ground can't be cut")
  below = aim.after[stub]
  detail = if about_fruit_bud(aim, limb, limbs[stub], date) is some(pruning) {
    if by is :tap { "{pruning} Tap it again to cut." } else { pruning }
  } else if by is :tap {
    "Tap it again to cut."
  } else if not limb.wood.is_hard and limb.wood.tie is none {
    "It’s still soft, so you could drag it onto a wire instead."
  } else if below.side is :joint {
    "The shoot beside the cut would carry on."
  } else if limbs[stub].side is :tip(_) {
    "The bud below is already awake, and would carry on."
  } else {
    "The bud below would hear a signal of {below.heard()}, and wakes under {below.wood.threshold}."
  }

  Note { headline: "A cut here takes {loss}, and wakes {buds}.", detail }
}

// Promises a fruit bud, or says when to cut if only the month or the length is wrong for one.
fn about_fruit_bud(aim: Aim, limb: Limb, stub: Limb, date: Date) -> Text? {
  if not aim.budded.is_empty() {
    return "It leaves a fruit bud, which becomes a spur in November."
  }

  if limb.wood.is_hard or not limb.is_fork or not stub.wood.can_bud() { return none }
  if date.week >= calendar.september {
    "It’s too late for a fruit bud, which takes a cut in July or August."
  } else if limb.load < joints_for_fruit_bud {
    "To leave a fruit bud, cut it in July or August, once it’s 24 cm long."
  } else {
    "To leave a fruit bud, cut it in July or August instead."
  }
}

fn about_notch(aim: Aim, limbs: [Limb], by: Means) -> Note {
  (now, then) = (limbs[aim.place], aim.after[aim.place])
  outcome = if aim.woken.is_empty() { "leaves this bud asleep" } else { "wakes this bud" }
  Note {
    headline: "A notch here {outcome}.",
    detail: "It hears a signal of {now.heard().with_commas()}, would hear {then.heard().with_commas()}, and wakes under {now.wood.threshold}."
      + (if by is :tap { " Tap it again to notch." } else { "" }),
  }
}

table why_not(refusal: Refusal) -> Str {
  :soft_wood => "This wood is too soft to notch, until it hardens in November."
  :has_shoot => "This bud has a shoot already, so it can’t be notched."
  :awake     => "This bud is awake already, so it can’t be notched."
  :notched   => "This bud is notched already. The notch heals as November begins."
}

fn about_tie(aim: Aim, by: Means) -> Text {
  how = if by is :keys { "Press X" } else { "Let go" }
  if aim.woken.is_empty() { return "{how} to tie it here." }
  "{how} to tie it here. Its signal will weaken, and {aim.woken.size.with_noun("bud", "buds")} will wake."
}

fn about_untying(aim: Aim, by: Means) -> Note {
  Note {
    headline: "{if by is :keys { "Press X" } else { "Let go" }} to untie it.",
    detail: if aim.woken.is_empty() {
      "It will curl toward the light, and no longer fill its wire."
    } else {
      "It will no longer fill its wire, and {aim.woken.size.with_noun("bud", "buds")} will wake."
    },
  }
}

fn about_slope(wire: Wire) -> Text {
  // This is a little under the sine of the least lean at which wood fruits.
  if wire.direction().x.abs() > 0.6 { return "Leaning wood grows slowly, and sets fruit." }
  "Upright wood races away, and sets no fruit."
}

// A click with the wrong tool could cost a branch, so this says when to change it.
pub fn about_job(job: Job, tool: Tool) -> Text {
  match (job.move, tool) {
    (:notch(_), :secateurs) => "Turn on Notch. {instruction(job.reason)}"
    (:cut(_), :knife) => "Turn off Notch. {instruction(job.reason)}"
    else => instruction(job.reason)
  }
}

table instruction(reason: Reason) -> Str {
  :wake_buds        => "Cut at the ring, just above where the wires branch."
  :renew            => "Cut back at the ring, to grow young wood."
  :start_wire       => "Drag the ringed shoot onto the bare wire beside it."
  :extend_wire      => "Drag the ringed shoot back onto its wire."
  :remove_stray     => "Cut out the ringed shoot."
  :take_over        => "Drag the ringed shoot onto the lit wire, as its new leader."
  :retie            => "Drag the ringed shoot off its wire, and onto the lit one."
  :too_hard         => "Cut back at the ring, to get a soft shoot."
  :notch_for_wire   => "Nick the bark at the ringed bud."
  :make_way         => "Cut off the trained branch at the ring."
  :borrow_bud       => "Shorten the trained branch at the ring."
  :remove_misplaced => "Cut out the tied branch at the ring."
  :notch_for_spur   => "Nick the bark at the ringed bud, to start a spur."
  :prune_for_spur   => "Cut the ringed shoot off at its base."
}

pub table why(reason: Reason) -> Str {
  :wake_buds        => "With the tip gone, its signal stops, and the nearest buds wake."
  :renew            => "The old buds here sleep too deeply for a cut to wake enough of them."
  :start_wire       => "A tie holds for the summer. Once the wood hardens in November, it’s set for good."
  :extend_wire      => "Each year’s new growth curls up toward the light until it’s tied in."
  :remove_stray     => "No wire needs it, and it drinks sap that could swell the pears."
  :take_over        => "The wood on that wire has come to a stop, and this shoot can carry it on."
  :retie            => "It’s the shoot that should carry its own branch on, and it’s still soft enough to move."
  :too_hard         => "This hardened before it was tied. The bud that wakes can fill the bare wire."
  :notch_for_wire   => "It will wake, and give the bare wire a shoot without costing any trained wood."
  :make_way         => "It stands where the bare wire needs a shoot. With it gone, the bud there will wake."
  :borrow_bud       => "Its signal keeps asleep a bud that the bare wire needs. The branch will grow back."
  :remove_misplaced => "It’s tied in the wrong place, and drinks sap that the bare wires need."
  :notch_for_spur   => "This wood is bare. Its shoot can be pruned in July, to leave a fruit bud."
  :prune_for_spur   => "In July or August that leaves a fruit bud, which becomes a spur in November."
}

pub fn about_waiting(forecast: Forecast) -> Note {
  if not forecast.is_sure {
    return Note {
      headline: "Wait for a bud beside the bare wire, which may wake in year {forecast.year}.",
      detail: "New growth could still keep it asleep, but waking one now would cost a trained branch.",
    }
  }

  Note {
    headline: "Wait for a bud beside the bare wire, which is due to wake in year {forecast.year}.",
    detail: "Each spring a few old buds are restless. Waking one now would cost a trained branch.",
  }
}

pub fn about_awaiting_pruning(date: Date) -> Note {
  Note {
    headline: "Let the side shoots on bare, leaning wood grow {if date.is_high_summer() { "to 24 cm" } else { "until July" }}.",
    detail: "Pruned at their base in July or August, they’ll leave fruit buds, which become spurs.",
  }
}

pub fn about_season(garden: Garden) -> Text {
  if garden.sap.total == 0 and garden.date.week < calendar.sap_ends {
    return "No sap rises this year, since a thicket costs more to keep than it gives."
  }

  match garden.date.week {
    0..calendar.sap_starts => "The buds are swelling, and the sap is about to rise."
    calendar.sap_starts..calendar.sap_ends =>
      "The sap is rising, and every tip and pear takes its share."
    calendar.sap_ends..calendar.harvest =>
      "Growth has stopped. Soft shoots can be tied until November."
    calendar.harvest..calendar.midwinter => about_harvest(garden)
    else => "The tree is resting. Buds that are woken now will grow in spring."
  }
}

fn about_harvest(garden: Garden) -> Text {
  crop = garden.last_crop
  if not crop.pears.is_empty() {
    kilograms = (F64(crop.grams()) / 1000.0).to_fixed(1)
    return "The harvest is {crop.pears.size.with_noun("pear", "pears")}, weighing {kilograms} kg."
  }

  if crop.shriveled > 0 { return "The pears were starved of sap, and shriveled." }
  if garden.sap.fruit > 0 { return "This year’s pears were cut off before the harvest." }
  "There are no pears this year. They only come on hardened wood that leans."
}

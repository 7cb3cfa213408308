// What must be true of any change to a tree. Each law compares a joint as it was with the same
// joint now, and goes on to all the joints that it still carries.
import ./calendar { Date }
import ./growth
import ./joint { Joint, Outlet }
import ./tree { Move }
import ./wood { Id, Wood }

// ## The laws that go together
// Each of the first three takes in the one before it.

// What every change keeps, whether it's a move, a week's growth or a season.
pub spec fn is_lawful(was: Joint, now: Joint) -> Bool {
  wood_stays_put(was, now) and buds_wake_by_signal(was, now) and tips_live_on(was, now)
}

// Only a season hardens wood, makes a spur or changes how soundly the buds sleep.
pub spec fn is_lawful_between_seasons(was: Joint, now: Joint) -> Bool {
  is_lawful(was, now)
    and now.wood.is_hard == was.wood.is_hard
    and nothing_hardens(was, now)
    and keeps_spurs(was, now)
    and keeps_thresholds(was, now)
}

// A move that isn't a cut adds and takes no wood, and no sap.
pub spec fn is_lawful_without_loss(was: Joint, now: Joint) -> Bool {
  is_lawful_between_seasons(was, now)
    and has_same_wood(was, now)
    and stays_all_hard(was, now)
    and sap_in_fruit(now) == sap_in_fruit(was)
}

// The joints are the same ones, attached as they were, and the shoots hold as much sap.
pub spec fn has_same_wood(was: Joint, now: Joint) -> Bool {
  keeps_all_wood(was, now)
    and keeps_all_wood(now, was)
    and sap_in_shoots(now) == sap_in_shoots(was)
    and every id: Id { numbered(now, id) == numbered(was, id) }
}

// ## Each law

// Every joint is still there, attached as it was.
pub spec fn keeps_all_wood(was: Joint, now: Joint) -> Bool {
  now.wood.id == was.wood.id
    and (if was.ahead is :joint(a) {
      now.ahead is :joint(b) and keeps_all_wood(a, b)
    } else {
      true
    })
    and (if was.side is :joint(a) { now.side is :joint(b) and keeps_all_wood(a, b) } else { true })
}

// The joint `id` is gone with all that it carried. Every other is still there, with its heading,
// its tie, its fruit and the sap in its tips. No joint is new, and a bud that wakes has no sap yet.
// Where a side shoot is taken, the notch heals, and summer pruning leaves a fruit bud.
pub spec fn loses_just(was: Joint, now: Joint, id: Int, is_summer: Bool) -> Bool {
  is_stub = was.side is :joint(first) and first.wood.id == id
  (now.wood.id, now.wood.heading, now.wood.spur) == (was.wood.id, was.wood.heading, was.wood.spur)
    and identical(now.wood.tie, was.wood.tie)
    and now.wood.is_notched == (was.wood.is_notched and not is_stub)
    and now.wood.has_fruit_bud
      == (was.wood.has_fruit_bud or (is_stub and is_summer and is_fit_to_prune(was)))
    and beyond_loses_just(was.ahead, now.ahead, id, is_summer)
    and beyond_loses_just(was.side, now.side, id, is_summer)
}

// The joint is hardened, leans and has no spur, and its side shoot is green and long enough.
spec fn is_fit_to_prune(joint: Joint) -> Bool {
  joint.wood.is_hard
    and joint.wood.heading.abs() >= 40
    and joint.wood.spur is :bare
    and joint.side is :joint(first)
    and not first.wood.is_hard
    and centimeters(first) >= 24
}

pub spec fn centimeters(joint: Joint) -> Int {
  8
    + (if joint.ahead is :joint(next) { centimeters(next) } else { 0 })
    + (if joint.side is :joint(first) { centimeters(first) } else { 0 })
}

spec fn beyond_loses_just(was: Outlet, now: Outlet, id: Int, is_summer: Bool) -> Bool {
  match was {
    :joint(a) if a.wood.id != id => now is :joint(b) and loses_just(a, b, id, is_summer)
    :tip(sap) => now is :tip(kept) and kept == sap
    else => now is :closed | :tip(0)
  }
}

// The bud of the joint `id` is notched, if it was asleep on hardened wood, and it may have woken.
// All other wood, buds and tips are as they were, and no signal is weaker.
pub spec fn notches_just(was: Joint, now: Joint, id: Int) -> Bool {
  is_nicked = was.wood.id == id and was.wood.is_hard and was.side is :closed
  (now.wood.id, now.wood.heading, now.wood.threshold, now.wood.is_hard, now.wood.spur)
      == (was.wood.id, was.wood.heading, was.wood.threshold, was.wood.is_hard, was.wood.spur)
    and identical(now.wood.tie, was.wood.tie)
    and now.wood.has_fruit_bud == was.wood.has_fruit_bud
    and now.wood.is_notched == (was.wood.is_notched or is_nicked)
    and now.signal >= was.signal
    and beyond_notches_just(was.ahead, now.ahead, id)
    and (beyond_notches_just(was.side, now.side, id) or (is_nicked and now.side is :tip(0)))
}

spec fn beyond_notches_just(was: Outlet, now: Outlet, id: Int) -> Bool {
  if was is :joint(a) { now is :joint(b) and notches_just(a, b, id) } else { identical(now, was) }
}

// The joint `id` has no tie now, if it was soft, and nor has the rest of its branch on that wire.
// `freed_from` is the wire that the branch behind `was` came off. Every other joint has the tie
// that it had, and wood that's hardened or was free is just as it was.
pub spec fn unties_just(was: Joint, now: Joint, id: Int, freed_from: Int?) -> Bool {
  is_green_and_tied = was.wood.tie is not none and not was.wood.is_hard
  comes_off = is_green_and_tied and (was.wood.id == id or was.wood.tie?.id == freed_from)
  wire = if comes_off { was.wood.tie?.id } else { none }
  (if comes_off { now.wood.tie is none } else { identical(now.wood.tie, was.wood.tie) })
    and (is_green_and_tied or identical(now.wood, was.wood))
    and (if was.ahead is :joint(a) {
      now.ahead is :joint(b) and unties_just(a, b, id, wire)
    } else {
      true
    })
    and (if was.side is :joint(a) {
      now.side is :joint(b)
        and unties_just(a, b, id, if was.ahead is :closed { wire } else { none })
    } else {
      true
    })
}

// Each joint has the very spur or pear that it had, and each tip holds the same sap.
pub spec fn keeps_fruit_and_sap(was: Joint, now: Joint) -> Bool {
  now.wood.spur == was.wood.spur
    and beyond_keeps_fruit_and_sap(was.ahead, now.ahead)
    and beyond_keeps_fruit_and_sap(was.side, now.side)
}

spec fn beyond_keeps_fruit_and_sap(was: Outlet, now: Outlet) -> Bool {
  match was {
    :joint(a) => now is :joint(b) and keeps_fruit_and_sap(a, b)
    :tip(sap) => now is :tip(kept) and kept == sap
    :closed => now is :closed | :tip(0)
  }
}

// No bud has woken, and the same signal comes down to each.
pub spec fn keeps_signals(was: Joint, now: Joint) -> Bool {
  now.signal == was.signal
    and beyond_keeps_signals(was.ahead, now.ahead)
    and beyond_keeps_signals(was.side, now.side)
}

spec fn beyond_keeps_signals(was: Outlet, now: Outlet) -> Bool {
  if was is :joint(a) { now is :joint(b) and keeps_signals(a, b) } else { identical(now, was) }
}

// A cut takes the branch that was chosen, and a tie neither takes nor adds any wood. Nor does
// untying, which frees just its own branch. A notch changes what its own bud hears, and nothing
// else unless that bud wakes.
pub spec fn is_made(was: Joint, now: Joint, move: Move, date: Date) -> Bool {
  match move {
    :cut(id) => loses_just(was, now, id, date.month() == "July" or date.month() == "August")
    :tie(_, _) => keeps_all_wood(was, now)
      and keeps_all_wood(now, was)
      and keeps_notches_and_fruit_buds(was, now)
    :untie(id) => keeps_all_wood(was, now)
      and keeps_all_wood(now, was)
      and keeps_notches_and_fruit_buds(was, now)
      and keeps_fruit_and_sap(was, now)
      and unties_just(was, now, id, none)
    :notch(id) =>
      notches_just(was, now, id) and (is_roused(was, now, id) or keeps_signals(was, now))
  }
}

// No two joints have the same number, and those from `next_id` on are still free.
pub spec fn is_numbered_apart(trunk: Joint, next_id: Int) -> Bool {
  every id: Id {
    numbered(trunk, id) <= (if id < next_id { 1 } else { 0 })
  }
}

// How many joints have this number.
pub spec fn numbered(joint: Joint, id: Int) -> Int {
  claim result >= 0

  (if joint.wood.id == id { 1 } else { 0 })
    + (if joint.ahead is :joint(next) { numbered(next, id) } else { 0 })
    + (if joint.side is :joint(first) { numbered(first, id) } else { 0 })
}

// Hardened wood stays hard and keeps its heading. Since it only stands on other hardened wood, that
// fixes its place on the wall.
pub spec fn wood_stays_put(was: Joint, now: Joint) -> Bool {
  now.wood.id == was.wood.id
    and (not was.wood.is_hard or (now.wood.is_hard and now.wood.heading == was.wood.heading))
    and (if was.ahead is :joint(a) and now.ahead is :joint(b) {
      wood_stays_put(a, b)
    } else {
      true
    })
    and (if was.side is :joint(a) and now.side is :joint(b) { wood_stays_put(a, b) } else { true })
}

// Whatever is hard was hard before. Nothing hard stands on a new joint, if that's soft.
pub spec fn nothing_hardens(was: Joint, now: Joint) -> Bool {
  (was.wood.is_hard or not now.wood.is_hard)
    and nothing_beyond_hardens(was.ahead, now.ahead)
    and nothing_beyond_hardens(was.side, now.side)
}

spec fn nothing_beyond_hardens(was: Outlet, now: Outlet) -> Bool {
  match (was, now) {
    (:joint(a), :joint(b)) => nothing_hardens(a, b)
    (_, :joint(new)) => not new.wood.is_hard
    else => true
  }
}

pub spec fn is_all_hard(joint: Joint) -> Bool {
  joint.wood.is_hard
    and (if joint.ahead is :joint(next) { is_all_hard(next) } else { true })
    and (if joint.side is :joint(first) { is_all_hard(first) } else { true })
}

pub spec fn stays_all_hard(was: Joint, now: Joint) -> Bool {
  not is_all_hard(was) or is_all_hard(now)
}

// A woken bud stays awake, and a tip stays a tip, until it grows into a joint. A cut end stays
// shut.
pub spec fn tips_live_on(was: Joint, now: Joint) -> Bool {
  (was.ahead is not :closed or now.ahead is :closed)
    and tips_beyond_live_on(was.ahead, now.ahead)
    and tips_beyond_live_on(was.side, now.side)
}

spec fn tips_beyond_live_on(was: Outlet, now: Outlet) -> Bool {
  match (was, now) {
    (:joint(a), :joint(b)) => tips_live_on(a, b)
    (:tip(_), :closed) => false
    else => true
  }
}

// Every bud keeps its threshold, except where a side shoot has been cut off. Without this, a change
// could wake any bud by raising that.
pub spec fn keeps_thresholds(was: Joint, now: Joint) -> Bool {
  (now.wood.threshold == was.wood.threshold
      or (was.side is :joint(_) and now.side is not :joint(_)))
    and (if was.ahead is :joint(a) and now.ahead is :joint(b) {
      keeps_thresholds(a, b)
    } else {
      true
    })
    and (if was.side is :joint(a) and now.side is :joint(b) {
      keeps_thresholds(a, b)
    } else {
      true
    })
}

// No notch or fruit bud comes or goes. Without this, a change could wake a bud by notching it. New
// wood is soft, and so has neither.
pub spec fn keeps_notches_and_fruit_buds(was: Joint, now: Joint) -> Bool {
  (now.wood.is_notched, now.wood.has_fruit_bud) == (was.wood.is_notched, was.wood.has_fruit_bud)
    and (if was.ahead is :joint(a) and now.ahead is :joint(b) {
      keeps_notches_and_fruit_buds(a, b)
    } else {
      true
    })
    and (if was.side is :joint(a) and now.side is :joint(b) {
      keeps_notches_and_fruit_buds(a, b)
    } else {
      true
    })
}

// No joint gains a spur or loses one.
pub spec fn keeps_spurs(was: Joint, now: Joint) -> Bool {
  (now.wood.spur is :bare) == (was.wood.spur is :bare)
    and (if was.ahead is :joint(a) and now.ahead is :joint(b) { keeps_spurs(a, b) } else { true })
    and (if was.side is :joint(a) and now.side is :joint(b) { keeps_spurs(a, b) } else { true })
}

pub spec fn begins_november(was: Date, now: Date) -> Bool {
  was.month() == "October" and now.month() == "November"
}

// As November begins, every notch heals and every fruit bud becomes a spur. The only other wood
// that may gain a spur is what hardens then.
pub spec fn heals_and_makes_spurs(was: Joint, now: Joint) -> Bool {
  not now.wood.is_notched
    and not now.wood.has_fruit_bud
    and (not was.wood.is_hard
      or (now.wood.spur is not :bare) == (was.wood.spur is not :bare or was.wood.has_fruit_bud))
    and (if was.ahead is :joint(a) and now.ahead is :joint(b) {
      heals_and_makes_spurs(a, b)
    } else {
      true
    })
    and (if was.side is :joint(a) and now.side is :joint(b) {
      heals_and_makes_spurs(a, b)
    } else {
      true
    })
}

// The signal that comes down through an outlet, worked out afresh from every tip, woken bud and
// spur beyond it. `if_tip` is what it sends if it's a tip itself.
pub spec fn signal_through(outlet: Outlet, if_tip: Int) -> Int {
  match outlet {
    :closed => 0
    :tip(_) => if_tip
    :joint(joint) => {
      from_ahead = signal_through(joint.ahead, signal_of_tip(joint.wood.heading))
      from_spur = if joint.wood.spur is :bare { 0 } else { 40 }
      (from_ahead + signal_through(joint.side, 150) + from_spur) * 95 / 100
    }
  }
}

pub spec fn signal_of_tip(heading: Int) -> Int { 850 - 3 * min(heading.abs(), 90) }

// A notched bud hears a twentieth of the signal that comes down to it, rounded down.
pub spec fn heard(wood: Wood, signal: Int) -> Int {
  if wood.is_notched { signal * 5 / 100 } else { signal }
}

// A bud that was asleep, or that's new, is only awake if the signal that it hears is below its
// threshold. The same goes for the bud that's left when a side shoot is cut off.
pub spec fn buds_wake_by_signal(was: Joint, now: Joint) -> Bool {
  (not had_sleeping_bud(was, now) or sleeps_if_held(now))
    and buds_beyond_wake_by_signal(was.ahead, now.ahead)
    and buds_beyond_wake_by_signal(was.side, now.side)
}

spec fn buds_beyond_wake_by_signal(was: Outlet, now: Outlet) -> Bool {
  match (was, now) {
    (:joint(a), :joint(b)) => buds_wake_by_signal(a, b)
    (_, :joint(new)) =>
      sleeps_if_held(new) and new.ahead is not :joint(_) and new.side is not :joint(_)
    else => true
  }
}

spec fn had_sleeping_bud(was: Joint, now: Joint) -> Bool {
  was.side is :closed or (was.side is :joint(_) and now.side is not :joint(_))
}

spec fn sleeps_if_held(joint: Joint) -> Bool { joint.side is :closed or hears_too_little(joint) }

spec fn hears_too_little(joint: Joint) -> Bool {
  heard(joint.wood, joint.signal) < joint.wood.threshold
}

// Whether the joint `id` had a sleeping bud, which now hears less than its threshold.
pub spec fn is_roused(was: Joint, now: Joint, id: Int) -> Bool {
  (now.wood.id == id and had_sleeping_bud(was, now) and hears_too_little(now))
    or (was.ahead is :joint(a) and now.ahead is :joint(b) and is_roused(a, b, id))
    or (was.side is :joint(a) and now.side is :joint(b) and is_roused(a, b, id))
}

// Whether the joint `id` has a fruit bud that it didn't have.
pub spec fn is_budded(was: Joint, now: Joint, id: Int) -> Bool {
  (now.wood.id == id and now.wood.has_fruit_bud and not was.wood.has_fruit_bud)
    or (was.ahead is :joint(a) and now.ahead is :joint(b) and is_budded(a, b, id))
    or (was.side is :joint(a) and now.side is :joint(b) and is_budded(a, b, id))
}

// The sap that it took to build these joints, and what their tips hold toward the next ones.
pub spec fn sap_in_shoots(joint: Joint) -> Int {
  growth.joint_cost + sap_beyond(joint.ahead) + sap_beyond(joint.side)
}

spec fn sap_beyond(outlet: Outlet) -> Int {
  match outlet {
    :closed => 0
    :tip(sap) => sap
    :joint(joint) => sap_in_shoots(joint)
  }
}

pub spec fn sap_in_fruit(joint: Joint) -> Int {
  (if joint.wood.spur is :pear(sap) { sap } else { 0 })
    + (if joint.ahead is :joint(next) { sap_in_fruit(next) } else { 0 })
    + (if joint.side is :joint(first) { sap_in_fruit(first) } else { 0 })
}

pub spec fn has_a_tip(joint: Joint) -> Bool {
  joint.ahead is :tip(_)
    or joint.side is :tip(_)
    or (joint.ahead is :joint(next) and has_a_tip(next))
    or (joint.side is :joint(first) and has_a_tip(first))
}

// However it's cut, a tree always has somewhere left to grow from.
pub proof fn never_dies(joint: Joint) {
  claim has_a_tip(joint)

  if joint.ahead is :joint(next) { never_dies(next) }
  if joint.side is :joint(first) { never_dies(first) }
}

// ## A week with two changes
// Fruit sets at the end of a week of growth. These show that the laws hold across both together.

pub spec fn differs_only_in_fruit(was: Joint, now: Joint) -> Bool {
  (now.wood.id, now.wood.heading, now.wood.threshold, now.wood.is_hard, now.signal)
      == (was.wood.id, was.wood.heading, was.wood.threshold, was.wood.is_hard, was.signal)
    and (now.wood.is_notched, now.wood.has_fruit_bud)
      == (was.wood.is_notched, was.wood.has_fruit_bud)
    and (now.wood.spur is :bare) == (was.wood.spur is :bare)
    and beyond_differs_only_in_fruit(was.ahead, now.ahead)
    and beyond_differs_only_in_fruit(was.side, now.side)
}

spec fn beyond_differs_only_in_fruit(was: Outlet, now: Outlet) -> Bool {
  match (was, now) {
    (:joint(a), :joint(b)) => differs_only_in_fruit(a, b)
    (:tip(_), :tip(_)) | (:closed, :closed) => true
    else => false
  }
}

pub proof fn fruit_breaks_no_law(was: Joint, grown: Joint, now: Joint) {
  require differs_only_in_fruit(grown, now)
  claim if keeps_all_wood(was, grown) { keeps_all_wood(was, now) }
  claim if wood_stays_put(was, grown) { wood_stays_put(was, now) }
  claim if nothing_hardens(was, grown) { nothing_hardens(was, now) }
  claim if tips_live_on(was, grown) { tips_live_on(was, now) }
  claim if keeps_thresholds(was, grown) { keeps_thresholds(was, now) }
  claim if keeps_notches_and_fruit_buds(was, grown) { keeps_notches_and_fruit_buds(was, now) }
  claim if keeps_spurs(was, grown) { keeps_spurs(was, now) }
  claim if buds_wake_by_signal(was, grown) { buds_wake_by_signal(was, now) }

  if (was.ahead, grown.ahead, now.ahead) is (:joint(a), :joint(b), :joint(c)) {
    fruit_breaks_no_law(a, b, c)
  }

  if (was.side, grown.side, now.side) is (:joint(a), :joint(b), :joint(c)) {
    fruit_breaks_no_law(a, b, c)
  }
}

// Most weeks leave the tree as it is.
pub proof fn rest_breaks_no_law(joint: Joint) {
  claim keeps_all_wood(joint, joint)
    and wood_stays_put(joint, joint)
    and nothing_hardens(joint, joint)
  claim tips_live_on(joint, joint)
    and keeps_thresholds(joint, joint)
    and buds_wake_by_signal(joint, joint)
  claim keeps_notches_and_fruit_buds(joint, joint) and keeps_spurs(joint, joint)

  if joint.ahead is :joint(next) { rest_breaks_no_law(next) }
  if joint.side is :joint(first) { rest_breaks_no_law(first) }
}

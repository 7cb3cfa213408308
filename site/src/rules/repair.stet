// What the head gardener does for a wire that his routine can't fill, because its branch has been
// cut away, tied elsewhere or grown past. He looks for the way that costs the least tied wood.
import ./calendar
import ./front { Front, in_reach, is_open_end }
import ./geometry { joint_length, stride }
import ./growth
import ./job { Advice, Forecast, Job, Reason }
import ./joint { Joint, Outlet }
import ./limbs { can_reach, carried, carries, find, is_free, lay_out, shoot_of }
import ./pattern { fills }
import ./preview
import ./survey { Need, Sacrifice, Survey, nearby }

// A cut can wake the buds a couple of joints below it.
const cut_reach = in_reach + 2 * joint_length

pub fn need(survey: Survey, front: Front) -> Need {
  (wire, limbs) = (front.wire, survey.limbs)
  is_early = not survey.parent_of(wire).has_passed(wire.from)
  if is_early and is_untouched(survey, front) { return :wait([]) }

  spare = survey.places().filter(k => is_spare_for(survey, front, k))
  if spare.min_by(k => wire.distance(limbs[k].from)) is some(shoot) {
    reason: Reason = if front.lead is none { :start_wire } else { :take_over }
    return survey.tie_or_wait(shoot, wire, reason, spare)
  }

  if retie(survey, front) is some(job) { return :job(job) }
  coming =
    survey.places().filter(k => limbs[k].side is :tip(_) and front.is_served_by_bud(limbs[k]))

  // Nothing is cut for a wire until its parent has been brought as far as its start.
  if is_early or not coming.is_empty() { return :wait(coming) }

  ways = survey.places().filter_map(k => cut_at(survey, front, k))
  best = ways.min_by(way => (way.loss, -limbs[way.place].load)) else start_afresh(survey, front)
  if best.loss == 0 { return :job(survey.cut(best.place, :too_hard)) }
  :job(survey.notch(bud_to_notch(survey, front) else return :sacrifice(best), :notch_for_wire))
}

// Whether no tied wood has come to the start of a wire yet.
fn is_untouched(survey: Survey, front: Front) -> Bool {
  front.is_bare
    and not survey.limbs.any(
      limb => limb.wood.tie is not none and limb.distance(front.wire.from) < nearby / 2
    )
}

// ## Finding a shoot

// Whether a free shoot that no other wire is to carry on with starts here, and would fill the gap.
// One that's too far off to be sent there will do if it's already long enough to lay over it.
fn is_spare_for(survey: Survey, front: Front, place: Int) -> Bool {
  (limb, gap) = (survey.limbs[place], front.gap else return false)
  parent = limb.parent else return false
  if not is_free(survey.limbs, place) or (place == parent + 1 and survey.is_lead(parent)) {
    return false
  }

  if front.is_served_from(limb.from, survey.limbs[parent].wood.heading, limb.is_fork) {
    return true
  }

  shoot = shoot_of(survey.limbs, place)
  (limb.from - gap).length() < F32(shoot.size + 2) * joint_length
    and can_reach(shoot, front.wire)
    and lay_out(preview.of(survey.tree, :tie(limb.wood.id, front.wire), survey.date).tree.trunk)
      .any(tied => fills(tied, front.wire, gap))
}

// Takes back the shoot at the end of a wire's wood, if it's tied to another wire but is still soft.
fn retie(survey: Survey, front: Front) -> Job? {
  place = (try front.lead) + 1
  limb = survey.limbs[place]
  if limb.shoot != place or limb.is_tied_to(front.wire) { return none }
  survey.tie(place, front.wire, :retie)
}

// ## Waking a bud

// The nearest bud to the gap that would serve it, and that a notch would wake.
fn bud_to_notch(survey: Survey, front: Front) -> Int? {
  (limbs, gap) = (survey.limbs, try front.gap)
  survey.places()
    .filter(k => limbs[k].wakes_if_notched() and front.is_served_by_bud(limbs[k]))
    .min_by(k => (limbs[k].to - gap).length())
}

// Whether a notch would wake a bud for the gap, or has woken one whose shoot is still free.
pub fn is_served_by_notch(survey: Survey, front: Front) -> Bool {
  limbs = survey.limbs
  bud_to_notch(survey, front) is not none or survey.places().any(k => {
    if limbs[k].side is :tip(_) and limbs[k].wood.is_notched and front.is_served_by_bud(limbs[k]) {
      return true
    }

    limbs[k].is_fork
      and limbs[k].parent is some(below)
      and limbs[below].wood.is_notched
      and is_spare_for(survey, front, k)
  })
}

// What a cut at `place` would do for the gap, if anything.
fn cut_at(survey: Survey, front: Front, place: Int) -> Sacrifice? {
  (limbs, gap) = (survey.limbs, try front.gap)
  stub = try limbs[place].parent
  (limb, end) = (limbs[place], limbs[stub])
  can_be_tied = not limb.wood.is_hard and limb.wood.tie is none
  if can_be_tied or (end.to - gap).length() > cut_reach { return none }

  // Other wires that lose their wood here will each want a bud too, and might take this one's.
  rivals = survey.fronts.count(other => {
    other.wire != front.wire
      and not end.is_tied_to(other.wire)
      and carried(limbs, place)
        .any(part => part.is_tied_to(other.wire) and (part.to - gap).length() < cut_reach)
  })

  // A bud always wakes once its joint carries nothing, though that may take a second cut.
  is_own = end.is_tied_to(front.wire) or (end.wood.tie is none and rivals == 0)
  if is_own and front.is_served_by_bud(end) {
    loss = carried(limbs, stub)[1..].count(part => part.wood.tie is not none)
    return Sacrifice { front, place, reason: :make_way, loss }
  }

  // On another wire's branch, the bud at the cut is needed to carry that on.
  woken = preview.of(survey.tree, :cut(limb.wood.id), survey.date).woken
  loss = survey.tied_joints(place)
  spare = limbs[..stub].count(below => woken.has(below.wood.id) and front.is_served_by_bud(below))
  if spare > rivals { return Sacrifice { front, place, reason: :borrow_bud, loss } }

  // The first joint that it grows will have a young bud, which a later cut can wake.
  other = try end.wood.tie
  heading = other.steer(end.to, end.wood.heading, true)
  renews = rivals == 0 and limb.is_tied_to(other) and woken.has(end.wood.id)
  if not renews or not front.is_served_from(end.to + stride(heading), heading, true) { return none }
  Sacrifice { front, place, reason: :renew, loss }
}

// Cuts the wire's parent back to below the fork, so that the routine can make it all again.
fn start_afresh(survey: Survey, front: Front) -> Sacrifice {
  level = survey.level_of(front.wire) else panic("the parent has no wood")

  // The joint in the ground can't be cut.
  place = max(survey.limbs[level].parent else 0, 1)
  Sacrifice { front, place, reason: :renew, loss: survey.tied_joints(place) }
}

// ## Sparing tied wood

// A restless bud is worth waiting a year for, for each so many joints that it saves, up to a limit
// that leaves time to fill the pattern.
const joints_worth_a_year = 4
const longest_wait = 5

// Makes the first sacrifice that can't be put off. Wherever something is growing near a gap, that
// will soon offer a cheaper cut, or is what an earlier cut was made for.
pub fn choose(survey: Survey, sacrifices: [Sacrifice], take awaited: List<Int>) -> Advice? {
  var advice: Advice? = none
  for sacrifice in sacrifices {
    gap = sacrifice.front.gap else continue
    if awaited.any(k => (survey.limbs[k].to - gap).length() < in_reach) { continue }
    (bud, year) = restless_bud(survey, sacrifice)
      else return :job(survey.cut(sacrifice.place, sacrifice.reason))

    awaited.push(bud)
    if advice is none {
      is_sure = is_left_alone(survey, sacrifice.front, bud)
      advice = :await_bud(Forecast {
        wire: sacrifice.front.wire,
        bud: survey.limbs[bud].wood.id,
        year,
        is_sure,
      })
    }
  }

  advice
}

// A sleeping bud that would serve as well, and the year in which it should wake by itself. That's
// this year if it's restless already, and only strays that will be gone by November keep it asleep.
fn restless_bud(survey: Survey, sacrifice: Sacrifice) -> (Int, Int)? {
  // It looks a year ahead for each 32 cm of tied wood that's saved, and five years at most.
  claim if result is some((_, year)) {
    0 <= year - survey.date.year <= 5 and (year - survey.date.year) * 4 <= sacrifice.loss
  }

  patience = min(sacrifice.loss / joints_worth_a_year, longest_wait)
  if patience == 0 { return none }
  in_winter = without_strays(survey.tree.trunk)
  soonest = if survey.date.week < calendar.wood_hardens { 0 } else { 1 }
  for wait in soonest..=patience {
    year = survey.date.year + wait
    for limb in lay_out(in_winter.after(:spring(year))) {
      if limb.side is not :tip(_) or not sacrifice.front.is_served_by_bud(limb) { continue }
      bud = try find(survey.limbs, limb.wood.id)

      // A bud that was made or scarred since the spring isn't restless this year.
      is_restless = wait > 0 or survey.limbs[bud].wood.threshold == limb.wood.threshold
      if is_restless and survey.limbs[bud].side is :closed { return (bud, year) }
    }
  }

  none
}

// Whether the wood ahead of a bud and around it has finished growing, and no wire but `front`'s
// will want a shoot from what's ahead. Otherwise there's no telling what signal the bud will hear.
fn is_left_alone(survey: Survey, front: Front, bud: Int) -> Bool {
  limbs = survey.limbs
  is_growing = survey.places().any(k => {
    (carries(limbs, bud, k) or (limbs[k].to - limbs[bud].to).length() < in_reach)
      and limbs[k].wood.tie is not none
      and (not limbs[k].wood.is_hard or (carries(limbs, bud, k) and is_open_end(limbs, k)))
  })

  is_wanted = survey.fronts.any(other => {
    gap = other.gap else return false

    // Once the tree has come to a wire, a long shoot may be laid over its gap from farther off.
    reach = if is_untouched(survey, other) { in_reach } else { 2 * in_reach }
    other.wire != front.wire
      and carried(limbs, bud)
        .any(limb => limb.is_tied_to(other.wire) or (limb.to - gap).length() < reach)
  })

  not is_growing and not is_wanted
}

// This summer's strays will be cut out before the spring, so their signal mustn't be counted.
fn without_strays(joint: Joint) -> Joint {
  claim result.wood.is_hard == joint.wood.is_hard

  ahead: Outlet = if joint.ahead is :joint(next) {
    :joint(without_strays(next))
  } else {
    joint.ahead
  }

  side: Outlet = match joint.side {
    :joint(first) if first.wood.is_hard or first.wood.tie is not none =>
      :joint(without_strays(first))
    else => :closed
  }

  Joint(joint.wood.scarred(), ahead, side)
}

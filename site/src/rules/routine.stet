// The jobs that train a tree when all goes well: waking buds where a wire starts, and tying in
// their shoots year by year.
import shading { Vec2 }
import ./calendar
import ./front { Front, grows_on }
import ./growth
import ./limbs { carried, is_free }
import ./preview
import ./repair
import ./survey { Need, Survey, nearby }
import ./wire { Wire }

// This is none for a wire that the routine can't get any farther with, which is then for
// repair.stet.
pub fn need(survey: Survey, front: Front) -> Need? {
  if front.lead is some(lead) { extend(survey, front, lead) } else { start(survey, front) }
}

// Ties in whatever has grown from the end of the wood on a wire.
fn extend(survey: Survey, front: Front, lead: Int) -> Need? {
  (limb, next) = (survey.limbs[lead], lead + 1)
  has_grown = limb.load > 1 and limb.ahead is not :tip(_)
  has_no_tie = has_grown and survey.tied_joints(next) == 0

  // A wire that's filled counts on nothing, and is no reason to move wood that fills another.
  if front.gap is none {
    can_tie = has_no_tie and is_free(survey.limbs, next)
    return if can_tie { survey.tie_or_wait(next, front.wire, :extend_wire, []) } else { :wait([]) }
  }

  if not has_grown { return :wait([lead]) }
  if is_free(survey.limbs, next) {
    return survey.tie_or_wait(next, front.wire, :extend_wire, [next])
  }

  if has_no_tie { :job(survey.cut(next, :too_hard)) } else { none }
}

// Finds a shoot for a bare wire, or else wakes a bud to make one.
fn start(survey: Survey, front: Front) -> Need? {
  if not front.is_bare { return none }
  wire = front.wire
  spare = survey.places()
    .filter(k => is_spare(survey, k) and (survey.limbs[k].from - wire.from).length() < nearby)
  best = spare.max_by(k => (survey.limbs[k].to - wire.from).dot(wire.direction()))
  if best is some(shoot) { return survey.tie_or_wait(shoot, wire, :start_wire, spare) }

  coming = survey.places().filter(k => {
    limb = survey.limbs[k]
    limb.side is :tip(_)
      and (limb.to - wire.from).length() < nearby
      and (limb.ahead is not :closed or survey.is_lead(k))
  })

  if not coming.is_empty() { return :wait(coming) }
  waking = try wake_buds(survey, wire)

  // A maiden is headed back as it comes from the nursery. Later, a notch spares trained wood.
  is_maiden = survey.date.year == 1 and survey.date.week < calendar.wood_hardens
  is_costly = not is_maiden and waking is :job(job) and job.costs_trained_wood(survey.limbs)
  if is_costly and repair.is_served_by_notch(survey, front) { none } else { waking }
}

// The shoot at a cut end is needed to carry on its own branch, but other side shoots are spare.
fn is_spare(survey: Survey, place: Int) -> Bool {
  parent = survey.limbs[place].parent else return false
  is_free(survey.limbs, place)
    and survey.limbs[place].is_fork
    and survey.limbs[parent].ahead is not :closed
}

// ## Waking buds for a bare wire

// How many joints above a wire's level a cut for it may be. The last bud that a cut leaves carries
// on the branch, so the lowest cut is the first that leaves the bud at the level for the wire. The
// highest is the last whose next bud down, 16 cm above the level, is still `nearby`.
const lowest_cut = 2
const highest_cut = 4

// A tree that's tended from planting has a shoot on every wire by this year.
const years_to_train = 10

// Cuts a little above the start of a wire, where the preview shows that enough buds will wake. Old
// buds may sleep through any such cut, and the branch is then cut back below the place, to grow
// young wood there.
fn wake_buds(survey: Survey, wire: Wire) -> Need? {
  (limbs, level) = (survey.limbs, try survey.level_of(wire))
  if (limbs[level].to - wire.from).length() > nearby / 2 { return none }

  var top = level
  while top < level + highest_cut and limbs[top].ahead is :joint { top += 1 }
  bare_wires = survey.fronts.count(other => other.wire.from == wire.from and other.lead is none)
  for place in level + lowest_cut..=top {
    if is_expendable(survey, place, level) and spare_buds(survey, place, wire.from) >= bare_wires {
      return :job(survey.cut(place, :wake_buds))
    }
  }

  if top < level + highest_cut and not growth.is_resting(limbs[top].wood, limbs[top].to) {
    is_still_coming = survey.fronts.any(front => {
      front.lead is some(lead) and level <= lead <= top and grows_on(limbs, lead)
    })

    return if is_still_coming { :wait([]) } else { none }
  }

  // If young wood has come to rest too soon to be cut, so would the wood that replaced it.
  is_futile = top < level + lowest_cut and not limbs[level].wood.is_hard
  below = try limbs[level].parent

  // Renewing the same wood again is quickest on the whole, but a run of bad luck can take years. An
  // older tree is being mended, and has a deadline to keep.
  is_gamble = limbs[below].is_fork and survey.date.year > years_to_train
  if is_futile or is_gamble or not is_expendable(survey, below, level) { return none }

  :job(survey.cut(below, :renew))
}

// Whether a joint can go without costing the pattern any branch but the one at `level`, and with a
// bud left at the cut to carry that one on.
fn is_expendable(survey: Survey, place: Int, level: Int) -> Bool {
  stub = survey.limbs[place].parent else return false
  (survey.limbs[place].is_fork or survey.limbs[stub].side is not :joint)
    and carried(survey.limbs, place)
      .all(limb => limb.wood.tie is none or limb.wood.tie == survey.limbs[level].wood.tie)
}

// How many buds a cut would wake near a place, besides the top one, which carries on the branch.
fn spare_buds(survey: Survey, place: Int, near: Vec2) -> Int {
  woken = preview.of(survey.tree, :cut(survey.limbs[place].wood.id), survey.date).woken
  survey.limbs[..place - 1].count(
    limb => woken.has(limb.wood.id) and (limb.to - near).length() < nearby
  )
}

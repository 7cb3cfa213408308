// How the head gardener builds spurs once every wire is filled. He notches a few bare joints in
// May, lets their shoots grow, and prunes them in July.
import ./calendar
import ./job { Job }
import ./joint { joints_for_fruit_bud }
import ./limbs { side_shoot }
import ./survey { Survey }

const notches_a_year = 4

// A shoot from an earlier notch would only drink more sap, and one from a later might be too short.
const notching_starts = 8
const notching_ends = 12

// The joints whose woken buds or side shoots could still make spurs this year.
pub fn hopefuls(survey: Survey) -> List<Int> {
  if not survey.is_finished() or survey.date.week >= calendar.september { return [] }
  survey.places().filter(k => {
    limb = survey.limbs[k]
    if not limb.wood.can_bud() or survey.tied_joints(k) == 0 { return false }
    first = side_shoot(survey.limbs, k) else return limb.side is :tip(_)
    not survey.limbs[first].wood.is_hard and survey.tied_joints(first) == 0
  })
}

pub fn prune(survey: Survey, shoots: [Int]) -> Job? {
  if not survey.date.is_high_summer() { return none }
  longest = try shoots.max_by(k => survey.limbs[k].load)
  if survey.limbs[longest].load < joints_for_fruit_bud { return none }
  survey.cut(longest, :prune_for_spur)
}

// Notches the middle of the barest stretch.
pub fn notch(survey: Survey) -> Job? {
  limbs = survey.limbs
  is_time = survey.is_finished() and notching_starts <= survey.date.week < notching_ends
  if not is_time
      or limbs.count(limb => limb.wood.is_notched and limb.wood.can_bud()) >= notches_a_year {
    return none
  }

  taken = limbs.filter(limb => limb.wood.spur is not :bare or limb.wood.is_notched)
  bare = survey.places().filter(k => {
    limbs[k].wood.tie is not none and limbs[k].wood.can_bud() and limbs[k].wakes_if_notched()
  })

  barest = try bare.max_by(k => taken.map(other => (other.to - limbs[k].to).length()).min() else 0)
  survey.notch(barest, :notch_for_spur)
}

// The jobs that cut out wood which no wire needs. They leave the joints that are `awaited`.
import ./front { Front, is_open_end }
import ./job { Job }
import ./limbs { Limb, carried, carries }
import ./pattern { fills, spots }
import ./survey { Survey, joints_worth_tying, nearby }

// Misplaced wood can sprout strays faster than they're cut, so it goes first.
pub fn next_job(survey: Survey, awaited: [Int]) -> Job? {
  remove_misplaced(survey, awaited) else remove_stray(survey, awaited)
}

// ## Strays

// A green shoot is left until it has outgrown the length for tying by more than a joint, since a
// wire that wanted it would have had it by then.
const longest_spared = joints_worth_tying + 1

// Cuts off the biggest branch that has nothing tied on it, once it's plain that no wire needs it.
fn remove_stray(survey: Survey, awaited: [Int]) -> Job? {
  strays = survey.places().filter(k => {
    limb = survey.limbs[k]
    k > 0
      and (limb.wood.is_hard or limb.load > longest_spared)
      and carried(survey.limbs, k).all(part => part.wood.tie is none)
      and not awaited.any(other => carries(survey.limbs, k, other))
  })

  survey.cut(try strays.max_by(k => survey.limbs[k].load), :remove_stray)
}

// ## Misplaced wood

// A branch that stops short sprouts again each time that it's trimmed. More of them than this would
// starve the wires that are still to fill.
const most_loose_ends = 2

// Cuts off the biggest branch that isn't sound. Once every wire is filled, it does no harm.
fn remove_misplaced(survey: Survey, awaited: [Int]) -> Job? {
  if survey.is_finished() { return none }
  leads = survey.fronts.filter_map(front => front.lead)
  loose_ends = survey.places().count(k => is_open_end(survey.limbs, k) and not leads.has(k))
  is_starved = loose_ends > most_loose_ends
  needed = awaited + leads.filter(_ => not is_starved)
  branches = survey.places().filter(k => {
    starts_a_branch(survey.limbs, k)
      and not needed.any(other => carries(survey.limbs, k, other))
      and survey.tied_joints(k) > 0
  })

  misplaced = try branches
    .sorted_by(k => -survey.limbs[k].load)
    .first_where(k => not survey.fronts.any(front => is_sound(survey, front, k, is_starved)))
  survey.cut(misplaced, :remove_misplaced)
}

// Soft wood doesn't count, so that a tie has the rest of the summer to come good.
fn starts_a_branch(limbs: [Limb], place: Int) -> Bool {
  limb = limbs[place]
  parent = limbs[limb.parent else return false]
  is_at_fork = parent.side is :joint and parent.ahead is not :closed
  limb.wood.is_hard and (is_at_fork or limb.wood.tie != parent.wood.tie)
}

// Whether the branch at `place` fills some of a wire that nothing else does, and is worth keeping
// for it. If it leaves a gap or a loose end behind it, it has to fill half the wire, on a tree that
// has sap to spare.
fn is_sound(survey: Survey, front: Front, place: Int, is_starved: Bool) -> Bool {
  (wire, limbs) = (front.wire, survey.limbs)
  own = carried(limbs, place).filter(limb => limb.is_tied_to(wire))
  if own.is_empty() { return false }
  rest = survey.places().filter(k => limbs[k].is_tied_to(wire) and not carries(limbs, place, k))
  filled = spots(wire).filter(spot => {
    own.any(limb => fills(limb, wire, spot)) and not rest.any(k => fills(limbs[k], wire, spot))
  })

  first = filled.first() else return false
  leaves_gap = front.gap is some(gap) and wire.progress(gap) < wire.progress(first)
  leaves_loose_end = rest.any(k => {
    (limbs[k].to - first).length() < nearby
      and wire.progress(limbs[k].to) < wire.progress(first)
      and is_open_end(limbs, k)
  })

  not (leaves_gap or leaves_loose_end) or (filled.size * 2 >= spots(wire).size and not is_starved)
}

// How far the wood on a wire has come, and what could take it farther.
import shading { Vec2 }
import ./geometry { Heading, joint_length, stride }
import ./growth
import ./limbs { Limb, is_free }
import ./pattern { fills, spots }
import ./wire { Wire }

// A bud that's farther than this from a gap is no use to it.
pub const in_reach: F32 = 0.36

// `gap` is the first place on the wire that isn't filled, and `lead` is the joint that its wood
// should carry on from. A wire `is_bare` if it has no wood anywhere near its start.
pub data Front { wire: Wire, gap: Vec2?, lead: Int?, is_bare: Bool = false }

pub fn Front.new(wire: Wire, limbs: [Limb]) -> Front {
  tied = List.filled_by(limbs.size, k => k).filter(k => limbs[k].is_tied_to(wire))
  gap = spots(wire).first_where(spot => not tied.any(k => fills(limbs[k], wire, spot)))
    else return Front { wire, gap: none, lead: tied.max_by(k => wire.progress(limbs[k].to)) }

  near = tied.filter(k => (limbs[k].to - gap).length() < in_reach)
  lead = near
    .filter(k => can_lead(limbs[k], wire, gap))
    .max_by(k => (grows_on(limbs, k), wire.progress(limbs[k].to)))
  Front { wire, gap, lead, is_bare: near.is_empty() }
}

// Wood never turns back for a gap that it has passed. If it has hardened well away from its wire,
// what grows from it may never reach.
fn can_lead(limb: Limb, wire: Wire, gap: Vec2) -> Bool {
  wire.progress(limb.to) < wire.progress(gap) + joint_length
    and not growth.is_resting(limb.wood, limb.to)
    and (not limb.wood.is_hard or wire.distance(limb.to) < 3 * joint_length)
}

// Whether a joint ends in a tip, a woken bud, or a shoot that's free to be tied. Whatever carries a
// joint on is next in the list, whether it comes from the tip or from the bud at a cut end.
pub fn grows_on(limbs: [Limb], place: Int) -> Bool {
  match (limbs[place].ahead, limbs[place].side) {
    (:tip(_), _) | (:closed, :tip(_)) => true
    else => is_free(limbs, place + 1)
  }
}

// Whether tied wood ends here, and what grows from it is free.
pub fn is_open_end(limbs: [Limb], place: Int) -> Bool {
  limb = limbs[place]
  limb.wood.tie is not none
    and (limb.wood.is_hard or limb.ahead is :closed)
    and grows_on(limbs, place)
    and not growth.is_resting(limb.wood, limb.to)
}

// Whether the wire is filled up to a place on it, and a little beyond.
pub fn Front.has_passed(self, at: Vec2) -> Bool {
  @wire.progress(@gap else return true) > @wire.progress(at) + 1.5 * joint_length
}

// Whether a shoot that starts at `base` would grow over the gap if it were tied to this wire.
// This leaves out the waver of tied wood, and so asks for a little more than is needed.
pub fn Front.is_served_from(self, base: Vec2, parent: Heading, is_fork: Bool) -> Bool {
  gap = @gap else return false
  if (base - gap).length() > in_reach { return false }
  var end = base, heading = parent
  for joint in 0..8 {
    heading = @wire.steer(end, heading, is_fork and joint == 0)
    end += stride(heading)
    if (end - gap).length() < 0.09 { return true }
    if @wire.is_finished_at(end) or growth.is_unsheltered(end) { break }
  }

  false
}

pub fn Front.is_served_by_bud(self, limb: Limb) -> Bool {
  @is_served_from(limb.to, limb.wood.heading, true)
}

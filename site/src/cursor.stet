// Choosing a move with the keys. The arrows go over the tree, and offer a cut or a notch wherever
// they stop.
import ./aim { Tool }
import ./rules/limbs { Limb, can_reach, first_to_untie, shoot_of }
import ./rules/tree { Move }
import ./rules/wire { Wire }
import ./rules/wood { Id }

pub type Step = outward | inward | next_shoot | previous_shoot | next_wire

// A move that's on offer. `tool_at` is a cut or a notch, by whichever tool is in hand.
pub type Offer = tool_at(Id) | tie(Id, Wire) | untie(Id)

pub fn Offer.move_with(self, tool: Tool) -> Move {
  match self {
    :tool_at(id) => tool.move_at(id)
    :tie(id, wire) => :tie(id, wire)
    :untie(id) => :untie(id)
  }
}

// What to offer after `offer`, which takes hold of the joint at `place`.
pub fn step(
  limbs: [Limb],
  wires: [Wire],
  offer: Offer,
  place: Int,
  way: Step,
  tool: Tool,
) -> Offer {
  // The joint in the ground can't be cut, so for that the lowest shoot counts from the one above
  // it.
  lowest = if tool is :knife { 0 } else { 1 }
  starts = List
    .filled_by(limbs.size - lowest, k => k + lowest)
    .filter(k => k == lowest or limbs[k].shoot == k)
  to = match way {
    :outward => if limbs[place].load > 1 { place + 1 } else { place }
    :inward => if limbs[place].parent is some(below) and below >= lowest { below } else { place }
    :next_shoot => starts.first_where(k => k > place) else starts[0]
    :previous_shoot => starts.last_where(k => k < place) else starts[starts.size - 1]
    :next_wire => return next_bend(limbs, place, wires, offer) else :tool_at(limbs[place].wood.id)
  }

  :tool_at(limbs[to].wood.id)
}

// Each wire in reach is offered in turn, and then untying.
fn next_bend(limbs: [Limb], place: Int, wires: [Wire], offer: Offer) -> Offer? {
  if offer is :untie(_) { return none }
  shoot = shoot_of(limbs, place)
  tried = if offer is :tie(_, last) { last.id } else { -1 }
  next = wires.first_where(wire => wire.id > tried and can_reach(shoot, wire))
  if next is some(wire) {
    :tie(shoot[0].wood.id, wire)
  } else {
    :untie(try first_to_untie(limbs, place))
  }
}

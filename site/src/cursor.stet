// Choosing a move with the keys. The arrows go over the tree, and offer a cut or a notch wherever
// they stop.
import ./aim { Tool }
import ./rules/limbs { Limb, can_reach, shoot_of }
import ./rules/tree { Move }
import ./rules/wire { Wire }

pub type Step = outward | inward | next_shoot | previous_shoot | next_wire

// The move to offer after `move`, which takes hold of the joint at `place`.
pub fn step(limbs: [Limb], wires: [Wire], move: Move, place: Int, way: Step, tool: Tool) -> Move {
  // The joint in the ground can't be cut, so for that the lowest shoot counts from the one above
  // it.
  lowest = if tool is :knife { 0 } else { 1 }
  starts = List
    .filled_by(limbs.size - lowest, k => k + lowest)
    .filter(k => k == lowest or limbs[k].shoot == k)
  to = match way {
    :outward => if limbs[place].load > 1 { place + 1 } else { place }
    :inward => if limbs[place].parent is some(below) and below >= lowest { below } else { place }
    :next_shoot => starts.first_where(k => k > place) else starts[0]
    :previous_shoot => starts.last_where(k => k < place) else starts[starts.size - 1]
    :next_wire =>
      return next_tie(shoot_of(limbs, place), wires, move) else tool.move_at(limbs[place].wood.id)
  }

  tool.move_at(limbs[to].wood.id)
}

fn next_tie(shoot: [Limb], wires: [Wire], move: Move) -> Move? {
  tried = if move is :tie(_, last) { last.id } else { -1 }
  :tie(shoot[0].wood.id, try wires.first_where(wire => wire.id > tried and can_reach(shoot, wire)))
}

import ./rules/gardens { july_ladder, run_weeks, shoot_base, shoot_near, tended, tied_down }
import ./rules/limbs { find, lay_out }
import ./rules/pattern { Pattern }

fn offer_of(move: Move) -> Offer {
  match move {
    :cut(id) | :notch(id) => :tool_at(id)
    :tie(id, wire) => :tie(id, wire)
    :untie(id) => :untie(id)
  }
}

test "the keys come to every move that the pointer can make, and no other" (
  pattern: Pattern,
  seed: u16,
  weeks_tended: u8,
  weeks_neglected: u8,
  tool: Tool,
) {
  set_time_limit(10m)
  var garden = tended(pattern, seed, weeks_tended / 3)
  run_weeks(edit garden, weeks_neglected / 4)
  laid = lay_out(garden.tree.trunk)
  var by_pointer = if tool is :knife {
    laid.map(limb => Move.notch(limb.wood.id))
  } else {
    laid[1..].map(limb => Move.cut(limb.wood.id))
  }

  for k, limb in laid {
    for wire in garden.wires.filter(
      wire => limb.shoot == k and can_reach(shoot_of(laid, k), wire)
    ) {
      by_pointer.push(:tie(limb.wood.id, wire))
    }

    if first_to_untie(laid, k) == limb.wood.id { by_pointer.push(:untie(limb.wood.id)) }
  }

  var by_keys = List<Move>()
  var waiting: List<Offer> = [offer_of(by_pointer[Int(seed) % by_pointer.size])]
  loop {
    offer = waiting.pop() else break
    move = offer.move_with(tool)
    if by_keys.has(move) { continue }
    by_keys.push(move)
    place = match move {
      :cut(id) | :tie(id, _) | :untie(id) | :notch(id) => find(laid, id) else panic("no such joint")
    }

    for way in Step.all {
      waiting.push(step(laid, garden.wires, offer, place, way, tool))
    }
  }

  expect by_keys.size == by_pointer.size and by_pointer.all(move => by_keys.has(move))
}

test "T offers untying after the last wire, and only for a shoot that's tied" {
  (is_tied, tool) = (each(true, false), each(Tool.secateurs, Tool.knife))
  garden = if is_tied { tied_down() } else { july_ladder() }
  (laid, id) = (lay_out(garden.tree.trunk), shoot_near(garden, shoot_base)[0].wood.id)
  var round = [3, 5, 7].map(k => Move.tie(id, garden.wires[k]))
  if is_tied { round.push(:untie(id)) }
  round.push(tool.move_at(id))

  var offer = Offer.tool_at(id)
  for move in round + round {
    offer = step(laid, garden.wires, offer, find(laid, id) else panic("no shoot"), :next_wire, tool)
    expect offer.move_with(tool) == move
  }
}

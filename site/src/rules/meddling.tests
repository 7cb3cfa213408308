// The ways that tests meddle with a tree at random.
import ./garden { Garden }
import ./gardener { tend }
import ./gardens { run_weeks, scar_buds, untying }
import ./limbs { Limb, can_reach, lay_out, shoot_of }
import ./tree { Move }

type Weeks = Int where 0 <= it <= 510

// A slip's numbers choose a joint, a wire or a length of time. Small numbers come up most, so `cut`
// counts from the foot of the tree, and `trim` from its last tip.
pub type Slip =
  | cut(u16)
  | trim(u16)
  | tie(u8, u8)
  | untie(u16)
  | notch(u16)
  | neglect(Weeks)
  | tend(u8)
  // No player can make these three. The last pays no heed to how far a shoot reaches.
  | cut_foot
  | tie_hardened(u16, u8)
  | tie_anywhere(u16, u8)
  // These are meant to put the advice in a corner, and most take many moves. `tangle` is a run of
  // weeks in each of which some shoots are tied to whatever they can reach. `untie_all` tends the
  // tree until some week in which wood is soft, and then frees all of that.
  | cut_by_fork(u8)
  | notch_by_fork(u8)
  | scar_by_fork(u8)
  | tangle(u8)
  | untie_all(u8)

// Anything that a player could do.
pub type PlayersSlip = Slip where it is not :cut_foot | :tie_hardened(_, _) | :tie_anywhere(_, _)

// One move, whether or not a player could make it, or else one run of weeks.
pub type PlainSlip = Slip
  where it is not :cut_by_fork(_)
    | :notch_by_fork(_)
    | :scar_by_fork(_)
    | :tangle(_)
    | :untie_all(_)

fn pick<T: Copy>(items: [T], k: Int) -> T? {
  if items.is_empty() { none } else { items[k % items.size] }
}

// The joints of each soft shoot.
pub fn soft_shoots(limbs: [Limb]) -> List<List<Limb>> {
  var shoots = List<List<Limb>>()
  for k, limb in limbs {
    if limb.shoot == k and not limb.wood.is_hard { shoots.push(shoot_of(limbs, k)) }
  }

  shoots
}

fn tie_in_reach(garden: Garden, k: Int, w: Int) -> Move? {
  shoot = try pick(soft_shoots(lay_out(garden.tree.trunk)), k)
  :tie(shoot[0].wood.id, try pick(garden.wires.filter(wire => can_reach(shoot, wire)), w))
}

// This is none if the slip isn't a single move, or if the tree has no wood for it.
pub fn move_of(garden: Garden, slip: Slip) -> Move? {
  (limbs, wires) = (lay_out(garden.tree.trunk), garden.wires)
  match slip {
    :cut(k) => :cut((try pick(limbs[1..], k)).wood.id)
    :trim(k) => :cut((try pick(limbs[1..].reversed(), k)).wood.id)
    :tie(k, w) => tie_in_reach(garden, k, w)
    :untie(k) => untying(garden, try pick(limbs.filter(limb => limb.wood.can_untie()), k))
    :notch(k) => :notch((try pick(limbs, k)).wood.id)
    :cut_foot => :cut(limbs[0].wood.id)
    :tie_hardened(k, w) => {
      held = try pick(limbs.filter(limb => limb.wood.is_hard), k)
      :tie(limbs[held.shoot].wood.id, try pick(wires, w))
    }
    :tie_anywhere(k, w) => :tie((try pick(soft_shoots(limbs), k))[0].wood.id, try pick(wires, w))
    :cut_by_fork(k) => {
      near = limbs[1..].filter(limb => wires.any(wire => limb.distance(wire.from) < 0.2))
      :cut((try pick(near, k)).wood.id)
    }
    else => none
  }
}

pub fn meddle(edit garden: Garden, slip: Slip) {
  match slip {
    :neglect(weeks) => run_weeks(edit garden, weeks)
    :tend(weeks) => tend(edit garden, weeks)
    :notch_by_fork(k) => {
      fork = garden.wires[k % garden.wires.size].from
      for limb in lay_out(garden.tree.trunk)[1..].filter(limb => limb.distance(fork) < 0.2) {
        garden.make(:notch(limb.wood.id))
      }
    }
    :scar_by_fork(k) => scar_buds(edit garden, garden.wires[k % garden.wires.size].from)
    :tangle(weeks) => for week in 0..Int(weeks) {
      for k in 0..3 {
        garden.make(tie_in_reach(garden, week * 7 + k * 5, week + k) else continue)
      }

      garden.pass_week()
    }
    :untie_all(week) => {
      while garden.date.week != 3 + week % 29 { tend(edit garden, 1) }
      while move_of(garden, :untie(0)) is some(move) { garden.make(move) }
    }
    else => garden.make(move_of(garden, slip) else return)
  }
}

pub fn meddled(take garden: Garden, slips: [Slip]) -> Garden {
  for slip in slips { meddle(edit garden, slip) }
  garden
}

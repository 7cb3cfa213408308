// The tree's wood, as joints that hold the joints above them, and the signal that runs down it.
// Nothing stores a place. Each joint starts where its parent ends, so wood can't part or stretch.
import shading { Vec2 }
import ./geometry { Heading, stride }
import ./growth { joint_cost }
import ./laws
import ./sap { Ration }
import ./wire { Wire }
import ./wood { Id, Season, Wood }

// What leaves the far end of a joint. Straight ahead, `closed` is a cut end. To the side it's a
// sleeping bud, and `tip` is a bud that has woken. A tip holds the sap for its next joint.
pub type Outlet = closed | tip(Size) | joint(Joint)

pub type Joint {
  pub readonly wood: Wood,
  pub readonly ahead: Outlet,
  pub readonly side: Outlet,
  pub readonly signal: Int,
}
  // The signal at a bud is whatever comes down from straight ahead of it.
  claim @signal == laws.signal_through(@ahead, laws.signal_of_tip(@wood.heading))
  // No bud sleeps while it hears less than its threshold.
  claim @side is not :closed or laws.heard(@wood, @signal) >= @wood.threshold
  // Hardened wood only stands on hardened wood.
  claim @wood.is_hard or not (@ahead.is_hard() or @side.is_hard())

fn Outlet.is_hard(self) -> Bool { self is :joint(joint) and joint.wood.is_hard }

// Every joint is made here, so this is the only place where a bud wakes.
pub fn Joint.new(wood: Wood, take ahead: Outlet, take side: Outlet) -> Joint {
  proved require wood.is_hard or not (ahead.is_hard() or side.is_hard())

  signal = ahead.sends(tip_signal(wood.heading))
  wakes = side is :closed and wood.wakes_at(signal)
  Joint { wood, ahead, side: if wakes { :tip(0) } else { side }, signal }
}

// A joint as it was kept, unless it breaks a rule. A bud that should be awake isn't woken for it.
pub fn Joint.restore(wood: Wood, take ahead: Outlet, take side: Outlet) -> Joint? {
  claim if result is some(joint) {
    identical((joint.wood, joint.ahead, joint.side), (wood, ahead, side))
  }

  if not wood.is_hard and (ahead.is_hard() or side.is_hard()) { return none }
  if side is :closed and wood.wakes_at(ahead.sends(tip_signal(wood.heading))) { return none }

  // A notch heals as its shoot hardens.
  if wood.is_notched and side.is_hard() { return none }
  Joint(wood, ahead, side)
}

// ## The signal

const woken_bud_signal = 150
const spur_signal = 40

// An upright tip has the loudest voice.
pub fn tip_signal(heading: Heading) -> Int { 850 - geometry.lean(heading) * 3 }

fn Outlet.sends(self, if_tip: Int) -> Int {
  claim result == laws.signal_through(self, if_tip)

  match self {
    :closed => 0
    :tip(_) => if_tip
    :joint(joint) => joint.passes_down()
  }
}

// Signals add up where they meet, and lose a twentieth along each joint.
// A spur has a small tip of its own, so a branch that's fruiting keeps itself quiet.
pub fn Joint.passes_down(self) -> Int {
  claim result == laws.signal_through(:joint(self), 0)

  from_spur = if @wood.spur is :bare { 0 } else { spur_signal }
  (@signal + @side.sends(woken_bud_signal) + from_spur) * 19 / 20
}

// ## Cutting

// A summer cut has to take this many joints to leave a fruit bud.
pub const joints_for_fruit_bud = 3

// What's left once the joint `id` is cut off at its base, with all that it carries.
pub fn Joint.without(self, id: Id, is_high_summer: Bool) -> Joint {
  claim laws.is_lawful_between_seasons(self, result) and laws.stays_all_hard(self, result)
  claim laws.loses_just(self, result, id, is_high_summer)
  claim every other: Id { laws.numbered(result, other) <= laws.numbered(self, other) }

  wood = if @side is :joint(first) and first.wood.id == id {
    is_pruning = is_high_summer
      and not first.wood.is_hard
      and first.count_for_fruit_bud() == joints_for_fruit_bud
    if is_pruning { @wood.scarred().budded() } else { @wood.scarred() }
  } else {
    @wood
  }

  Joint(wood, @ahead.without(id, is_high_summer), @side.without(id, is_high_summer))
}

fn Outlet.without(self, id: Id, is_high_summer: Bool) -> Outlet {
  match self {
    :joint(joint) if joint.wood.id == id => :closed
    :joint(joint) => :joint(joint.without(id, is_high_summer))
    else => self
  }
}

// Counts no further than a fruit bud needs, so that it can be proved not to overflow.
fn Joint.count_for_fruit_bud(self) -> Int {
  claim 1 <= result and result * 8 == min(laws.centimeters(self), 24)

  ahead = if @ahead is :joint(next) { next.count_for_fruit_bud() } else { 0 }
  aside = if @side is :joint(first) { first.count_for_fruit_bud() } else { 0 }
  min(1 + ahead + aside, joints_for_fruit_bud)
}

// ## Tying and untying

// Where a joint starts, and how it's attached there.
pub data Footing { base: Vec2, parent: Heading, is_fork: Bool }

fn Footing.beyond(self, wood: Wood) -> Footing {
  Footing { base: @base + stride(wood.heading), parent: wood.heading, is_fork: false }
}

// The wood as it lies on this footing, if it's tied to `tie`.
fn Footing.steered(self, wood: Wood, tie: Wire?) -> Wood {
  wire = tie else return wood
  growth.tied(wood, wire, wire.steer(@base, @parent, @is_fork))
}

// Ties the joint `id` to `wire`, with all that lies straight ahead of it. `is_held` says that the
// joint behind this one was among those. Soft shoots that were tied before are steered again, since
// what they stand on may have moved.
pub fn Joint.tied(self, id: Id, wire: Wire, footing: Footing, is_held: Bool) -> Joint {
  claim laws.is_lawful_without_loss(self, result)
  claim laws.keeps_notches_and_fruit_buds(self, result)

  is_chosen = not @wood.is_hard and (is_held or @wood.id == id)
  wood = footing.steered(@wood, if is_chosen { some(wire) } else { @wood.tie })
  next = footing.beyond(wood)
  fork = Footing { ..next, is_fork: true }
  Joint(wood, @ahead.tied(id, wire, next, is_chosen), @side.tied(id, wire, fork, false))
}

fn Outlet.tied(self, id: Id, wire: Wire, footing: Footing, is_held: Bool) -> Outlet {
  if self is :joint(joint) { :joint(joint.tied(id, wire, footing, is_held)) } else { self }
}

// Takes the soft joint `id` off its wire, with the rest of its branch: what lies straight ahead, or
// has taken over at a cut end, on that same wire. `freed_from` is the number of the wire that the
// branch behind this joint has come off, and `free_heading` is the way that a free joint would grow
// here. Other soft shoots that are tied are steered again, as they are for a tie.
pub fn Joint.untied(
  self,
  id: Id,
  footing: Footing,
  free_heading: Heading,
  freed_from: Int?,
) -> Joint {
  claim laws.is_lawful_without_loss(self, result)
  claim laws.keeps_notches_and_fruit_buds(self, result)
  claim laws.unties_just(self, result, id, freed_from) and laws.keeps_fruit_and_sap(self, result)

  is_chosen = @wood.can_untie() and (@wood.id == id or @wood.tie?.id == freed_from)
  wood = if is_chosen { @wood.untied(free_heading) } else { footing.steered(@wood, @wood.tie) }
  (next, is_at_cut) = (footing.beyond(wood), @ahead is :closed)
  fork = Footing { ..next, is_fork: true }
  wire = if is_chosen { @wood.tie?.id } else { none }
  Joint(
    wood,
    @ahead.untied(id, next, growth.heading_ahead(wood), wire),
    @side.untied(
      id,
      fork,
      growth.heading_aside(wood, is_at_cut),
      if is_at_cut { wire } else { none },
    ),
  )
}

fn Outlet.untied(
  self,
  id: Id,
  footing: Footing,
  free_heading: Heading,
  freed_from: Int?,
) -> Outlet {
  :joint(joint) = self else return self
  :joint(joint.untied(id, footing, free_heading, freed_from))
}

// ## Notching

// Nicks the bark just beyond the bud of the joint `id`, if that's asleep on hardened wood.
pub fn Joint.notched(self, id: Id) -> Joint {
  claim laws.is_lawful_without_loss(self, result)
  claim laws.notches_just(self, result, id)

  // It weakens no signal, and changes none unless its bud wakes.
  claim laws.signal_through(:joint(result), 0) >= laws.signal_through(:joint(self), 0)
  claim laws.is_roused(self, result, id)
    or (laws.keeps_signals(self, result)
      and laws.signal_through(:joint(result), 0) == laws.signal_through(:joint(self), 0))

  wood = if @wood.id == id and @side is :closed { @wood.notched() } else { @wood }
  Joint(wood, @ahead.notched(id), @side.notched(id))
}

fn Outlet.notched(self, id: Id) -> Outlet {
  if self is :joint(joint) { :joint(joint.notched(id)) } else { self }
}

// ## Growing

// The sap that this joint and all it carries would like in a week. `base` is where it starts.
pub fn Joint.thirst(self, base: Vec2) -> Size {
  end = base + stride(@wood.heading)
  @ahead.thirst(end, growth.tip_thirst(@wood, end))
    + @side.thirst(end, growth.woken_bud_thirst)
    + growth.fruit_thirst(@wood)
}

fn Outlet.thirst(self, base: Vec2, if_tip: Size) -> Size {
  match self {
    :closed => 0
    :tip(_) => if_tip
    :joint(joint) => joint.thirst(base)
  }
}

// The joint after a week of drinking from `ration`. New joints are numbered from `next_id`.
pub fn Joint.fed(self, base: Vec2, edit ration: Ration, edit next_id: Id) -> Joint {
  claim laws.is_lawful_between_seasons(self, result)
  claim laws.keeps_all_wood(self, result) and laws.keeps_notches_and_fruit_buds(self, result)

  // Each number that's used up goes to one new joint.
  claim next_id >= old next_id
  claim every id: Id {
    laws.numbered(result, id)
      == laws.numbered(self, id) + (if old next_id <= id < next_id { 1 } else { 0 })
  }

  // The shoots and the pears gain just what the ration gives them.
  claim ration.size == old ration.size
  claim laws.sap_in_shoots(result) - laws.sap_in_shoots(self) == ration.shoots - old ration.shoots
  claim laws.sap_in_fruit(result) - laws.sap_in_fruit(self) == ration.fruit - old ration.fruit

  end = base + stride(@wood.heading)
  ahead: Outlet = match @ahead {
    :closed => :closed
    :joint(joint) => :joint(joint.fed(end, edit ration, edit next_id))
    :tip(sap) => {
      drunk = ration.pour(:shoot, growth.tip_thirst(@wood, end))
      extend(sap + drunk, growth.wood_ahead(@wood, end, next_id), edit next_id)
    }
  }

  side: Outlet = match @side {
    :closed => :closed
    :joint(joint) => :joint(joint.fed(end, edit ration, edit next_id))
    :tip(sap) => {
      drunk = ration.pour(:shoot, growth.woken_bud_thirst)
      extend(sap + drunk, growth.wood_aside(@wood, next_id, @ahead is :closed), edit next_id)
    }
  }

  Joint(@wood.with_pear_fed(ration.pour(:fruit, growth.fruit_thirst(@wood))), ahead, side)
}

// A tip that holds enough sap spends it on `wood`, and moves on to the end of that.
fn extend(sap: Size, wood: Wood, edit next_id: Id) -> Outlet {
  if sap < joint_cost { return :tip(sap) }
  next_id += 1
  :joint(Joint(wood, :tip(sap - joint_cost), :closed))
}

// ## The seasons

pub fn Joint.after(self, season: Season) -> Joint {
  claim laws.is_lawful(self, result)
  claim laws.has_same_wood(self, result) and laws.stays_all_hard(self, result)

  // Each season makes its own change, and no other.
  claim season is :spring(_) or laws.keeps_thresholds(self, result)
  claim if season is :fruit_set(_) {
    laws.differs_only_in_fruit(self, result)
      and laws.signal_through(:joint(result), 0) == laws.signal_through(:joint(self), 0)
  }

  claim laws.sap_in_fruit(result) == (if season is :harvest { 0 } else { laws.sap_in_fruit(self) })
  claim result.wood.is_hard == (@wood.is_hard or season is :autumn)
  claim if season is :autumn {
    laws.is_all_hard(result) and laws.heals_and_makes_spurs(self, result)
  } else {
    laws.nothing_hardens(self, result)
      and laws.keeps_notches_and_fruit_buds(self, result)
      and laws.keeps_spurs(self, result)
  }

  Joint(@wood.after(season), @ahead.after(season), @side.after(season))
}

fn Outlet.after(self, season: Season) -> Outlet {
  if self is :joint(joint) { :joint(joint.after(season)) } else { self }
}

// ## Counting

pub fn Joint.count(self) -> Size {
  1
    + (if @ahead is :joint(next) { next.count() } else { 0 })
    + (if @side is :joint(first) { first.count() } else { 0 })
}

pub fn Joint.is_all_hard(self) -> Bool {
  claim result == laws.is_all_hard(self)

  @wood.is_hard
    and (if @ahead is :joint(next) { next.is_all_hard() } else { true })
    and (if @side is :joint(first) { first.is_all_hard() } else { true })
}

// A pear, by the joint that bore it and the sap that it has drunk.
pub data Fruit { id: Id, sap: Size }

pub fn Joint.pears(self) -> List<Fruit> {
  claim result.sum(pear => Int(pear.sap)) == laws.sap_in_fruit(self)

  var pears = if @ahead is :joint(next) { next.pears() } else { List<Fruit>() }
  if @side is :joint(first) { pears.append(first.pears()) }
  if @wood.spur is :pear(sap) { pears.push(Fruit { id: @wood.id, sap }) }
  pears
}

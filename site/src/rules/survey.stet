// A garden as the head gardener sees it, which each kind of job is chosen from. A joint is known by
// its place among the limbs.
import ./calendar { Date }
import ./front { Front }
import ./garden { Garden }
import ./job { Job, Reason }
import ./limbs { Limb, can_reach, carried, lay_out, shoot_of }
import ./tree { Tree }
import ./wire { Wire }

// A bud or a shoot can serve a wire if it's this near to where the wire starts.
pub const nearby: F32 = 0.2

// A shoot is left until it has this many joints, unless growth has stopped for the year.
pub const joints_worth_tying = 3

// `shortest` is how many joints a shoot should have before it's tied this week.
pub data Survey { tree: Tree, fronts: List<Front>, limbs: List<Limb>, shortest: Int, date: Date }

pub fn Survey.new(garden: Garden) -> Survey {
  limbs = lay_out(garden.tree.trunk)
  Survey {
    tree: garden.tree,
    fronts: garden.wires.map(wire => Front(wire, limbs)),
    limbs,
    shortest: if garden.date.week < calendar.sap_ends { joints_worth_tying } else { 1 },
    date: garden.date,
  }
}

pub fn Survey.places(self) -> List<Int> { List.filled_by(@limbs.size, k => k) }

pub fn Survey.is_finished(self) -> Bool { @fronts.all(front => front.gap is none) }

// Whether a wire that isn't filled is to carry on from this joint.
pub fn Survey.is_lead(self, place: Int) -> Bool {
  @fronts.any(front => front.gap is not none and front.lead == place)
}

// The wire that this one branches from. For the trunk's, that's itself.
pub fn Survey.parent_of(self, wire: Wire) -> read Front {
  @fronts.first_where(front => front.wire.distance(wire.from) < 0.001) else panic("no such wire")
}

// The joint of a wire's parent that ends nearest to the wire's start. Any tied wood will do as well
// while it's soft, since little is lost by cutting that.
pub fn Survey.level_of(self, wire: Wire) -> Int? {
  parent = @parent_of(wire).wire
  @places()
    .filter(k => @limbs[k].wood.tie is some(tie) and (tie == parent or not @limbs[k].wood.is_hard))
    .min_by(k => (@limbs[k].to - wire.from).length())
}

// How many tied joints a cut here would take, whether they're soft or hard.
pub fn Survey.tied_joints(self, place: Int) -> Int {
  carried(@limbs, place).count(limb => limb.wood.tie is not none)
}

// ## Asking for a job

// A cut that would lead to a shoot for the gap in `front`, and the tied joints that it costs.
pub data Sacrifice { front: Front, place: Int, reason: Reason, loss: Int }

// What a wire needs next. `wait` has the joints that it's counting on to grow, which mustn't go.
pub type Need = job(Job) | wait(List<Int>) | sacrifice(Sacrifice)

pub fn Survey.cut(self, place: Int, reason: Reason) -> Job {
  Job { move: :cut(@limbs[place].wood.id), reason, at: @limbs[place].middle() }
}

pub fn Survey.notch(self, place: Int, reason: Reason) -> Job {
  limb = @limbs[place]
  Job { move: :notch(limb.wood.id), reason, at: limb.from.mix(limb.to, 0.9) }
}

pub fn Survey.tie(self, place: Int, wire: Wire, reason: Reason) -> Job? {
  shoot = shoot_of(@limbs, place)
  can_wait = shoot.size < @shortest and shoot[shoot.size - 1].ahead is :tip(_)
  if can_wait or not can_reach(shoot, wire) { return none }
  Job { move: :tie(shoot[0].wood.id, wire), reason, at: shoot[shoot.size / 2].middle() }
}

pub fn Survey.tie_or_wait(self, place: Int, wire: Wire, reason: Reason, awaited: [Int]) -> Need {
  if @tie(place, wire, reason) is some(job) { :job(job) } else { :wait(awaited) }
}

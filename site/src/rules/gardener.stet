// The head gardener, who looks at a tree and says what should be done to it next. That's given as
// advice, or carried out, by the same moves that anyone can make.
import shading { Vec2 }
import ./calendar { Date }
import ./front { Front, grows_on }
import ./garden { Garden }
import ./growth
import ./limbs { Limb, can_reach, carried, carries, find, is_free, lay_out, shoot_of, side_shoot }
import ./preview
import ./repair { Sacrifice }
import ./spurs
import ./tree { Move, Tree }
import ./wire { Wire }
import ./wood { Id }

pub type Reason =
  | wake_buds
  | renew
  | start_wire
  | extend_wire
  | remove_stray
  | take_over
  | retie
  | too_hard
  | notch_for_wire
  | make_way
  | borrow_bud
  | remove_misplaced
  | notch_for_spur
  | prune_for_spur

// `at` is where to take hold of the wood.
pub data Job { move: Move, reason: Reason, at: Vec2 }

// Whether the job cuts off wood that has hardened on a wire.
pub fn Job.costs_trained_wood(self, limbs: [Limb]) -> Bool {
  :cut(id) = @move else return false
  place = find(limbs, id) else return false
  carried(limbs, place).any(limb => limb.wood.is_trained())
}

// The year in which the bud of a joint will wake by itself, if the wood ahead of it stays as it is.
// It `is_sure` if the advice will leave that wood alone until then.
pub data Forecast { wire: Wire, bud: Id, year: Int, is_sure: Bool }

// `await_bud` says that a wire is stuck, but that a bud beside it is expected to wake.
// `await_pruning` says that shoots are being left to grow, so that they can be pruned into spurs.
pub type Advice = job(Job) | await_bud(Forecast) | await_pruning

// What a wire needs next. `wait` has the joints that it's counting on to grow, which mustn't go.
pub type Need = job(Job) | wait(List<Int>) | sacrifice(Sacrifice)

// A bud or a shoot can serve a wire if it's this near to where the wire starts.
pub const nearby: F32 = 0.2

// A tree that's tended from planting has a shoot on every wire by this year.
const years_to_train = 10

// `shortest` is how many joints a shoot should have before it's worth tying.
pub data Survey { tree: Tree, fronts: List<Front>, limbs: List<Limb>, shortest: Int, date: Date }

fn Survey.new(garden: Garden) -> Survey {
  limbs = lay_out(garden.tree.trunk)
  Survey {
    tree: garden.tree,
    fronts: garden.wires.map(wire => Front(wire, limbs)),
    limbs,
    shortest: if garden.date.week < calendar.sap_ends { 3 } else { 1 },
    date: garden.date,
  }
}

pub fn next_job(garden: Garden) -> Job? {
  if advise(garden) is some(:job(job)) { job } else { none }
}

pub fn advise(garden: Garden) -> Advice? { advise_on(Survey(garden)) }

// Sound wood is given up last of all, since clearing away the rest may wake the bud that's needed.
fn advise_on(survey: Survey) -> Advice? {
  var awaited = List<Int>(), sacrifices = List<Sacrifice>()
  for front in survey.fronts {
    routine = if front.lead is some(lead) {
      survey.extend(front, lead)
    } else {
      survey.start(front)
    }

    match routine else repair.need(survey, front) {
      :job(job) => return :job(job)
      :wait(places) => awaited.extend(places)
      :sacrifice(sacrifice) => sacrifices.push(sacrifice)
    }
  }

  hopefuls = spurs.hopefuls(survey)
  shoots = hopefuls.filter_map(k => side_shoot(survey.limbs, k))
  if (spurs.prune(survey, shoots) else spurs.notch(survey)) is some(job) { return :job(job) }
  awaited.extend(survey.places().filter(k => shoots.any(first => carries(survey.limbs, first, k))))

  // Misplaced wood can sprout strays faster than they're cut, so it goes first.
  clearing = repair.remove_misplaced(survey, awaited) else survey.remove_stray(awaited)
  if clearing is some(job) { return :job(job) }
  if hopefuls.is_empty() { repair.choose(survey, sacrifices, awaited) } else { :await_pruning }
}

pub fn Survey.places(self) -> List<Int> { List.filled_by(@limbs.size, k => k) }

pub fn Survey.is_finished(self) -> Bool { @fronts.all(front => front.gap is none) }

// Whether a wire that isn't filled is to carry on from this joint.
pub fn Survey.is_lead(self, place: Int) -> Bool {
  @fronts.any(front => front.gap is not none and front.lead == place)
}

// The wire that this one branches from. For the trunk's, that's itself.
pub fn Survey.parent_of(self, wire: Wire) -> read Front {
  @fronts.first_where(front => front.wire.distance(wire.from) < 0.001) else panic("no such wire")
}

// The joint of a wire's parent that ends nearest to the wire's start. Any tied wood will do as well
// while it's soft, since little is lost by cutting that.
pub fn Survey.level_of(self, wire: Wire) -> Int? {
  parent = @parent_of(wire).wire
  @places()
    .filter(k => @limbs[k].wood.tie is some(tie) and (tie == parent or not @limbs[k].wood.is_hard))
    .min_by(k => (@limbs[k].to - wire.from).length())
}

// ## The routine
// These give none for a wire that they can't get any farther with, which is then for repair.stet.

// Ties in whatever has grown from the end of the wood on a wire.
fn Survey.extend(self, front: Front, lead: Int) -> Need? {
  (limb, next) = (@limbs[lead], lead + 1)
  has_grown = limb.load > 1 and limb.ahead is not :tip(_)
  has_no_tie = has_grown and @tied_joints(next) == 0

  // A wire that's filled counts on nothing, and is no reason to move wood that fills another.
  if front.gap is none {
    can_tie = has_no_tie and is_free(@limbs, next)
    return if can_tie { @tie_or_wait(next, front.wire, :extend_wire, []) } else { :wait([]) }
  }

  if not has_grown { return :wait([lead]) }
  if is_free(@limbs, next) { return @tie_or_wait(next, front.wire, :extend_wire, [next]) }
  if has_no_tie { :job(@cut(next, :too_hard)) } else { none }
}

// Finds a shoot for a bare wire, or else wakes a bud to make one.
fn Survey.start(self, front: Front) -> Need? {
  if not front.is_bare { return none }
  wire = front.wire
  spare = @places().filter(k => @is_spare(k) and (@limbs[k].from - wire.from).length() < nearby)
  best = spare.max_by(k => (@limbs[k].to - wire.from).dot(wire.direction()))
  if best is some(shoot) { return @tie_or_wait(shoot, wire, :start_wire, spare) }

  coming = @places().filter(k => {
    limb = @limbs[k]
    limb.side is :tip(_)
      and (limb.to - wire.from).length() < nearby
      and (limb.ahead is not :closed or @is_lead(k))
  })

  if not coming.is_empty() { return :wait(coming) }
  need = try @wake_buds(wire)

  // A maiden is headed back as it comes from the nursery. Later, a notch spares trained wood.
  is_maiden = @date.year == 1 and @date.week < calendar.wood_hardens
  is_costly = not is_maiden and need is :job(job) and job.costs_trained_wood(@limbs)
  if is_costly and repair.is_served_by_notch(self, front) { none } else { need }
}

// The shoot at a cut end is needed to carry on its own branch, but other side shoots are spare.
fn Survey.is_spare(self, place: Int) -> Bool {
  parent = @limbs[place].parent else return false
  is_free(@limbs, place) and @limbs[place].is_fork and @limbs[parent].ahead is not :closed
}

pub fn Survey.tie(self, place: Int, wire: Wire, reason: Reason) -> Job? {
  shoot = shoot_of(@limbs, place)
  can_wait = shoot.size < @shortest and shoot[shoot.size - 1].ahead is :tip(_)
  if can_wait or not can_reach(shoot, wire) { return none }
  Job { move: :tie(shoot[0].wood.id, wire), reason, at: shoot[shoot.size / 2].middle() }
}

pub fn Survey.tie_or_wait(self, place: Int, wire: Wire, reason: Reason, awaited: [Int]) -> Need {
  if @tie(place, wire, reason) is some(job) { :job(job) } else { :wait(awaited) }
}

// Cuts a little above the start of a wire, where the preview shows that enough buds will wake. Old
// buds may sleep through any such cut, and the branch is then cut back below the place, to grow
// young wood there.
fn Survey.wake_buds(self, wire: Wire) -> Need? {
  level = try @level_of(wire)
  if (@limbs[level].to - wire.from).length() > nearby / 2 { return none }

  var top = level
  while top < level + 4 and @limbs[top].ahead is :joint { top += 1 }
  bare_wires = @fronts.count(other => other.wire.from == wire.from and other.lead is none)
  for place in level + 2..=top {
    if @is_expendable(place, level) and @spare_buds(place, wire.from) >= bare_wires {
      return :job(@cut(place, :wake_buds))
    }
  }

  if top < level + 4 and not growth.is_resting(@limbs[top].wood, @limbs[top].to) {
    is_still_coming = @fronts.any(front => {
      front.lead is some(lead) and level <= lead <= top and grows_on(@limbs, lead)
    })

    return if is_still_coming { :wait([]) } else { none }
  }

  // If young wood has come to rest too soon to be cut, so would the wood that replaced it.
  is_futile = top < level + 2 and not @limbs[level].wood.is_hard
  below = try @limbs[level].parent

  // Renewing the same wood again is quickest on the whole, but a run of bad luck can take years. An
  // older tree is being mended, and has a deadline to keep.
  is_gamble = @limbs[below].is_fork and @date.year > years_to_train
  if is_futile or is_gamble or not @is_expendable(below, level) { return none }

  :job(@cut(below, :renew))
}

// Whether a joint can go without costing the pattern any branch but the one at `level`, and with a
// bud left at the cut to carry that one on.
fn Survey.is_expendable(self, place: Int, level: Int) -> Bool {
  stub = @limbs[place].parent else return false
  (@limbs[place].is_fork or @limbs[stub].side is not :joint)
    and carried(@limbs, place)
      .all(limb => limb.wood.tie is none or limb.wood.tie == @limbs[level].wood.tie)
}

// How many buds a cut would wake near a place, besides the top one, which carries on the branch.
fn Survey.spare_buds(self, place: Int, near: Vec2) -> Int {
  woken = preview.of(@tree, :cut(@limbs[place].wood.id), @date).woken
  @limbs[..place - 1].count(limb => woken.has(limb.wood.id) and (limb.to - near).length() < nearby)
}

pub fn Survey.cut(self, place: Int, reason: Reason) -> Job {
  Job { move: :cut(@limbs[place].wood.id), reason, at: @limbs[place].middle() }
}

pub fn Survey.notch(self, place: Int, reason: Reason) -> Job {
  limb = @limbs[place]
  Job { move: :notch(limb.wood.id), reason, at: limb.from.mix(limb.to, 0.9) }
}

// ## Clearing

// How many tied joints a cut here would take, whether they're soft or hard.
pub fn Survey.tied_joints(self, place: Int) -> Int {
  carried(@limbs, place).count(limb => limb.wood.tie is not none)
}

// Cuts off the biggest branch that has nothing tied on it, once it's plain that no wire needs it.
fn Survey.remove_stray(self, awaited: [Int]) -> Job? {
  strays = @places().filter(k => {
    limb = @limbs[k]
    k > 0
      and (limb.wood.is_hard or limb.load > 4)
      and carried(@limbs, k).all(part => part.wood.tie is none)
      and not awaited.any(other => carries(@limbs, k, other))
  })

  @cut(try strays.max_by(k => @limbs[k].load), :remove_stray)
}

// Lets the weeks go by, with up to two jobs done in each.
pub fn tend(edit garden: Garden, weeks: Int) {
  for _ in 0..weeks {
    for _ in 0..2 {
      if next_job(garden) is some(job) { garden.make(job.move) }
    }

    garden.pass_week()
  }
}

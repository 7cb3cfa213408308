// The head gardener, who looks at a tree and says what should be done to it next. That's given as
// advice, or carried out, by the same cuts and ties that anyone can make.
import shading { Vec2 }
import ./calendar
import ./garden { Garden }
import ./growth
import ./limbs { Limb, can_reach, lay_out, shoot_of }
import ./preview
import ./tree { Move, Tree }
import ./wire { Wire }

pub type Reason = wake_buds | renew | start_wire | extend_wire | remove_stray

// `at` is where to take hold of the wood.
pub data Job { move: Move, reason: Reason, at: Vec2 }

// A bud or a shoot can serve a wire if it's this near to where the wire starts.
const nearby: F32 = 0.2

// `shortest` is how many joints a shoot should have before it's worth tying.
type Survey { tree: Tree, wires: List<Wire>, limbs: List<Limb>, shortest: Int }

pub fn next_job(garden: Garden) -> Job? {
  survey = Survey {
    tree: garden.tree,
    wires: garden.wires,
    limbs: lay_out(garden.tree.trunk),
    shortest: if garden.date.week < calendar.sap_ends { 3 } else { 1 },
  }

  for wire in garden.wires {
    job = if survey.lead(wire) is some(lead) {
      survey.extend(wire, lead)
    } else {
      survey.start(wire)
    }

    if job is not none { return job }
  }

  survey.remove_stray()
}

// The joint that has come farthest along a wire.
fn Survey.lead(self, wire: Wire) -> Int? {
  @places().filter(k => @limbs[k].is_tied_to(wire)).max_by(k => wire.progress(@limbs[k].to))
}

fn Survey.places(self) -> List<Int> { List.filled_by(@limbs.size, k => k) }

// Ties in whatever has grown from the end of the wood on a wire. That's the next joint in the list,
// whether it comes from the tip or from the bud at a cut end.
fn Survey.extend(self, wire: Wire, lead: Int) -> Job? {
  next = try @limbs.get(lead + 1)
  if next.parent != lead or @limbs[lead].ahead is :tip(_) or not @is_free(lead + 1) { return none }
  @tie(lead + 1, wire, :extend_wire)
}

// Finds a shoot for a bare wire, or else wakes a bud to make one.
fn Survey.start(self, wire: Wire) -> Job? {
  spare = @places().filter(k => @is_spare(k) and (@limbs[k].from - wire.from).length() < nearby)
  best = spare.max_by(k => (@limbs[k].to - wire.from).dot(wire.direction()))
  if best is some(shoot) { return @tie(shoot, wire, :start_wire) }

  is_coming = @limbs.any(limb => limb.side is :tip(_) and (limb.to - wire.from).length() < nearby)
  if is_coming { none } else { @wake_buds(wire) }
}

// Whether a soft shoot that isn't tied starts here.
fn Survey.is_free(self, place: Int) -> Bool {
  limb = @limbs[place]
  limb.shoot == place and not limb.wood.is_hard and limb.wood.tie is none
}

// The shoot at a cut end is needed to carry on its own branch, but other side shoots are spare.
fn Survey.is_spare(self, place: Int) -> Bool {
  parent = @limbs[place].parent else return false
  @is_free(place) and @limbs[place].is_fork and @limbs[parent].ahead is not :closed
}

fn Survey.tie(self, place: Int, wire: Wire, reason: Reason) -> Job? {
  shoot = shoot_of(@limbs, place)
  can_wait = shoot.size < @shortest and shoot[shoot.size - 1].ahead is :tip(_)
  if can_wait or not can_reach(shoot, wire) { return none }
  Job { move: :tie(shoot[0].wood.id, wire), reason, at: shoot[shoot.size / 2].middle() }
}

// Cuts a little above the start of a wire, where the preview shows that enough buds will wake. Old
// buds may sleep through any such cut, and the branch is then cut back below the place, to grow
// young wood there.
fn Survey.wake_buds(self, wire: Wire) -> Job? {
  trained = @places().filter(k => @limbs[k].wood.tie is not none)
  level = try trained.min_by(k => (@limbs[k].to - wire.from).length())
  if (@limbs[level].to - wire.from).length() > nearby / 2 { return none }

  var top = level
  while top < level + 4 and @limbs[top].ahead is :joint { top += 1 }
  bare_wires = @wires.count(other => other.from == wire.from and @lead(other) is none)
  for place in level + 2..=top {
    if @is_expendable(place, level) and @spare_buds(place, wire.from) >= bare_wires {
      return @cut(place, :wake_buds)
    }
  }

  below = try @limbs[level].parent
  is_still_coming = top < level + 4 and not growth.is_resting(@limbs[top].wood, @limbs[top].to)
  if is_still_coming or not @is_expendable(below, level) { return none }
  @cut(below, :renew)
}

// Whether a joint can go without costing the pattern any branch but the one at `level`, and with a
// bud left at the cut to carry that one on.
fn Survey.is_expendable(self, place: Int, level: Int) -> Bool {
  stub = @limbs[place].parent else return false
  (@limbs[place].is_fork or @limbs[stub].side is not :joint)
    and @carried(place)
      .all(limb => limb.wood.tie is none or limb.wood.tie == @limbs[level].wood.tie)
}

// How many buds a cut would wake near a place, besides the top one, which carries on the branch.
fn Survey.spare_buds(self, place: Int, near: Vec2) -> Int {
  woken = preview.of(@tree, :cut(@limbs[place].wood.id)).woken
  @limbs[..place - 1].count(limb => woken.has(limb.wood.id) and (limb.to - near).length() < nearby)
}

fn Survey.cut(self, place: Int, reason: Reason) -> Job {
  Job { move: :cut(@limbs[place].wood.id), reason, at: @limbs[place].middle() }
}

fn Survey.carried(self, place: Int) -> [Limb] { @limbs[place..place + @limbs[place].load] }

// Cuts off the biggest branch that has nothing tied on it, once it's plain that no wire needs it.
fn Survey.remove_stray(self) -> Job? {
  strays = @places().filter(k => {
    limb = @limbs[k]
    k > 0
      and (limb.wood.is_hard or limb.load > 4)
      and @carried(k).all(part => part.wood.tie is none)
  })

  @cut(try strays.max_by(k => @limbs[k].load), :remove_stray)
}

// Lets the weeks go by, with up to two jobs done in each.
pub fn tend(edit garden: Garden, weeks: Int) {
  for _ in 0..weeks {
    for _ in 0..2 {
      if next_job(garden) is some(job) { garden.make(job.move) }
    }

    garden.pass_week()
  }
}

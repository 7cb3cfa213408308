// A tree laid out on the wall as a flat list, which is easier to search and to draw.
import shading { Vec2 }
import ./geometry { joint_length, stride }
import ./joint { Joint, Outlet }
import ./wire { Wire }
import ./wood { Id, Wood }

// An outlet, without the joints that it carries.
pub type Opening = closed | tip(Size) | joint

// `parent` and `shoot` are positions in the list. A shoot is a run of joints that follow straight
// on from one another, and are all soft or all hard. `shoot` is the first joint of this one's run.
// `load` counts this joint and all that it carries, and those are the next ones in the list.
pub data Limb {
  wood: Wood,
  parent: Int?,
  is_fork: Bool,
  shoot: Int,
  load: Int = 1,
  from: Vec2,
  to: Vec2,
  signal: Int,
  passes_down: Int,
  ahead: Opening,
  side: Opening,
}

pub fn lay_out(trunk: Joint) -> List<Limb> {
  var limbs = List<Limb>()
  add(edit limbs, trunk, none, false)
  limbs
}

fn add(edit limbs: List<Limb>, joint: Joint, parent: Int?, is_fork: Bool) {
  place = limbs.size
  var from = Vec2.zero(), shoot = place
  if parent is some(below) {
    from = limbs[below].to
    if not is_fork and limbs[below].wood.is_hard == joint.wood.is_hard {
      shoot = limbs[below].shoot
    }
  }

  limbs.push(Limb {
    wood: joint.wood,
    parent,
    is_fork,
    shoot,
    from,
    to: from + stride(joint.wood.heading),
    signal: joint.signal,
    passes_down: joint.passes_down(),
    ahead: opening(joint.ahead),
    side: opening(joint.side),
  })

  // The joint straight ahead comes next, so that a shoot's joints are together in the list.
  if joint.ahead is :joint(next) { add(edit limbs, next, place, false) }
  if joint.side is :joint(first) { add(edit limbs, first, place, true) }
  limbs[place].load = limbs.size - place
}

fn opening(outlet: Outlet) -> Opening {
  match outlet {
    :closed => :closed
    :tip(sap) => :tip(sap)
    :joint(_) => :joint
  }
}

pub fn find(limbs: [Limb], id: Id) -> Int? { limbs.find_where(limb => limb.wood.id == id) }

// The joint at `place` and all that it carries, which is what a cut there would take.
pub fn carried(limbs: [Limb], place: Int) -> [Limb] { limbs[place..place + limbs[place].load] }

// Whether the joint at `other` is among those.
pub fn carries(limbs: [Limb], place: Int, other: Int) -> Bool {
  place <= other < place + limbs[place].load
}

// Where the side shoot of the joint at `place` starts. It's listed after all that lies straight
// ahead of that joint.
pub fn side_shoot(limbs: [Limb], place: Int) -> Int? {
  if limbs[place].side is not :joint { return none }
  place + 1 + (if limbs[place].ahead is :joint { limbs[place + 1].load } else { 0 })
}

// The joints of the shoot that the joint at `place` belongs to.
pub fn shoot_of(limbs: [Limb], place: Int) -> [Limb] {
  first = limbs[place].shoot
  var end = place + 1
  while end < limbs.size and limbs[end].shoot == first { end += 1 }
  limbs[first..end]
}

// Whether a soft shoot that isn't tied starts at `place`.
pub fn is_free(limbs: [Limb], place: Int) -> Bool {
  limb = limbs[place]
  limb.shoot == place and not limb.wood.is_hard and limb.wood.tie is none
}

// Only a soft shoot can be tied, and a longer one can stretch to a farther wire.
pub fn can_reach(shoot: [Limb], wire: Wire) -> Bool {
  first = shoot.first() else return false
  not first.wood.is_hard and wire.distance(first.from) < 0.2 + F32(shoot.size) * joint_length * 0.6
}

// The first joint to come off its wire if the one at `place` is pulled, or none if that can't be
// untied. A branch goes on through a cut end, and hardened wood stays where it is.
pub fn first_to_untie(limbs: [Limb], place: Int) -> Id? {
  if not limbs[place].wood.can_untie() { return none }
  var first = limbs[place]
  while first.parent is some(below)
      and limbs[below].wood.can_untie()
      and limbs[below].wood.tie == first.wood.tie
      and (not first.is_fork or limbs[below].ahead is :closed) {
    first = limbs[below]
  }

  first.wood.id
}

// Why a bud can't be notched.
pub type Refusal = soft_wood | has_shoot | awake | notched

pub fn Limb.notch_refusal(self) -> Refusal? {
  if not @wood.is_hard { return :soft_wood }
  match @side {
    :joint => :has_shoot
    :tip(_) => :awake
    :closed => if @wood.is_notched { :notched } else { none }
  }
}

pub fn Limb.wakes_if_notched(self) -> Bool {
  @notch_refusal() is none and @wood.notched().wakes_at(@signal)
}

pub fn Limb.heard(self) -> Int { @wood.hears(@signal) }

pub fn Limb.is_tied_to(self, wire: Wire) -> Bool { @wood.tie?.id == wire.id }

pub fn Limb.middle(self) -> Vec2 { @from.mix(@to, 0.5) }

pub fn Limb.nearest(self, at: Vec2) -> Vec2 {
  span = @to - @from
  @from.mix(@to, ((at - @from).dot(span) / span.length_squared()).clamp(0, 1))
}

pub fn Limb.distance(self, at: Vec2) -> F32 { (at - @nearest(at)).length() }

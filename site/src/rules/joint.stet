// The tree's wood, as joints that hold the joints above them, and the signal that runs down it.
// Nothing stores a place. Each joint starts where its parent ends, so wood can't part or stretch.
import ./geometry { Heading }
import ./laws
import ./wood { Id, Wood }

// What leaves the far end of a joint. Straight ahead, `closed` is a cut end. To the side it's a
// sleeping bud, and `tip` is a bud that has woken. A tip holds the sap for its next joint.
pub type Outlet = closed | tip(Size) | joint(Joint)

pub type Joint {
  pub readonly wood: Wood,
  pub readonly ahead: Outlet,
  pub readonly side: Outlet,
  pub readonly signal: Int,
}
  // The signal at a bud is whatever comes down from straight ahead of it.
  claim @signal == @ahead.sends(tip_signal(@wood.heading))
  // No bud sleeps through a signal that's below its threshold.
  claim @side is not :closed or @signal >= @wood.threshold

// Every joint is made here, so this is the only place where a bud wakes.
pub fn Joint.new(wood: Wood, take ahead: Outlet, take side: Outlet) -> Joint {
  signal = ahead.sends(tip_signal(wood.heading))
  wakes = side is :closed and signal < wood.threshold
  Joint { wood, ahead, side: if wakes { :tip(0) } else { side }, signal }
}

// ## The signal

const woken_bud_signal = 150

// An upright tip has the loudest voice.
pub fn tip_signal(heading: Heading) -> Int { 850 - geometry.lean(heading) * 3 }

fn Outlet.sends(self, if_tip: Int) -> Int {
  match self {
    :closed => 0
    :tip(_) => if_tip
    :joint(joint) => joint.passes_down()
  }
}

// Signals add up where they meet, and lose a twentieth along each joint.
pub fn Joint.passes_down(self) -> Int { (@signal + @side.sends(woken_bud_signal)) * 19 / 20 }

// ## Cutting

// What's left once the joint `id` is cut off at its base, with all that it carries.
pub fn Joint.without(self, id: Id) -> Joint {
  claim laws.wood_stays_put(self, result) and laws.buds_wake_by_signal(self, result)

  wood = if @side is :joint(first) and first.wood.id == id { @wood.scarred() } else { @wood }
  Joint(wood, @ahead.without(id), @side.without(id))
}

fn Outlet.without(self, id: Id) -> Outlet {
  match self {
    :joint(joint) if joint.wood.id == id => :closed
    :joint(joint) => :joint(joint.without(id))
    else => self
  }
}

// One short length of wood, with a bud at its far end. joint.stet puts these together.
import shading { random }
import ./geometry { Heading }
import ./wire { Wire }

pub type Id = Int

// It's never zero, so a bud that hears nothing at all always wakes.
pub type Threshold = Int where it > 0

// A spur is a stubby shoot that flowers each spring. A pear holds the sap that it has drunk.
pub type Spur = bare | flower | pear(Size)

pub const fruiting_lean = 40

pub type Wood {
  pub readonly id: Id,
  pub readonly heading: Heading,
  pub readonly threshold: Threshold,
  pub readonly is_hard: Bool = false,
  pub readonly spur: Spur = :bare,
  pub readonly tie: Wire? = none,
  pub readonly is_notched: Bool = false,
  pub readonly has_fruit_bud: Bool = false,
}
  // Only hardened wood that leans well over ever bears fruit.
  claim @spur is :bare or (@is_hard and @heading.abs() >= fruiting_lean)
  // A fruit bud is only found where a spur could be, and isn't yet.
  claim not @has_fruit_bud or (@is_hard and @heading.abs() >= fruiting_lean and @spur is :bare)
  // Only hardened wood is ever notched.
  claim @is_hard or not @is_notched

// A number below `limit` that looks random, but is always the same for the same wood and occasion.
pub fn luck(id: Id, occasion: Int, limit: Int) -> Int {
  (random(id *% 7919 +% occasion) * F32(limit)).to_int_clamped(0, limit - 1)
}

// Young buds are light sleepers. It takes three woken buds to keep a fourth asleep.
pub fn Wood.new(id: Id, heading: Heading) -> Wood {
  Wood { id, heading, threshold: 300 + luck(id, 0, 60) }
}

// Wood as it was kept, unless it bears fruit where none could grow, or is soft and notched.
pub fn Wood.restore(
  id: Id,
  heading: Heading,
  threshold: Threshold,
  is_hard: Bool,
  spur: Spur,
  tie: Wire?,
  is_notched: Bool,
  has_fruit_bud: Bool,
) -> Wood? {
  if spur is not :bare and not (is_hard and heading.abs() >= fruiting_lean) { return none }
  if is_notched and not is_hard { return none }
  wood = Wood { id, heading, threshold, is_hard, spur, tie, is_notched }
  if not has_fruit_bud { wood } else if wood.can_bud() { wood.budded() } else { none }
}

// What the bud hears of the signal that comes down to it.
pub fn Wood.hears(self, signal: Int) -> Int {
  if @is_notched { signal / 20 } else { signal }
}

pub fn Wood.wakes_at(self, signal: Int) -> Bool { @hears(signal) < @threshold }

// Soft wood is left as it is.
pub fn Wood.notched(self) -> Wood { Wood { ..self, is_notched: @is_hard } }

// The bud that's left where a side shoot was cut off is the soundest sleeper of all. Its notch
// heals.
pub fn Wood.scarred(self) -> Wood { Wood { ..self, threshold: 20, is_notched: false } }

// Whether summer pruning could leave a fruit bud here.
pub fn Wood.can_bud(self) -> Bool {
  @is_hard and @heading.abs() >= fruiting_lean and @spur is :bare and not @has_fruit_bud
}

pub fn Wood.budded(self) -> Wood {
  if @can_bud() { Wood { ..self, has_fruit_bud: true } } else { self }
}

// Hardened wood is left as it is.
pub fn Wood.tied(self, wire: Wire, heading: Heading) -> Wood {
  if @is_hard { self } else { Wood { ..self, heading, tie: wire } }
}

// Wood is trained once it has hardened on a wire. Until then it's only tied.
pub fn Wood.is_trained(self) -> Bool { @is_hard and @tie is not none }

pub fn Wood.can_untie(self) -> Bool { not @is_hard and @tie is not none }

// Hardened wood is left as it is.
pub fn Wood.untied(self, heading: Heading) -> Wood {
  if @is_hard { self } else { Wood { ..self, heading, tie: none } }
}

pub fn Wood.with_pear_fed(self, drops: Size) -> Wood {
  if @spur is :pear(sap) { Wood { ..self, spur: :pear(sap + drops) } } else { self }
}

// ## The seasons

// The moments of the year at which wood changes. Those that hold a number hold the year.
pub type Season = spring(Int) | fruit_set(Int) | harvest | autumn

pub fn Wood.after(self, season: Season) -> Wood {
  match season {
    :spring(year) => Wood { ..self, threshold: @old_threshold(year) }
    :fruit_set(year) if @spur is :flower and luck(@id, 2 *% year +% 11, 10) < 8 => Wood {
      ..self,
      spur: :pear(0),
    }
    :harvest if @spur is :pear(_) => Wood { ..self, spur: :flower }
    :autumn if not @is_hard => Wood { ..self, is_hard: true, spur: @first_spur() }
    :autumn => Wood {
      ..self,
      is_notched: false,
      has_fruit_bud: false,
      spur: if @has_fruit_bud { :flower } else { @spur },
    }
    else => self
  }
}

// Most old buds sleep more deeply than young ones, but each year a few are restless.
fn Wood.old_threshold(self, year: Int) -> Threshold {
  roll = luck(@id, 2 *% year +% 10, 1000)
  if roll < 90 { 340 + roll * 3 } else { 150 + roll % 60 }
}

// The nearer to level that wood is when it hardens, the likelier it is to make a spur.
fn Wood.first_spur(self) -> Spur {
  lean = geometry.lean(@heading)
  if lean >= fruiting_lean and luck(@id, 3, 100) < 14 + lean / 3 { :flower } else { :bare }
}

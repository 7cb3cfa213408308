// One short length of wood, with a bud at its far end. joint.stet puts these together.
import shading { random }
import ./geometry { Heading }

pub type Id = Int

// It's never zero, so a bud that hears nothing at all always wakes.
pub type Threshold = Int where it > 0

pub data Wood { id: Id, heading: Heading, threshold: Threshold, is_hard: Bool = false }

// A number below `limit` that looks random, but is always the same for the same wood and occasion.
pub fn luck(id: Id, occasion: Int, limit: Int) -> Int {
  (random(id *% 7919 +% occasion) * F32(limit)).to_int_clamped(0, limit - 1)
}

// Young buds are light sleepers. It takes three woken buds to keep a fourth asleep.
pub fn Wood.new(id: Id, heading: Heading) -> Wood {
  Wood { id, heading, threshold: 300 + luck(id, 0, 60) }
}

// The bud that's left where a side shoot was cut off is the soundest sleeper of all.
pub fn Wood.scarred(self) -> Wood { Wood { ..self, threshold: 20 } }

// Buds face left (-1) and right (1) by turns, more or less.
pub fn Wood.bud_side(self) -> Int {
  if @id.floor_mod(2) == 0 { -1 } else { 1 }
}

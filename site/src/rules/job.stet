// What the head gardener can advise: a job to do, or something to wait for.
import shading { Vec2 }
import ./limbs { Limb, carried, find }
import ./tree { Move }
import ./wire { Wire }
import ./wood { Id }

pub type Reason =
  | wake_buds
  | renew
  | start_wire
  | extend_wire
  | remove_stray
  | take_over
  | retie
  | too_hard
  | notch_for_wire
  | make_way
  | borrow_bud
  | remove_misplaced
  | notch_for_spur
  | prune_for_spur

// `at` is where to take hold of the wood.
pub data Job { move: Move, reason: Reason, at: Vec2 }

// Whether the job cuts off wood that has hardened on a wire.
pub fn Job.costs_trained_wood(self, limbs: [Limb]) -> Bool {
  :cut(id) = @move else return false
  place = find(limbs, id) else return false
  carried(limbs, place).any(limb => limb.wood.is_trained())
}

// The year in which the bud of a joint will wake by itself, if the wood ahead of it stays as it is.
// It `is_sure` if the advice will leave that wood alone until then.
pub data Forecast { wire: Wire, bud: Id, year: Int, is_sure: Bool }

// `await_bud` says that a wire is stuck, but that a bud beside it is expected to wake.
// `await_pruning` says that shoots are being left to grow, so that they can be pruned into spurs.
pub type Advice = job(Job) | await_bud(Forecast) | await_pruning

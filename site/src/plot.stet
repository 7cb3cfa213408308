// The garden that's on show, and the way back. Only this file can write them, so these functions
// are all the ways that a garden can change or be swapped, and app.stet says who may call each.
import extra/undo { History }
import ./keeping
import ./rules/calendar { weeks_per_year }
import ./rules/garden { Garden }
import ./rules/gardener
import ./rules/pattern { Pattern }
import ./rules/preview
import ./rules/tree { Move }

pub var garden = opening_garden()

// Until the visitor's first move or planting, they're only watching, and nothing is kept.
pub var is_own = keeping.reopened is not none

var history = History<Garden>.new(max_steps: 50)

pub live can_undo = @history.can_undo()
pub live can_redo = @history.can_redo()

task keep_up {
  run while @is_own
  restart on @garden

  keeping.keep(@garden)
}

fn opening_garden() -> Garden { keeping.reopened else showpiece() }

// The first thing that a new visitor sees is a ladder in blossom, after five years of care.
pub fn showpiece() -> Garden {
  var shown = Garden(:ladder, 4)
  gardener.tend(edit shown, 5 * weeks_per_year + 5)
  shown
}

// The prover asks for a garden that keeps its type's claims, before it will reason about the var.
pub spec fn some_garden() -> Garden { Garden(:ladder, 0) }

pub fn make(move: Move) {
  claim identical(@garden.tree, preview.of(old @garden.tree, move, old @garden.date).tree)
  claim @garden.date == old @garden.date and @garden.sap == old @garden.sap

  @is_own = true
  @history.record(@garden)
  @garden.make(move)
}

// The head gardener's moves aren't recorded, since Undo is for the visitor's own.
pub fn tend(move: Move) { @garden.make(move) }

pub fn pass_week() { @garden.pass_week() }

pub fn plant(pattern: Pattern) {
  @is_own = true
  @history.record(@garden)
  @garden = Garden(pattern, u16(Random.below(10_000)))
}

// Turns the calendar back to just before the last move. Returns false if there was none.
pub fn undo() -> Bool { @history.undo(edit @garden) }

// Brings back the garden that the last Undo left. Only `make` and `plant` end that offer.
pub fn redo() -> Bool { @history.redo(edit @garden) }

// The state of play: the garden, and the clock that moves it on.
import ./rules/calendar { weeks_per_year }
import ./rules/garden { Garden }
import ./rules/gardener
import ./rules/limbs { lay_out }
import ./rules/tree { Move }

pub var garden = showpiece()

// How much of this week has gone by, from 0 to 1.
var week_part: F32 = 0

pub live limbs = lay_out(@garden.tree.trunk)

// The first thing that a visitor sees is a ladder in blossom, after six years of care.
fn showpiece() -> Garden {
  var shown = Garden(:ladder, 4)
  gardener.tend(edit shown, 6 * weeks_per_year + 5)
  shown
}

pub fn make(move: Move) { @garden.make(move) }

pub fn week() -> F32 { F32(@garden.date.week) + @week_part }

// Little happens in midwinter, so it's hurried through.
fn weeks_per_second() -> F32 {
  if @garden.date.week >= 38 { 1.7 } else { 0.85 }
}

// Moves the calendar on, and returns how many weeks went by.
pub fn pass_time(seconds: F32) -> F32 {
  weeks = seconds * weeks_per_second()
  @week_part += weeks
  while @week_part >= 1 {
    @week_part -= 1
    @garden.pass_week()
  }

  weeks
}

// The state of play: the clock that moves the garden on, and who is tending it.
import widgets/toasts
import ./keeping
import ./plot
import ./rules/calendar { midwinter }
import ./rules/garden { Garden }
import ./rules/gardener
import ./rules/job { Job, Reason }
import ./rules/laws
import ./rules/limbs { lay_out }
import ./rules/pattern { Pattern, percent_filled }
import ./rules/preview
import ./rules/tree { Move }

// `waiting` is a pause that ends by itself at the next move.
pub table Pace | rate: F32 {
  waiting      | 0.0
  paused       | 0.0
  steady       | 1.0
  fast         | 3.0
}

// Whether the page opened on a kept garden, and the visitor hasn't gone on from there yet.
pub var is_as_left = keeping.reopened is not none

pub var pace = if @is_as_left { Pace.waiting } else { Pace.steady }
pub var shows_signal = false

// Whether the head gardener does the jobs, or only points them out.
pub var is_tended = not @is_as_left

// This goes up whenever the garden is swapped for another, and doesn't grow into it.
pub var swaps = 0

// How much of this week has gone by, from 0 to 1.
var week_part: F32 = 0

// The head gardener's last cut of trained wood, and for how many more weeks it's to be explained.
var last_sacrifice: Reason? = none
var weeks_to_explain = 0

pub live limbs = lay_out(plot.garden.tree.trunk)
pub live filled = percent_filled(plot.garden.wires, @limbs)
pub live advice = gardener.advise(plot.garden)
pub live job = if @advice is some(:job(next)) { some(next) } else { none }

pub live sacrifice = if @job is some(next) and next.costs_trained_wood(@limbs) {
  some(next.reason)
} else if @weeks_to_explain > 0 {
  @last_sacrifice
} else {
  none
}

pub live is_showpiece = @swaps == 0 and keeping.reopened is none

pub fn plant(pattern: Pattern) {
  plot.plant(pattern)
  start_over()
}

pub fn make(move: Move) {
  claim before plot.make(made) { identical(made, move) }
  claim plot.make.calls.size == 1

  was_filled = @filled
  plot.make(move)
  praise(was_filled)
  @is_as_left = false
  if @pace is :waiting { @pace = :steady }
}

pub fn undo() {
  if plot.undo() { start_over() }
}

pub fn redo() {
  if plot.redo() { start_over() }
}

fn start_over() {
  @swaps += 1
  @week_part = 0
  @weeks_to_explain = 0
  @pace = :waiting
  @is_tended = false
  @is_as_left = false
}

// `was_filled` is the score before a move, or before some time passed.
fn praise(was_filled: Int) {
  if was_filled == 100 or @filled < 100 or @is_showpiece { return }
  toasts.show(
    "Every wire is filled, in year {plot.garden.date.year}.",
    kind: :success,
    duration: 10s,
  )
}

pub fn set_pace(chosen: Pace) {
  @pace = chosen
  if chosen.rate > 0 { @is_as_left = false }
}

pub fn toggle_signal() { @shows_signal = not @shows_signal }

pub fn toggle_gardener() {
  @is_tended = not @is_tended
  @is_as_left = false
  if @is_tended and @pace is :waiting { @pace = :steady }
}

pub fn week() -> F32 { F32(plot.garden.date.week) + @week_part }

// Little happens in midwinter, so it's hurried through.
fn weeks_per_second() -> F32 {
  @pace.rate * (if plot.garden.date.week >= midwinter { 1.7 } else { 0.85 })
}

fn let_gardener_do(next: Job) {
  claim identical(
    plot.garden.tree,
    preview.of(old plot.garden.tree, next.move, old plot.garden.date).tree,
  )

  if next.costs_trained_wood(@limbs) { (@last_sacrifice, @weeks_to_explain) = (next.reason, 6) }
  plot.tend(next.move)
}

fn end_week() {
  spec was = old plot.garden.tree.trunk
  claim laws.keeps_all_wood(was, plot.garden.tree.trunk)
    and laws.wood_stays_put(was, plot.garden.tree.trunk)
  claim laws.buds_wake_by_signal(was, plot.garden.tree.trunk)

  plot.pass_week()
  if @weeks_to_explain > 0 { @weeks_to_explain -= 1 }
  @week_part = 0
}

// Moves the calendar on, and returns how many weeks went by. The head gardener does a job in the
// middle of each week and another at its end, however the frames fall.
pub fn pass_time(seconds: F32) -> F32 {
  // Nothing is cut or tied for a visitor who has dismissed the head gardener.
  claim if not old @is_tended { Garden.make never called }

  weeks = seconds * weeks_per_second()
  (is_helped, was_filled) = (@is_tended, @filled)
  var left = weeks
  loop {
    next_stop: F32 = if @week_part < 0.5 { 0.5 } else { 1 }
    if @week_part + left < next_stop { break }
    left -= next_stop - @week_part
    @week_part = next_stop

    if is_helped and @job is some(next) { let_gardener_do(next) }
    if next_stop == 1 { end_week() }
  }

  @week_part += left
  praise(was_filled)
  weeks
}

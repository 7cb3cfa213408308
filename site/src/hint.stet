// The line above the toolbar, which says whatever is most useful now.
import ./hand
import ./play
import ./plot
import ./words { Means, Note }

const greeting = "Train a pear tree flat against the wall, with only cuts, ties and notches."

live note = current_note()

fn current_note() -> Note {
  if hand.aim is some(aim) {
    by: Means = if hand.is_touching { :tap } else if hand.is_keyed { :keys } else { :pointer }
    return words.about_aim(aim, play.limbs, plot.garden.date, by)
  }

  if play.is_as_left {
    return Note {
      headline: "This is your tree, as you left it.",
      detail: "Time is stopped until you press Play, or make a move.",
    }
  }

  if play.is_tended and play.sacrifice is some(reason) {
    return Note {
      headline: "The head gardener cuts back some trained wood.",
      detail: words.why(reason),
    }
  }

  if play.advice is some(:await_bud(forecast)) { return words.about_waiting(forecast) }
  if play.advice is some(:await_pruning) { return words.about_awaiting_pruning(plot.garden.date) }

  if play.is_tended {
    is_greeting = play.is_showpiece and plot.garden.date.is_growing()
    return Note {
      headline: if is_greeting { greeting } else { words.about_season(plot.garden) },
      detail: if hand.tool is :knife {
        "The head gardener is at work. Point at a bud to see whether a notch would wake it."
      } else {
        "The head gardener is at work. Point at a branch to see what a cut would wake, or plant your own tree."
      },
    }
  }

  if play.job is some(job) {
    return Note { headline: words.about_job(job, hand.tool), detail: words.why(job.reason) }
  }

  Note {
    headline: words.about_season(plot.garden),
    detail: if play.pace.rate == 0 {
      "Time is stopped until you press Play."
    } else if hand.tool is :knife {
      "Click a bud to notch it, or drag a green shoot onto a wire."
    } else {
      "Click wood to cut it, or drag a green shoot onto a wire."
    },
  }
}

pub view Hint() {
  <div class="panel hint">
    <p class="headline">{@note.headline}</p>
    <p class="detail">{@note.detail}</p>
  </div>
}

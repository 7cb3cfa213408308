// The buttons along the bottom of the window. Only Help works without the picture.
import icons { Drawing, Icon }
import ./commands { obey }
import ./hand
import ./picture
import ./play { Pace }
import ./plot
import ./rules/pattern { Pattern }

pub view Toolbar() {
  <div class="toolbar">
    <div class="panel tools" role="group" aria-label="Plant a new tree">
      <span class="wide-only">"Plant a"</span>
      for pattern in Pattern.all {
        <button
          class="ghost"
          data-tip={pattern.about}
          disabled={not picture.is_shown}
          on.click={obey(:plant(pattern))}
        >
          <Sketch pattern={pattern}/>
          {pattern.title}
        </button>
      }
    </div>
    <div class="panel tools time" role="group" aria-label="Time">
      <PaceButton pace={:paused} label="Pause" icon={icons.pause}/>
      <PaceButton pace={:steady} label="Play" icon={icons.play}/>
      <PaceButton pace={:fast} label="Hurry" icon={icons.fast_forward}/>
      <button
        class="ghost icon"
        aria-label="Undo"
        data-tip="Go back to before your last move"
        disabled={not (picture.is_shown and plot.can_undo)}
        on.click={obey(:undo)}
      >
        <Icon name={icons.undo_2}/>
      </button>
      <button
        class="ghost icon"
        aria-label="Redo"
        data-tip="Redo what you undid"
        disabled={not (picture.is_shown and plot.can_redo)}
        on.click={obey(:redo)}
      >
        <Icon name={icons.redo_2}/>
      </button>
    </div>
    <div class="panel tools modes">
      <button
        class="ghost"
        aria-pressed={hand.tool is :knife}
        data-tip="Notch buds instead of cutting"
        disabled={not picture.is_shown}
        on.click={obey(:change_tool)}
      >
        <Icon name={icons.slice}/>
        "Notch"
      </button>
      <button
        class="ghost"
        aria-pressed={play.shows_signal}
        data-tip="See what keeps the buds asleep"
        disabled={not picture.is_shown}
        on.click={obey(:signal)}
      >
        <Icon name={icons.sparkles}/>
        "Signal"
      </button>
      <button
        class="ghost"
        aria-pressed={play.is_tended}
        data-tip="Have the cutting and tying done for you"
        disabled={not picture.is_shown}
        on.click={obey(:gardener)}
      >
        <Icon name={icons.scissors}/>
        "Head gardener"
      </button>
      <button class="ghost icon" aria-label="Help" data-tip="How it works" on.click={obey(:help)}>
        <Icon name={icons.circle_question_mark}/>
      </button>
    </div>
  </div>
}

view PaceButton(pace: Pace, label: Str, icon: Drawing) {
  <button
    class="ghost icon"
    aria-label={label}
    data-tip={label}
    aria-pressed={play.pace.rate == pace.rate}
    disabled={not picture.is_shown}
    on.click={obey(:pace(pace))}
  >
    <Icon name={icon}/>
  </button>
}

view Sketch(pattern: Pattern) {
  <svg class="sketch" viewBox="-2.3 -2.4 4.6 2.5" aria-hidden="true">
    for wire in pattern.wires() key wire.id {
      <line x1={F64(wire.from.x)} y1={-F64(wire.from.y)} x2={F64(wire.to.x)} y2={-F64(wire.to.y)}/>
    }
  </svg>
}

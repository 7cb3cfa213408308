// What the buttons and the keys do, and the dialogs: the question before planting, and the help.
import widgets/dialog { AlertDialog, Dialog }
import widgets/shortcuts { Command, Listener }
import ./cursor { Step }
import ./hand
import ./keyboard
import ./picture
import ./play { Pace }
import ./plot
import ./rules/pattern { Pattern }

pub type Order =
  | step(Step)
  | confirm
  | change_tool
  | zoom_in
  | zoom_out
  | pause
  | pace(Pace)
  | do_job
  | plant(Pattern)
  | agree
  | decline
  | undo
  | redo
  | signal
  | gardener
  | let_go
  | help

var shows_help = false
var listener = Listener()

// The pattern that will be planted over the visitor's tree, if they agree.
var proposed: Pattern? = none

// Time stands still behind either dialog.
pub live is_in_dialog = @shows_help or @proposed is not none

task withdraw_without_picture {
  run while not picture.is_shown

  @proposed = none
}

live commands: List<Command<Order>> = [
  Command { id: :step(:outward), label: "Choose wood nearer the tip", keys: "up" },
  Command { id: :step(:inward), label: "Choose wood nearer the root", keys: "down" },
  Command { id: :step(:next_shoot), label: "Choose the next shoot", keys: "right" },
  Command { id: :step(:previous_shoot), label: "Choose the shoot before", keys: "left" },
  Command { id: :step(:next_wire), label: "Try a green shoot on each wire or untied", keys: "t" },
  Command { id: :confirm, label: "Make the move that’s shown", keys: "x" },
  Command { id: :change_tool, label: "Notch instead of cutting, or cut again", keys: "n" },
  Command { id: :zoom_in, label: "Zoom in", keys: "z" },
  Command { id: :zoom_out, label: "Zoom out", keys: "shift+z" },
  Command { id: :pause, label: "Pause or play", keys: "p" },
  Command { id: :pace(:fast), label: "Hurry", keys: "h" },
  Command { id: :do_job, label: "Do the job that’s ringed", keys: "j" },
  Command { id: :undo, label: "Go back to before your last move", keys: "mod+z" },
  Command { id: :redo, label: "Redo what you undid", keys: "mod+shift+z" },
  Command { id: :signal, label: "Show or hide the signal", keys: "s" },
  Command { id: :gardener, label: "Call or dismiss the head gardener", keys: "g" },
  Command { id: :let_go, label: "Cancel the move that’s shown", keys: "escape" },
  Command { id: :help, label: "Show this help", keys: "?" },
]

pub fn press(event: KeyEvent) { obey(@listener.press(event, @commands) else return) }

// Every button and key comes here.
pub fn obey(order: Order) {
  // The garden is swapped only when the visitor asks for that.
  spec asked = old @proposed
  claim before plot.plant(pattern) {
    order == :plant(pattern) or (order is :agree and asked == pattern)
  }

  claim before plot.undo() { order is :undo }
  claim before plot.redo() { order is :redo }

  // Their own tree is only planted over after its first year if they've said yes.
  spec is_grown = old plot.is_own and old plot.garden.date.year > 1
  claim before plot.plant(_) { order is :agree or not is_grown }

  // Any order that isn't a swap or a move leaves the garden just as it was.
  claim order is :plant(_) | :agree | :undo | :redo | :confirm | :do_job
    or identical(plot.garden, old plot.garden)

  // So does every order, while the garden can't be drawn.
  claim old picture.is_shown or identical(plot.garden, old plot.garden)

  if not picture.is_shown and order is not :help { return }
  if @proposed is not none and order is not :agree | :decline { return }
  match order {
    :step(way) => keyboard.step(way)
    :confirm => keyboard.confirm()
    :change_tool => hand.change_tool()
    :zoom_in => keyboard.zoom(2)
    :zoom_out => keyboard.zoom(0.5)
    :pause => set_pace(if play.pace.rate == 0 { :steady } else { :paused })
    :pace(pace) => set_pace(pace)
    :do_job => do_job()
    :plant(pattern) if plot.is_own and plot.garden.date.year >= 2 => propose(pattern)
    :plant(pattern) => plant(pattern)
    :agree => plant(@proposed.take() else return)
    :decline => @proposed = none
    :undo => undo()
    :redo => redo()
    :signal => play.toggle_signal()
    :gardener => toggle_gardener()
    :let_go => hand.let_go()
    :help => @shows_help = true
  }
}

fn propose(pattern: Pattern) {
  hand.let_go()
  @proposed = pattern
}

fn plant(pattern: Pattern) {
  hand.let_go()
  play.plant(pattern)
}

fn undo() {
  hand.let_go()
  play.undo()
}

fn redo() {
  hand.let_go()
  play.redo()
}

// A choice by tap or key stops the calendar, so each way of asking to go on has to end it.
fn set_pace(pace: Pace) {
  if pace.rate > 0 { hand.choose(:unpin) }
  play.set_pace(pace)
}

fn toggle_gardener() {
  if not play.is_tended { hand.choose(:unpin) }
  play.toggle_gardener()
}

fn do_job() {
  job = play.job else return
  hand.choose(:unpin)
  play.make(job.move)
}

// Keeping the tree has the focus, so that a stray key is a no.
pub view Question() {
  if @proposed is some(pattern) {
    <AlertDialog class="question" aria-label="Replace your tree?" on.close={obey(:decline)}>
      <h2>"Replace your tree?"</h2>
      <p>
        "Your {plot.garden.pattern.name} is in its year {plot.garden.date.year}. Undo can bring it back, but not once the page is closed or reloaded."
      </p>
      <footer>
        <button class="danger" on.click={obey(:agree)}>"Plant a {pattern.name}"</button>
        <button class="primary" autofocus on.click={obey(:decline)}>"Keep my tree"</button>
      </footer>
    </AlertDialog>
  }
}

pub view Help() {
  if @shows_help {
    <Dialog class="help" aria-label="How to train a pear tree" on.close={@shows_help = false}>
      // Otherwise the focus would go to the button, and scroll the help to its end.
      <h2 tabindex="-1" autofocus>"How to train a pear tree"</h2>
      <p>
        <b>"Tips keep buds asleep. "</b>
        "Each tip sends a signal down the wood, which fades as it goes. A bud wakes when it hears too little, and then sends a signal of its own."
      </p>
      <p>
        <b>"Click to cut. "</b>
        "Point at any wood first, to see what would fall in red and what would wake in green. A cut just above a wire wakes buds to grow along it."
      </p>
      <p>
        <b>"Drag to tie or untie. "</b>
        "Green shoots bend onto the wires until they harden in November. To untie one, drag it clear of the wires and let go. Hard wood can be cut, but never moved."
      </p>
      <p>
        <b>"Level wood fruits. "</b>
        "Upright shoots race away, and drink the sap that would have swelled the pears. Scroll or pinch to look closer."
      </p>
      <p>
        <b>"Notch to wake a bud. "</b>
        "Press Notch, and click a sleeping bud on hardened wood. Until November it hears only a twentieth of its signal, and no wood is lost. Press Notch again to cut."
      </p>
      <p>
        <b>"Prune in summer for spurs. "</b>
        "On bare, hardened wood that leans, let a green side shoot reach 24 cm, and cut it off at its base in July or August. That leaves a fruit bud, which becomes a spur in November. These shoots drink sap that the pears could have had, so grow only a few."
      </p>
      <shortcuts.Sheet commands={@commands}/>
      <button class="primary" on.click={@shows_help = false}>"Back to the garden"</button>
    </Dialog>
  }
}

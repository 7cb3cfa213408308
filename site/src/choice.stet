// Which wood the visitor has chosen, and what ends each way of choosing it.
import shading { Vec2 }
import ./cursor { Offer }
import ./rules/wood { Id }

// A press on a joint, which is now `at` some pixel. It becomes a drag once it has left its `start`.
pub data Grip { id: Id, start: Vec2, at: Vec2, is_drag: Bool = false }

// A finger and the keys can't hover, so what they choose stays pinned for a preview.
pub type Pin = tapped(Id) | keyed(Offer)

// The mouse is `spent` at the pixel where it has just cut or notched. It points at nothing until it
// leaves, so that the result isn't hidden by another preview, and a double click makes one move.
pub type Mouse = idle | pointing(Vec2) | spent(Vec2)

// A grip is previewed before a pin, and a pin before the wood under the mouse.
pub data Choice { grip: Grip? = none, pin: Pin? = none, mouse: Mouse = :idle }

// `point` has no pixel if the mouse is over a panel. `click` is one that has made a move.
pub type Change =
  | hold(Grip?)
  | pin(Pin)
  | point(Vec2?)
  | click(Vec2)
  | leave
  | pan
  | unpin
  | change_tool
  | let_go

// This is the only place where a choice changes, so each row has all that its change ends.
pub fn Choice.after(self, change: Change) -> Choice {
  (grip, pin, mouse): (Grip?, Pin?, Mouse) = match change {
    :hold(held) => (held, @pin, @mouse)
    :pin(pinned) => (none, pinned, @mouse.stilled())
    :point(some(pixel)) => (none, none, :pointing(pixel))
    :point(none) => (none, none, :idle)
    :click(pixel) => (none, none, :spent(pixel))
    :leave => (@grip, @pin, :idle)
    :pan => (@grip, @pin, @mouse.stilled())
    :unpin => (@grip, none, @mouse)
    :let_go => (none, none, @mouse.stilled())

    // The mouse and the keys go on to preview the new tool's move, but a tap or a press starts
    // over.
    :change_tool => (none, if @pin is some(:keyed(_)) { @pin } else { none }, @mouse.freshened())
  }

  Choice { grip, pin, mouse }
}

// The mouse points at nothing until it next moves.
fn Mouse.stilled(self) -> Mouse {
  if self is :pointing(_) { :idle } else { self }
}

fn Mouse.freshened(self) -> Mouse {
  if self is :spent(pixel) { :pointing(pixel) } else { self }
}

pub fn Choice.pointer(self) -> Vec2? {
  if @mouse is :pointing(pixel) { pixel } else { none }
}

pub fn Choice.tapped(self) -> Id? {
  if @pin is some(:tapped(id)) { id } else { none }
}

pub fn Choice.dragged_to(self) -> Vec2? {
  if @grip?.is_drag == true { @grip?.at } else { none }
}

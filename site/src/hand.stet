// What the visitor has in hand: a tool, the wood that's chosen, and so the move that's previewed.
// pointer.stet and keyboard.stet do the choosing, and make the move.
import shading { Vec2 }
import ./aim as aiming { Aim, Tool }
import ./choice { Change, Choice }
import ./cursor { Offer }
import ./picture
import ./play
import ./plot
import ./rules/tree { Move }
import ./rules/wood { Id }
import ./viewport

// These are in the page's pixels.
const mouse_reach: F32 = 16
const finger_reach: F32 = 26

pub var tool = Tool.secateurs
pub var choice = Choice {}
var reach = mouse_reach

// A preview is costly, so these keep it from being worked out again while the same wood is chosen.
live pointer = @choice.pointer()
live dragged_to = @choice.dragged_to()
pub live hovered = joint_under(@pointer)
pub live offer = current_offer()

pub live aim = if picture.is_shown { current_aim() } else { none }
pub live is_touching = @choice.tapped() is not none and @dragged_to is none
pub live is_keyed = @choice.pin is some(:keyed(_)) and @choice.grip is none

task let_go_without_picture {
  run while not picture.is_shown

  let_go()
}

pub fn joint_under(pixel: Vec2?) -> Id? {
  framing = viewport.framing
  @tool.target(play.limbs, play.job, framing.place_under(try pixel), @reach * framing.scale())
}

fn current_offer() -> Offer? {
  if @choice.grip is some(held) { return :tool_at(held.id) }
  match @choice.pin else return :tool_at(try @hovered) {
    :tapped(id) => :tool_at(id)
    :keyed(offered) => offered
  }
}

fn current_aim() -> Aim? {
  offered = try @offer
  if offered is :tool_at(id) and @dragged_to is some(pixel) {
    at = viewport.framing.place_under(pixel)
    return aiming.of_drag(plot.garden, play.limbs, id, at, job: play.job)
  }

  aiming.of_move(plot.garden, play.limbs, offered.move_with(@tool))
}

// Time stops while wood is held or pinned, and crawls while it's being pointed at.
pub fn pace() -> F32 {
  if @aim is none { 1 } else if @choice.grip is none and @choice.pin is none { 0.2 } else { 0 }
}

pub fn choose(change: Change) { @choice = @choice.after(change) }

pub fn let_go() { choose(:let_go) }

// A finger reaches farther than the mouse, so the reach is that of whichever pressed last.
pub fn set_reach(is_finger: Bool) {
  @reach = if is_finger { finger_reach } else { mouse_reach }
}

pub fn change_tool() {
  @tool = if @tool is :knife { :secateurs } else { :knife }
  choose(:change_tool)

  // The joint in the ground can be notched, but not cut.
  if @choice.pin == some(:keyed(:tool_at(play.limbs[0].wood.id))) { choose(:unpin) }
}

// Whether a tool may be used for a move. Either can tie and untie.
pub spec fn fits(tool_held: Tool, move: Move) -> Bool {
  if tool_held is :knife { move is not :cut(_) } else { move is not :notch(_) }
}

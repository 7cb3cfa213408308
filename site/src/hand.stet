// The pointer. Resting on wood previews a cut or a notch, a click makes it, and a drag ties or
// unties a shoot. A drag on the bare wall, a pinch or the wheel moves the view. The keys can do all
// that too.
import shading { Vec2, vec2 }
import extra/gestures
import ./aim as aiming { Aim, Tool }
import ./cursor { Offer, Step }
import ./panels { Cover }
import ./picture
import ./play
import ./plot
import ./rules/limbs { find }
import ./rules/tree { Move }
import ./rules/wood { Id }
import ./viewport

// A press on a joint, which is now `at` some pixel. It becomes a drag once it has left its `start`.
data Grip { id: Id, start: Vec2, at: Vec2, is_drag: Bool = false }

// These are in the page's pixels.
const slack: F32 = 7
const mouse_reach: F32 = 16
const finger_reach: F32 = 26
const second_tap_reach: F32 = 10

pub var tool = Tool.secateurs
var pointer: Vec2? = none
var fingers = gestures.Pointers.new()
var reach = mouse_reach
var grip: Grip? = none

// A finger can't hover, so its first tap only previews a move. This is the joint that it chose.
var tapped: Id? = none

// Where the mouse has just cut or notched. It points at nothing until it leaves, so that the result
// isn't hidden by the preview of another move, and a double click doesn't make one.
var cut_at: Vec2? = none

// What the keys have chosen, and not yet made.
var keyed: Offer? = none

live hovered = joint_under(@pointer)
live dragged_to = if @grip?.is_drag == true { @grip?.at } else { none }
live chosen = @grip?.id else @tapped else @hovered

pub live aim = if picture.is_shown { current_aim() } else { none }
pub live is_touching = @tapped is not none and @dragged_to is none
pub live is_keyed = @keyed is not none and @grip is none

task let_go_without_picture {
  run while not picture.is_shown

  let_go()
}

fn joint_under(pixel: Vec2?) -> Id? {
  @tool.target(
    play.limbs,
    play.job,
    viewport.framing.place_under(try pixel),
    @reach * viewport.framing.scale(),
  )
}

// Whether no panel is over the pointer, or over the part of a joint that it's reaching for.
fn is_in_sight(id: Id, pixel: Vec2, cover: Cover) -> Bool {
  limb = play.limbs[find(play.limbs, id) else return false]
  reached = viewport.framing.pixel_over(limb.nearest(viewport.framing.place_under(pixel)))
  not cover.hides(pixel) and not cover.hides(reached)
}

fn current_aim() -> Aim? {
  if @is_keyed {
    return aiming.of_move(plot.garden, play.limbs, (try @keyed).move_with(@tool))
  }

  id = try @chosen
  if @dragged_to is some(pixel) {
    return aiming.of_drag(
      plot.garden,
      play.limbs,
      id,
      viewport.framing.place_under(pixel),
      job: play.job,
    )
  }

  aiming.of_move(plot.garden, play.limbs, @tool.move_at(id))
}

// Time stops while wood is held, and crawls while it's being looked at.
pub fn pace() -> F32 {
  if @aim is none { 1 } else if @grip is not none or @is_touching or @is_keyed { 0 } else { 0.2 }
}

fn pixel_of(event: PointerEvent) -> Vec2 { vec2(F32(event.x), F32(event.y)) }

fn is_still_at_cut(pixel: Vec2) -> Bool { @cut_at is some(cut) and (pixel - cut).length() <= slack }

// A second finger lets go of the wood, and begins a pinch.
pub fn press(event: PointerEvent, cover: Cover) {
  // A press doesn't count as pointing or tapping, so it can't stand in for a preview.
  claim @pointer is none or identical(@pointer, old @pointer)
  claim @tapped is none or @tapped == old @tapped

  if event.button != 0 or not picture.is_shown { return }
  @fingers.press(event)
  if @fingers.count() > 1 { return let_go() }
  @reach = if event.touch { finger_reach } else { mouse_reach }
  at = pixel_of(event)
  if is_still_at_cut(at) { return }
  @grip = if (tapped_again(at) else joint_under(at)) is some(id) and is_in_sight(id, at, cover) {
    Grip { id, start: at, at }
  } else {
    none
  }
}

// A finger is wider than a joint, so a second tap only has to land near the one that's previewed.
// But the middle of the ring always chooses afresh.
fn tapped_again(pixel: Vec2) -> Id? {
  id = try @tapped
  if aiming.is_at_ring(play.job, viewport.framing.place_under(pixel)) { return none }
  limb = play.limbs[try find(play.limbs, id)]
  if limb.distance(viewport.framing.place_under(pixel))
      < second_tap_reach * viewport.framing.scale() {
    id
  } else {
    none
  }
}

pub fn move(event: PointerEvent, cover: Cover) {
  (motion, at) = (@fingers.move(event), pixel_of(event))
  if @grip is some(held) {
    @grip = Grip { ..held, at, is_drag: held.is_drag or (at - held.start).length() > slack }
  } else if motion is some(panning) {
    pan(panning)
  } else if @fingers.count() == 0 and not is_still_at_cut(at) {
    forget_choice()
    is_hidden = if joint_under(at) is some(id) {
      not is_in_sight(id, at, cover)
    } else {
      cover.hides(at)
    }

    (@pointer, @cut_at) = (if is_hidden { none } else { some(at) }, none)
  }
}

pub fn wheel(event: PointerEvent) { pan(gestures.wheel(event, always_zooms: true)) }

fn pan(motion: gestures.Motion) {
  viewport.follow(motion)
  @pointer = none
}

pub fn lift(event: PointerEvent, cover: Cover) {
  // The only move that the pointer makes is the one that was being previewed.
  spec shown = old @aim?.move
  claim before play.make(move) { identical(shown, some(move)) }
  claim play.make.calls.size <= 1

  // No move is made while the garden can't be drawn.
  claim old picture.is_shown or play.make never called

  // The knife never cuts, and the secateurs never notch.
  spec tool_held = old @tool
  claim before play.make(move) { fits(tool_held, move) }

  // A drag never ends in a cut or a notch, whatever else happened while the wood was held.
  spec was_dragged = old @grip?.is_drag == true
  claim before play.make(move) { move is :tie(_, _) | :untie(_) or not was_dragged }

  // A click or a tap never unties.
  claim before play.make(move) { move is not :untie(_) or was_dragged }

  // Wood is only cut or notched if it was being pointed at, or had been tapped.
  spec seen = (old @hovered, old @tapped)
  claim before play.make(move) {
    if move is :cut(id) | :notch(id) { seen.0 == id or seen.1 == id }
  }

  // Nor is it if a panel is in front of it.
  claim before play.make(move) {
    if move is :cut(id) | :notch(id) { last is_in_sight(id) returned true }
  }

  (held, planned, pointed_at, tapped_before) = (@grip, @aim?.move, @hovered, @tapped)
  (is_refused, pointer_before) = (@aim?.intent is some(:refused(_)), @pointer)
  @fingers.lift(event)
  let_go()
  Grip { id, start, is_drag, .. } = held else return

  // The view or the line may have changed since the press.
  if not is_drag and not is_in_sight(id, start, cover) { return }

  // A bud that can't be notched stays chosen, so that the line goes on saying why.
  if is_refused and id == pointed_at and not event.touch {
    @pointer = pointer_before
  } else if is_refused
      or (planned is some(:cut(_) | :notch(_)) and id != pointed_at and id != tapped_before) {
    @tapped = id
  } else if planned is some(move) {
    play.make(move)
    if move is :cut(_) | :notch(_) and not event.touch { @cut_at = pixel_of(event) }
  }
}

spec fn fits(tool_held: Tool, move: Move) -> Bool {
  if tool_held is :knife { move is not :cut(_) } else { move is not :notch(_) }
}

pub fn cancel(event: PointerEvent) {
  @fingers.cancel(event)
  let_go()
}

// The pointer is forgotten too, until it next moves.
pub fn let_go() {
  (@pointer, @grip, @tapped, @keyed) = (none, none, none, none)
}

pub fn forget_choice() { (@tapped, @keyed) = (none, none) }

// The mouse and the keys go on to preview the new tool's move, but a tap or a press starts over.
pub fn change_tool() {
  @tool = if @tool is :knife { :secateurs } else { :knife }
  (@grip, @tapped) = (none, none)

  // The joint in the ground can be notched, but not cut.
  if @keyed == some(:tool_at(play.limbs[0].wood.id)) { @keyed = none }
  (@pointer, @cut_at) = (@pointer else @cut_at, none)
}

pub fn leave() { (@pointer, @cut_at) = (none, none) }

// ## The keys

// The first key only chooses the ringed wood, or else the foot of the tree.
pub fn step(way: Step) {
  if @grip is not none { return }
  if @aim is some(shown) {
    offered = @keyed else :tool_at(play.limbs[shown.place].wood.id)
    @keyed = cursor.step(play.limbs, plot.garden.wires, offered, shown.place, way, @tool)
  } else {
    first = @tool.target(play.limbs, play.job, play.job?.at else Vec2.zero(), 1) else return
    @keyed = :tool_at(first)
  }

  (@pointer, @tapped) = (none, none)
  zoom(1)
}

// Zooms about the wood that's chosen, and brings it toward the middle of the window.
pub fn zoom(factor: F32) {
  viewport.zoom(factor, @aim.map(shown => play.limbs[shown.place].middle()))
}

pub fn confirm() {
  // The keys, too, only make the move that was being previewed.
  spec shown = old @aim?.move
  claim before play.make(made) { identical(shown, some(made)) }
  claim play.make.calls.size <= 1
  claim old picture.is_shown or play.make never called

  spec tool_held = old @tool
  claim before play.make(made) { fits(tool_held, made) }

  planned = @aim?.move else return
  let_go()
  play.make(planned)
}

// The mouse and the fingers. Resting on wood previews a cut or a notch, a click makes it, and a
// drag ties or unties a shoot. A drag on the bare wall, a pinch or the wheel moves the view.
import shading { Vec2, vec2 }
import extra/gestures { Motion }
import ./aim
import ./choice { Grip }
import ./hand
import ./panels { Cover }
import ./picture
import ./play
import ./rules/limbs { find }
import ./rules/tree { Move }
import ./rules/wood { Id }
import ./viewport

// These are in the page's pixels.
const slack: F32 = 7
const second_tap_reach: F32 = 10

var fingers = gestures.Pointers.new()

fn pixel_at(event: PointerEvent) -> Vec2 { vec2(F32(event.x), F32(event.y)) }

// Whether no panel is over the pointer, or over the part of a joint that it's reaching for.
fn is_in_sight(id: Id, pixel: Vec2, cover: Cover) -> Bool {
  limb = play.limbs[find(play.limbs, id) else return false]
  reached = viewport.framing.pixel_over(limb.nearest(viewport.framing.place_under(pixel)))
  not cover.hides(pixel) and not cover.hides(reached)
}

fn is_still_spent(pixel: Vec2) -> Bool {
  hand.choice.mouse is :spent(clicked) and (pixel - clicked).length() <= slack
}

// A second finger lets go of the wood, and begins a pinch.
pub fn press(event: PointerEvent, cover: Cover) {
  // A press doesn't count as pointing or tapping, so it can't stand in for a preview.
  spec was = old hand.choice
  claim hand.choice.pointer() is none or identical(hand.choice.pointer(), was.pointer())
  claim hand.choice.tapped() is none or hand.choice.tapped() == was.tapped()

  if event.button != 0 or not picture.is_shown { return }
  @fingers.press(event)
  if @fingers.count() > 1 { return hand.let_go() }
  hand.set_reach(event.touch)
  at = pixel_at(event)
  if not is_still_spent(at) { hand.choose(:hold(grip_at(at, cover))) }
}

fn grip_at(pixel: Vec2, cover: Cover) -> Grip? {
  id = try (tapped_again(pixel) else hand.joint_under(pixel))
  if is_in_sight(id, pixel, cover) { Grip { id, start: pixel, at: pixel } } else { none }
}

// A finger is wider than a joint, so a second tap only has to land near the one that's previewed.
// But the middle of the ring always chooses afresh.
fn tapped_again(pixel: Vec2) -> Id? {
  (id, at) = (try hand.choice.tapped(), viewport.framing.place_under(pixel))
  if aim.is_at_ring(play.job, at) { return none }
  limb = play.limbs[try find(play.limbs, id)]
  if limb.distance(at) < second_tap_reach * viewport.framing.scale() { id } else { none }
}

pub fn move(event: PointerEvent, cover: Cover) {
  (motion, at) = (@fingers.move(event), pixel_at(event))
  if hand.choice.grip is some(held) {
    is_drag = held.is_drag or (at - held.start).length() > slack
    hand.choose(:hold(Grip { ..held, at, is_drag }))
  } else if motion is some(panning) {
    pan(panning)
  } else if @fingers.count() == 0 and not is_still_spent(at) {
    is_hidden = if hand.joint_under(at) is some(id) {
      not is_in_sight(id, at, cover)
    } else {
      cover.hides(at)
    }

    hand.choose(:point(if is_hidden { none } else { some(at) }))
  }
}

pub fn wheel(event: PointerEvent) { pan(gestures.wheel(event, always_zooms: true)) }

fn pan(motion: Motion) {
  viewport.follow(motion)
  hand.choose(:pan)
}

pub fn leave() { hand.choose(:leave) }

pub fn cancel(event: PointerEvent) {
  @fingers.cancel(event)
  hand.let_go()
}

// ## Lifting

// What a press turns out to have been. A `first_tap` is on wood that had no preview before it.
type Gesture =
  | nothing
  | drag(Move)
  | first_tap(Id)
  | second_tap(Move)
  | click(Move)
  | refused_tap(Id)
  | refused_click

fn gesture_of(event: PointerEvent, cover: Cover) -> Gesture {
  (some(grip), some(shown)) = (hand.choice.grip, hand.aim) else return :nothing
  if grip.is_drag { return :drag(shown.move else return :nothing) }

  // The view or the line may have changed since the press.
  if not is_in_sight(grip.id, grip.start, cover) { return :nothing }

  is_pointed_at = hand.hovered == grip.id
  if not is_pointed_at and hand.choice.tapped() != grip.id { return :first_tap(grip.id) }
  if shown.move is some(move) {
    return if event.touch { :second_tap(move) } else { :click(move) }
  }

  if is_pointed_at and not event.touch { :refused_click } else { :refused_tap(grip.id) }
}

pub fn lift(event: PointerEvent, cover: Cover) {
  // The only move that the pointer makes is the one that was being previewed.
  spec shown = old hand.aim?.move
  claim before play.make(move) { identical(shown, some(move)) }
  claim play.make.calls.size <= 1

  // No move is made while the garden can't be drawn.
  claim old picture.is_shown or play.make never called

  // The knife never cuts, and the secateurs never notch.
  spec tool_held = old hand.tool
  claim before play.make(move) { hand.fits(tool_held, move) }

  // A drag never ends in a cut or a notch, whatever else happened while the wood was held.
  spec was_dragged = old hand.choice.grip?.is_drag == true
  claim before play.make(move) { move is :tie(_, _) | :untie(_) or not was_dragged }

  // A click or a tap never unties.
  claim before play.make(move) { move is not :untie(_) or was_dragged }

  // Wood is only cut or notched if it was being pointed at, or had been tapped.
  spec seen = (old hand.hovered, old hand.choice.tapped())
  claim before play.make(move) {
    if move is :cut(id) | :notch(id) { seen.0 == id or seen.1 == id }
  }

  // Nor is it if a panel is in front of it.
  claim before play.make(move) {
    if move is :cut(id) | :notch(id) { last is_in_sight(id) returned true }
  }

  gesture = gesture_of(event, cover)
  @fingers.lift(event)
  match gesture {
    :nothing => hand.let_go()
    :first_tap(id) => hand.choose(:pin(:tapped(id)))
    :drag(move) | :second_tap(move) => {
      hand.let_go()
      play.make(move)
    }
    :click(move) => {
      hand.choose(:click(pixel_at(event)))
      play.make(move)
    }

    // A bud that can't be notched stays chosen, so that the line goes on saying why.
    :refused_tap(id) => hand.choose(:pin(:tapped(id)))
    :refused_click => hand.choose(:point(hand.choice.pointer()))
  }
}

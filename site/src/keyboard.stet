// The keys that choose wood and make a move. commands.stet says which key is which, and cursor.stet
// where each step goes.
import shading { Vec2 }
import ./cursor { Offer, Step }
import ./hand
import ./picture
import ./play
import ./plot
import ./viewport

pub fn step(way: Step) {
  if hand.choice.grip is not none { return }
  hand.choose(:pin(:keyed(offer_after(way) else return)))
  zoom(1)
}

// The first key only chooses the ringed wood, or else the foot of the tree.
fn offer_after(way: Step) -> Offer? {
  if hand.aim is some(shown) and hand.offer is some(offered) {
    return cursor.step(play.limbs, plot.garden.wires, offered, shown.place, way, hand.tool)
  }

  :tool_at(try hand.tool.target(play.limbs, play.job, play.job?.at else Vec2.zero(), 1))
}

// Zooms about the wood that's chosen, and brings it toward the middle of the window.
pub fn zoom(factor: F32) {
  viewport.zoom(factor, hand.aim.map(shown => play.limbs[shown.place].middle()))
}

pub fn confirm() {
  // The only move that the keys make is the one that was being previewed.
  spec shown = old hand.aim?.move
  claim before play.make(made) { identical(shown, some(made)) }
  claim play.make.calls.size <= 1
  claim old picture.is_shown or play.make never called

  spec tool_held = old hand.tool
  claim before play.make(made) { hand.fits(tool_held, made) }

  planned = hand.aim?.move else return
  hand.let_go()
  play.make(planned)
}

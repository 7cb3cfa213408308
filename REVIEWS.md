# Reviews

## 2027-01-09, of a743f71

I played 76,000 gardens through the rules, with random cuts, ties, untyings, notches and neglect, and then followed the advice. Nothing panicked, each garden that I kept was read back, and every "due" bud woke in time. All filled their wires and stayed filled, except that I stopped twelve thickets early, already full, at 100 jobs in one week. I also checked that pointing at the ring chooses the advised wood, on 1,000 trees of each pattern that were tended from planting for twenty years.

In Chromium I tried the page's proved rules: keys and the help during a drag, Escape, letting go over the toolbar, a slipping finger, a stump, Undo, Redo and reloading. Those all held. I didn't try a real GPU or phone.

### Bugs

**1. Clicking the ring can cut off a trained branch in place of the stray, which no click or tap can cut at its base.**

- **Input:** a lattice that's only ever been tended by the advice: `var g = Garden(:lattice, 129); gardener.tend(edit g, 444)`. Open it with `open_garden(kept: kept.write(g))`, and press Play and Pause. It's June of year 10, 100% filled, with 105 spurs. The line says "Cut out the ringed shoot. No wire needs it". Click the middle of the ring, 30 cm left of the trunk and 51 cm up.
- **Right answer:** the 40 cm stray goes, and the lattice stays full, as it does with J. README.md says that the advice asks only for moves that a player can make, that the wires stay filled, and that no trained wood is cut from a finished pattern.
- **What it did:** it previewed and cut a whole hardened diagonal, "232 cm of wood and 7 pears", leaving 91% and 96 spurs, and the stray. Two taps do the same, and so do Up and X.
- No place within 15 cm of the ring chooses the stray's first joint, to the millimeter, and a touch screen has no J. Cutting the stray one joint farther out leaves a stub, which was ringed again in 124 of the next 144 weeks.
- It happened on 45 of the 1,000 tended lattices, and on 35 of them after they were full. With random slips, it happened in about one garden in twenty, of every pattern, and rarely with a ringed tie or notch too.

**2. The help opens at its bottom, past the instructions.** This is small, and the last session noticed it too.

- **Input:** press Help in a window of 1366 by 768, or on a phone of 390 by 844.
- **Right answer:** it opens at "How to train a pear tree", since that's what the button is for.
- **What it did:** it opened on the list of keys, with the title 379 or 483 pixels above the window. Five of the six paragraphs were wholly out of sight. Even at 1920 by 1080 the title is hidden.

### For the owner to decide

I saw each of these, and each may be meant.

- **A tie that changes nothing still ends Redo.** On a tree with a green, tied shoot, plant a fan and press Undo. Pull the shoot off, think better of it, and drop it back on its own wire. The garden is identical, but Redo is disabled, so what was undone is lost, however many years it had.
- **A tap that slips can untie.** A press becomes a drag after 7 pixels. At 390 by 844, tie the shoot of the ticket's case 1, touch its third joint, and move 8 pixels. Lifting unties it, where a tap would only have previewed a cut. Undo brings it back.
- **One press of Ladder, Fan or Lattice replaces the kept tree, without asking.** Undo brings it back, but not after a reload.

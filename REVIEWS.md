# Reviews

## 2027-01-09, of a743f71

I played 76,000 gardens through the rules, with random cuts, ties, untyings, notches and neglect, and then followed the advice. Nothing panicked, each garden that I kept was read back, and every "due" bud woke in time. All filled their wires and stayed filled, except that I stopped twelve thickets early, already full, at 100 jobs in one week. I also checked that pointing at the ring chooses the advised wood, on 1,000 trees of each pattern that were tended from planting for twenty years.

In Chromium I tried the page's proved rules: keys and the help during a drag, Escape, letting go over the toolbar, a slipping finger, a stump, Undo, Redo and reloading. Those all held. I didn't try a real GPU or phone.

### Bugs

**1. Clicking the ring can cut off a trained branch in place of the stray, which no click or tap can cut at its base.**

- **Input:** a lattice that's only ever been tended by the advice: `var g = Garden(:lattice, 129); gardener.tend(edit g, 444)`. Open it with `open_garden(kept: kept.write(g))`, and press Play and Pause. It's June of year 10, 100% filled, with 105 spurs. The line says "Cut out the ringed shoot. No wire needs it". Click the middle of the ring, 30 cm left of the trunk and 51 cm up.
- **Right answer:** the 40 cm stray goes, and the lattice stays full, as it does with J. README.md says that the advice asks only for moves that a player can make, that the wires stay filled, and that no trained wood is cut from a finished pattern.
- **What it did:** it previewed and cut a whole hardened diagonal, "232 cm of wood and 7 pears", leaving 91% and 96 spurs, and the stray. Two taps do the same, and so do Up and X.
- No place within 15 cm of the ring chooses the stray's first joint, to the millimeter, and a touch screen has no J. Cutting the stray one joint farther out leaves a stub, which was ringed again in 124 of the next 144 weeks.
- It happened on 45 of the 1,000 tended lattices, and on 35 of them after they were full. With random slips, it happened in about one garden in twenty, of every pattern, and rarely with a ringed tie or notch too.

**2. The help opens at its bottom, past the instructions.** This is small, and the last session noticed it too.

- **Input:** press Help in a window of 1366 by 768, or on a phone of 390 by 844.
- **Right answer:** it opens at "How to train a pear tree", since that's what the button is for.
- **What it did:** it opened on the list of keys, with the title 379 or 483 pixels above the window. Five of the six paragraphs were wholly out of sight. Even at 1920 by 1080 the title is hidden.

### For the owner to decide

I saw each of these, and each may be meant.

- **A tie that changes nothing still ends Redo.** On a tree with a green, tied shoot, plant a fan and press Undo. Pull the shoot off, think better of it, and drop it back on its own wire. The garden is identical, but Redo is disabled, so what was undone is lost, however many years it had.
- **A tap that slips can untie.** A press becomes a drag after 7 pixels. At 390 by 844, tie the shoot of the ticket's case 1, touch its third joint, and move 8 pixels. Lifting unties it, where a tap would only have previewed a cut. Undo brings it back.
- **One press of Ladder, Fan or Lattice replaces the kept tree, without asking.** Undo brings it back, but not after a reload.

## 2027-01-09, of 64b0946

I looked where the last review didn't, and didn't retry its two bugs. The code hasn't changed since.

In Chromium I tried a missing and a crashed GPU, phones with touch turned on and room left for the browser's bars, windows from 1 to 9,000 pixels wide, blocked storage, two tabs, keys and double clicks in the help, and thickets of 1,080 joints. In 3,000 random steps by mouse, finger, wheel and key, each move was the one that the line had named, and each reload opened the same garden. The GPU was drawn in software and the phones were emulated.

Through the rules, I played 7,560 gardens with one bad habit each for 3 to 40 years, such as tying every shoot, notching every bud, shearing the tips or using the wrong tool. All were read back after keeping, and the advice then filled them within twelve years, for good. Sixty tended trees were still full and cropping after 300 years.

Below, "the old ladder" is `var g = Garden(:ladder, 4); gardener.tend(edit g, 690)`, stored as `kept.write(g)`. It's July of year 15, 100% filled, with 146 spurs.

### Bugs

**1. With no GPU, a click on the blank page cuts down the kept tree, and that's kept.**

- **Input:** open the old ladder at 1280 by 800, in Chromium with `--disable-gpu`. The page is plain brown, and says "This garden needs a browser with WebGPU." Click the empty page at (640, 600). Then reload, as anyone would to get the picture back. The click does the same if the GPU is lost during play, as it was here after two `Browser.crashGpuProcess`.
- **Right answer:** the tree is still there when the GPU comes back. No wood is drawn, and the page has said that it can't run, so the visitor isn't choosing a cut.
- **What it did:** it cut 1,808 cm of wood and 122 pears, leaving three joints, 1% filled, and kept that at once. Only the panels' text and the cursor gave any sign. Undo works until the reload, and then the fourteen years are gone. A tenth of the window cuts something.

**2. On a short phone, the line hides the whole new tree and the ring that it says to cut at.**

- **Input:** a touch screen of 375 by 553, about what Safari leaves on an iPhone SE. Tap Ladder, Fan or Lattice.
- **Right answer:** the maiden and the ring can be seen. README.md says that a white ring points out the next job, and a test says that on "every phone" the line "covers no wire".
- **What it did:** it said "Cut at the ring, just above where the wires branch", with no tree or ring in sight. The line's panel covers everything below 108 cm, and the maiden is 88 cm tall. It's the same at 360 by 560, and at 320 by 568. Pinching in is the only way to move the view.
- Taps go through the panel. On the old ladder at that size, two taps on the middle of "Time is stopped until you press Play" previewed and then cut the trunk hidden behind it, leaving 0%.
- With touch on, the panel also covers the fan's lowest fork and half the ring at 360 by 640, which is one of that test's own sizes. At 390 by 664 and 393 by 659 it just covers the fork.

### For the owner to decide

I saw each of these, and each may be meant.

- **A forgotten tab overwrites later years, without a word.** Open a kept ladder of year 3 in two tabs, grow it to year 5 in one, and close that. The other still says "This is your tree, as you left it", and a week after Play, year 3 is all that's kept. README.md gives this rule, but the page doesn't.
- **Space replants the tree.** Click Ladder, and go on by the keys, with G and H. The button keeps the focus, so Space, which many would try for a pause, swaps the tree for a new maiden. Undo brings it back, until a reload.
- **The advice never rescues a full tree that has too much tied to it.** For 25 years, follow the advice, but also tie every free shoot to a wire late each October. Then follow only the advice for 26 more. Of 60 such trees, all 100% filled, 50 ended with crops of under 10 pears, where a tended tree has about 90 to 250. No trained wood is cut from a finished pattern, so they stay starved with the head gardener at work.
- **Undo after Redo may not go back to before the move.** Cut the old ladder in July of year 15, press Undo, and let it run to April of year 16. Redo gives the cut tree in July. Undo then goes forward to April of year 16, where README.md says "just before the visitor's last move". Nothing is lost by it.

# Pear Tree on Wires

Train a pear tree flat against a garden wall, using only cuts, ties and notches. It's written in Stet and drawn by WebGPU. A year takes about fifty seconds, from blossom through the harvest to snow.

The page opens on a ladder that the head gardener has tended for five years. Watch, meddle with it, or plant a ladder, fan or lattice of your own.

- **Point at any wood** to see the signal that runs down from the tips, what a cut there would take, and which buds it would wake. **Click** to cut. On a touch screen, tap twice.
- **Drag a green shoot onto a wire** to tie it. The tie guides it for the rest of that summer, and it hardens in November.
- **Drag it clear of the wires** to untie it, at any time until then. Escape or a second finger lets go of any drag with no move made.
- **Notch,** or N, changes the secateurs for a knife until it's pressed again. Clicks, taps and X then notch a bud, and never cut. Dragging still ties and unties, and J does the ringed job with either tool.
- A white ring points out the next job, and the line below says why. The head gardener will do the jobs if asked, and the line then explains only the cuts that take hardened, trained wood.
- **With the keys,** the arrows choose wood, T tries a green shoot on each wire and then, if it's tied, off its own, and X makes the move that's shown.
- Pause, hurry, zoom, undo a move, which turns the calendar back too, or redo it. `?` lists the keys.

The view draws back to show any wood that outgrows the wires.

While the GPU is missing or lost, time stands still, any preview or drag ends, and no click, tap, key or button works but Help. When the picture comes back, play goes on as it was.

To run it:

    stet run     # serves it at http://127.0.0.1:8080
    stet prove   # proves the claims
    stet test    # takes about twenty minutes, since the page's tests draw in software

## Choosing wood

The pointer takes the nearest joint. But with the tool that the job needs, the middle of the ring, for 3 cm around, always takes the ringed wood, and so does the first arrow key. A tap there is never a second tap on other wood. Where wires fork or cross, the ringed shoot goes to the job's wire if it's held within 3 cm of that. So a job that's done at the ring is the move that J would make.

Where two joints lie exactly on each other, the pointer takes the ringed one, or if neither is ringed, the one that carries less wood. The other can only be chosen by the keys. After a click has cut or notched, the mouse chooses nothing until it has moved off, even at a ring, so that a double click makes one move.

Nothing is chosen by a click or a tap on a panel, or by one beside it that reaches for wood behind it. Zoom in and drag the wall to bring such wood out. A pinch, a drag of the wall and the wheel still work over the date, the sap and the line.

## On a phone

From 320 by 550 upright, or 568 by 320 on its side, the panels leave the whole pattern clear when it's zoomed right out, from the ground to the top of its wires. The picture moves up or down if it has to, and it's only drawn smaller for that on a phone that's on its side. The top of a very tall shoot can still be behind the date and the sap. The line keeps one size, so the tree stays still as its words change. A short phone has smaller panels, and the shortest leave out the title, the year's bar and the sap's total.

## Keeping the tree

From the visitor's first move or planting, the browser keeps their garden, and keeps up with every move, week, Undo and Redo. The page then opens on it, in the week that it was left, with time stopped, the head gardener dismissed, and nothing to undo or redo. Someone who has only watched gets the opening tree, and watching it never replaces a kept garden.

- **One garden is kept.** With two tabs, it's the one that changed last. Neither tab's tree changes because of the other.
- If what's kept can't be read, or breaks the rules below, the page says so and shows the opening tree. The next move or planting replaces what was kept.
- If the browser won't keep the garden, the page says so once, and play goes on. It tries again at each change, and until that works, a reload opens whatever was kept before.
- Only the garden on show is kept, so one that's been undone is lost if the page is closed before Redo. A browser that's killed can lose its last minute.

Planting asks first if it would replace the visitor's own tree in its year 2 or later. Time stands still while it asks, and Space, Enter or Escape keeps the tree, with its Undo and Redo. The opening tree is the visitor's own once they've made a move on it, or come back to it by Undo. A first-year tree, or an opening tree that's only been watched, is replaced at once.

Undo goes back to just before the visitor's last move or planting, for the last 50 of them. Redo brings back the garden as it stood when Undo was pressed, until the next move or planting. Passing weeks and the head gardener's jobs don't end that. After a Redo, Undo goes to the garden as it stood when Redo was pressed. That's later than the move if weeks had passed since the first Undo. Both end any preview, stop time and dismiss the head gardener. Only planting, Undo, Redo and opening the page swap the garden for another, and none of them is praised for filling every wire.

From the harvest until the snow, the basket holds that year's pears, however the week was come to. Those that were watched on the tree take three weeks to be picked.

## How the tree works

Wood grows in joints of 8 cm, each with one bud. Every tip sends a signal toward the root, louder the more upright it is. Signals add up where branches meet, and fade by a twentieth along each joint. A bud that wakes becomes a tip itself, so a cut wakes the nearest few and they keep the rest asleep. Young buds wake easily, most old ones don't, and each spring a few are restless.

Upright shoots drink more than twice as much sap as level ones. Wood that hardens at 40° or more from upright may make a spur, which flowers and fruits, and sends a small signal too. A tip rests at the end of its wire. Half of each year's reserve is carried into the next, and a thicket that's never pruned starves itself.

## Untying

A green, tied branch that's let go of where no tie is offered comes off its wire, from where it was first tied to that wire out to its tip, wherever it was held. It takes the shape that a free shoot would grow from there, fills no wire, grows on freely and can be tied again. Its side shoots move with it, and keep their own ties. A shoot that has taken over at a cut end, and is tied to the same wire, is part of the branch and comes off too. A shoot that isn't tied springs back, and no move is made. Untying is a move like any other for Undo, Redo and keeping the tree. The advice never asks for it.

**Only green wood comes off a wire,** since hardened wood is never repositioned. So on an older branch, this year's growth comes off, and the hardened part keeps its place and its ties, and still fills its wire. Dragging the hardened part makes no move, and the line says why.

## Notching and summer pruning

A sleeping bud on hardened wood can be notched in any week, unless it's notched already. It then hears a twentieth of its signal, rounded down, and the signal that passes on toward the root isn't weakened. A notch that wakes nothing is allowed. It heals as November begins, or when its bud's shoot is cut off, so one that's made in winter lasts through the next summer.

In July or August, cutting a green side shoot off at its base leaves a fruit bud on the joint that it grew from. The cut must take at least 24 cm, and that joint must be hardened, lean by 40° or more, and have no spur or fruit bud. A fruit bud sends no signal, and becomes a spur as November begins. On the wood, a notch is orange and a fruit bud is pink. A garden that was kept before there were notches and fruit buds opens with none.

## The advice

Whatever cuts, ties, untyings, notches or neglect came before, following the advice fills every wire within twenty years, and they then stay filled. It asks only for moves that a player can make, asks for a notch only if the bud will wake, and never says that no wire needs a shoot that's the way to fill one.

A wire is filled from its start outward. Where its wood has stopped, the advice ties in a shoot from nearby, or takes back one that went to the wrong wire and is still soft. Failing that, it notches a bud that would serve the wire, sooner than give up trained wood or wait. Only if no notch would wake one does it ask for the cut that wakes a bud there at the least cost in trained wood, and the line below says why. But if a restless bud is due to wake there by itself, it says so and waits. It looks a year ahead for each 32 cm of trained wood that this would save, and five years at most. If the line says that a bud "is due to wake in year N", and the advice is followed, the bud wakes by the end of that year, unless the wire gets a shoot sooner. Where other growth could still keep it asleep, the line says only that it "may wake", and the advice cuts after all if that hope is lost. Either wait ends as soon as a notch would do, which is usually the next spring.

There's one exception. A newly planted maiden is still headed back by a cut, though notches could wake its first branches. Its stem comes from the nursery, and the cut is the game's first lesson.

While any wire is unfilled, it also cuts out hardened wood that was tied where it adds nothing, or that leaves a gap or a growing end behind it on its wire. Such a branch is kept if it alone fills half the wire, unless more than two branches stop short, since their sprouting would starve the rest. No trained wood is cut from a finished pattern, so the advice doesn't thin a full tree that's starved by too much tied wood.

Once every wire is filled, it builds spurs. Each May it notches up to four buds on the barest leaning, trained wood. It lets those shoots and any others that could make a spur grow until July, and then prunes them, or in August if they're short of 24 cm till then. The line says why it's waiting. It also says when the ringed job needs the other tool.

## The rules that it keeps

The proofs are about the tree, and the moves that are made on it. What the picture and the line show is only tested, and so is which wood the pointer or a key chooses, except as it says below.

These are proved of every cut, tie, untying and notch, and of every week:

- **A bud wakes only when the signal that it hears is below its threshold,** and no bud sleeps through such a signal. It hears exactly what the tips, woken buds and spurs ahead of it send, or a twentieth of that if it's notched. A woken bud stays awake until it grows or is cut off. A threshold changes only with the new year, or where a side shoot is cut off. What it changes to is only tested.
- **The preview uses that same rule.** It lists exactly the sleeping buds whose signal would be below their threshold, and making the move gives exactly the tree that was previewed.
- **A notch changes what its own bud hears, and nothing else unless that bud wakes.** Even then it wakes no other bud, and weakens no signal. Only a sleeping bud on hardened wood can be notched, and the notch lasts until November begins or its shoot is cut off.
- **Untying adds and removes no wood, fruit or sap.** It takes the ties off a green joint and the rest of its branch on that wire, and no others. Wood that's hardened or was free keeps its heading, and every pear and tip keeps its own sap. Where the branch begins, the shape that it springs into, and that other green, tied shoots stay along their wires, are only tested.
- **A fruit bud only comes from a cut whose preview promised it.** That's exactly a July or August cut of a green side shoot of 24 cm or more, at its base, from a hardened, leaning joint with no spur.
- **A spur only appears as November begins,** on wood that hardens then or has a fruit bud, and every fruit bud becomes one. Which hardening wood is lucky is only tested.
- **Each year's sap is divided exactly among shoots, fruit and reserve.** Those three and what's still to rise always add up to the year's total, and nothing is left to rise when growth stops in September. The shoots and pears gain exactly what's counted as theirs each week, and get no sap in any other way. The size of the year's total, and that the weekly shares are fair, are only tested.
- **Only a cut removes wood,** and it takes just the joint that was chosen and what that carries. The rest keeps its headings, ties, fruit and sap. The joint in the ground can't be cut.
- **Hardened wood is never repositioned.** Nothing softens it, changes its heading or moves it to another parent, and it only stands on other hardened wood. Working out its place on the wall from those headings is only tested.
- **All soft wood hardens as November begins,** and none does at any other time. None is soft from then until growth begins.
- **Only hardened wood that leans by 40° or more bears fruit,** and the rate that's set for a growing tip never rises as it leans further. That level wood does fruit, and that upright shoots do outgrow it, is only tested.
- **The tree always has a tip or a woken bud,** however it's cut. That tip may be one that's resting.

This is proved of opening a kept garden, whatever the browser holds:

- **It's refused, or it keeps the rules.** Its sap adds up, with none left to rise from September. No bud sleeps through too weak a signal. Hard wood stands only on hard wood, and none is soft in winter. Only hard, leaning wood has fruit or a fruit bud, only hard wood is notched, and no two joints have one number.

It's only tested that a real garden is accepted, and opens just as it was left. Some other refusals are only tested too: pears, fruit buds or sap out of season, a notch under a hardened shoot, a foot that has moved, and sizes that no tree reaches, such as over 2,000 joints.

These are proved of the page, by Stet's experimental model of one:

- **The page's moves and weeks go by the rules above.** A move gives the tree that its preview gives, whether it's the visitor's or the head gardener's. A week loses no wood, moves none that's hardened, and wakes buds only by their signal.
- **Lifting the pointer, or pressing X, makes no move but the one being previewed,** and makes it once at most.
- **A click or a tap only cuts or notches wood that was already pointed at or tapped, and never unties.**
- **A click or a tap only cuts or notches wood that has just been checked for a panel in front of it.** Finding where the panels are, and what they hide, is only tested.
- **At the middle of a ring for a cut or a notch, the job's tool finds the job's own joint,** however the wood lies. That the pointer and the first arrow key go by this, and the same rule for a tie, are only tested.
- **A drag never cuts or notches,** and only offers untying for green, tied wood.
- **With the knife in hand, the pointer and X never cut,** and without it they never notch.
- **A drag or a notch that would make no move lists no bud as waking.**
- **No button's or key's command changes the garden, unless it's for a move, a planting, Undo or Redo.** Nothing plants, undoes or redoes but the command for just that, or a yes to planting.
- **No click, tap, key or button changes the garden while the GPU is missing or lost.** That the page notices the loss, and that time then stands still, are only tested.
- **Planting never replaces the visitor's own tree after its first year, but by the command for a yes,** and that plants just the pattern that was asked about. That only the question's own button gives that command, and that a tree becomes the visitor's own when it should, are only tested.
- **The clock makes no move once the head gardener is dismissed.**
- **Praise only comes from a move or from the clock.** That it's for filling the last wire, and never follows Undo or Redo, is only tested.

These say what can't happen. It's only tested that each click, drag, button and key does its own job, that a double click cuts once, and that Escape or a second finger cancels a drag. A click or a tap that slips by over 7 pixels counts as a drag, and so can tie or untie.

Planting, Undo and Redo swap the whole garden for another, so the rules about change don't apply across them. Only plot.stet can write the garden, but no claim would stop new code there from swapping it at the wrong time: along with a move or another swap, from the pointer or the clock, or behind a new button that gave no command. A test presses every button and every letter, to catch the last of those.

Everything else is only tested: which wood a tie bends and how far it reaches, the score and the harvest, what Undo and Redo restore, when a garden is kept, how the panels fit a phone, where the help opens, and the advice.

Of the advice, only the limit on how far it looks for a restless bud is proved. Tests follow it after random slips, at one job a week, two, or all at once. They make each job's move as J does, and another checks that the ring gives the same move at every job for twenty years. Each year that the line calls due is checked against what then happens. Since a notch ends most waits early, some trees are also followed with the advice's notches left out. Their buds mostly wake by themselves in the very year that was given, and one that only a stray keeps asleep in that year isn't given up on.

Most of the page's tests open it with a GPU, and the rest stand in for one. They read its text, and look in the picture for the wall, wires, wood, leaves, blossom, pears, notches, fruit buds, prunings, signal and preview, including an untied shoot's. No test looks for the bees, the butterflies or the falling snow.

The rules are checked at run time only on a kept garden, as it's read. No proof says that the page can't hang or panic, so an index or a sum that the compiler couldn't prove safe is checked as it runs.

## The code

It's all in site/src.

- **rules/** has no drawing. Start with joint.stet, which has the signal, and laws.stet, which says what any change must keep. garden.stet passes the weeks, and kept.stet writes a garden as text and reads it back. front.stet finds how far each wire is filled, gardener.stet chooses the routine jobs, repair.stet takes over where those can't go on, and spurs.stet once the wires are filled. old_ladder.json is a garden that an earlier version kept, for the tests.
- **scene/** draws. pose.stet follows the rules' whole joints smoothly, and there are no images, since each shape is cut out of a quad by its shader.
- **The rest** is the page: plot.stet has the garden and its history, keeping.stet the browser's storage, picture.stet the GPU's comings and goings, play.stet the clock, commands.stet the buttons and keys, hand.stet and aim.stet the pointer, cursor.stet the arrow keys, panels.stet what the panels hide, and words.stet the hints.

The page uses Stet's look, icons, dialog, tooltips, toasts and shortcuts, with extra/undo and extra/gestures. It leaves extra/zoomable, which moves an element, since here the GPU has to redraw the garden at each zoom. It uses `Storage` and not `storage.slot`, since a slot follows the other tabs. saved/ records the kept garden's layout, so run `stet accept` after changing that.

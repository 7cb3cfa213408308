# Pear Tree on Wires

This is a garden in a web page, where you train a pear tree flat against a wall, in the shape of a ladder, a fan or a lattice. It's for learning how each growing tip holds back the buds below it. A real tree takes years to show a mistake, but here a year takes about fifty seconds, and every move is previewed before you make it. It's written in Stet, and drawn by WebGPU.

Read on for [how to start](#starting), [the rules](#the-rules), [what's proved and what's only tested](#whats-proved-and-whats-only-tested), and [a map of the code](#the-code).

## Starting

You need Stet, and a browser that has WebGPU.

    stet run     # serves the page at http://127.0.0.1:8080
    stet prove   # proves the claims
    stet test    # takes about twenty minutes, since the page's tests draw in software

The page opens on a ladder that the head gardener has tended for five years. You can watch it, meddle with it, or plant your own. A white ring points out the next job, and the line of text above the buttons says why it's wanted.

1. Press **Ladder**, and say yes if the page asks. You get a *maiden*, which is a year-old tree with one straight stem. Each maiden grows a little differently.
2. Point at the ring. The line says that a cut there takes 24 cm of wood, and wakes 3 or 4 buds.
3. Click, or tap twice on a touch screen. You've *headed back* the maiden, which means cutting off its top so that it branches. Time now starts.
4. Move the pointer off the tree, and press **Pause** when the date says June. The line says "Drag the ringed shoot back onto its wire." Drag it onto the upright wire, where the spark runs, and let go.
5. The line says "Drag the ringed shoot onto the bare wire beside it." Tie that shoot to the lowest wire on the right, and the next ringed shoot to the lowest on the left.
6. Press **Play** and keep following the ring, or press **Head gardener** too, and have the jobs done for you.

## The rules

### How the tree grows

Wood grows in *joints* of 8 cm, each with one bud. New wood is *green*, or soft, and it all hardens as November begins. Wood that has hardened on a wire is *trained*. Wood *leans* if it's 40° or more from upright.

Every tip sends a signal toward the root, which is louder the more upright the tip is. Signals add up where branches meet, and fade by a twentieth along each joint. A bud wakes when it hears less than its threshold. It then becomes a tip itself, so a cut wakes the nearest few buds, and they keep the rest asleep. Young buds wake easily, most old ones don't, and each spring a few are restless.

Upright shoots drink more than twice as much sap as level ones, and a tip rests at the end of its wire. Leaning wood may make a *spur* as it hardens. That's a stubby shoot which flowers, fruits and sends a small signal. Half of each year's reserve of sap is carried into the next, and a thicket that's never pruned starves itself.

From the harvest until the snow, the basket holds that year's pears, however the week was come to. Pears that were watched on the tree take three weeks to be picked.

### The four moves

**To cut,** click any wood but the joint in the ground. Pointing at it first shows the signal, what would fall and which buds would wake. In July or August, cutting a green side shoot off at its base leaves a pink *fruit bud* on the joint that it grew from. The cut must take at least 24 cm, and that joint must be hardened, lean, and have no spur or fruit bud. A fruit bud sends no signal, and becomes a spur as November begins.

**To tie,** drag a green shoot onto a wire. The tie guides it for the rest of that summer.

**To untie,** drag a green, tied branch to where no tie is offered, and let go. Wherever it was held, it comes off from where it was first tied to that wire out to its tip. That includes a shoot on the same wire that has taken over at a cut end. It takes a free shoot's shape, fills no wire, grows on freely and can be tied again. Its side shoots move with it, and keep their own ties. Hardened wood is never repositioned, so an older branch's hardened part keeps its place and its ties, and still fills its wire. Dragging hardened wood makes no move, and the line says why. A shoot that isn't tied just springs back.

**To notch,** press Notch or N, which changes the secateurs for a knife until it's pressed again. Clicks, taps and X then notch and never cut, but drags work as before. A sleeping bud on hardened wood can be notched in any week, even if that wakes nothing, unless it's notched already. The notch is orange. Its bud hears a twentieth of its signal, rounded down, while the signal that passes on toward the root isn't weakened. A notch heals as November begins, or when its bud's shoot is cut off, so one that's made in winter lasts through the next summer.

### The controls

- **The pointer** takes the nearest joint. Where two lie exactly on each other, it takes the ringed one, or else the one that carries less wood, and only the keys can choose the other.
- **The middle of the ring,** for 3 cm around, always takes the ringed wood if the job's tool is in hand, and so does the first arrow key. A tap there is never a second tap on other wood. Where wires fork or cross, the ringed shoot goes to the job's wire if it's held within 3 cm of that. So a job that's done at the ring is the move that J would make.
- **A finger** previews a move with one tap, and makes it with a second.
- **A click or a tap that slips** by over 7 pixels counts as a drag, and so can tie or untie. Escape or a second finger ends any drag with no move made.
- **A double click** makes one move. After a cut or a notch, the mouse chooses nothing until it has moved off, even at a ring.
- **The keys** are listed by `?`. The arrows choose wood, T tries a green shoot on each wire and then, if it's tied, off its own, and X makes the move that's shown. J does the ringed job with either tool.
- **A panel** stops any click or tap that's on it, or that reaches from beside it for wood behind it. Zoom in and drag the wall to bring such wood out. A pinch, a drag of the wall and the wheel still work over the date, the sap and the line.

You can pause, hurry and zoom, and the view draws back to show any wood that outgrows the wires. While the GPU is missing or lost, time stands still, any preview or drag ends, and no click, tap, key or button works but Help. When the picture comes back, play goes on as it was.

### Planting, Undo and Redo

Planting asks first if it would replace your own tree in its year 2 or later, and otherwise plants at once. The opening tree becomes your own once you've made a move on it, or come back to it by Undo. Time stands still during the question, and Space, Enter or Escape keeps the tree, with its Undo and Redo.

Undo turns the tree and the calendar back to just before your last move or planting, for the last 50 of them. Redo brings back the garden as it stood when Undo was pressed. Only your next move or planting ends that offer, and passing weeks and the head gardener's jobs don't. After a Redo, Undo goes to the garden as it stood when Redo was pressed, which is later than the move if weeks had passed since the first Undo. Both buttons end any preview, stop time and dismiss the head gardener.

Only planting, Undo, Redo and opening the page swap the garden for another, and none of them is praised for filling every wire.

### Keeping your garden

From your first move or planting, the browser keeps the garden on show, and keeps up with every move, week, Undo and Redo. The page then opens on it in the week that it was left, with time stopped, the head gardener dismissed, and nothing to undo or redo. If you've only watched, you get the opening tree, and watching that never replaces a kept garden.

- Only one garden is kept, so one that's been undone is lost if the page is closed before Redo. With two tabs, the one that changed last is kept, and neither changes the other's tree.
- If what's kept can't be read, or breaks the rules, the page says so and shows the opening tree. Your next move or planting replaces what was kept.
- If the browser won't keep the garden, the page says so once, and play goes on. It tries again at each change, and until that works, a reload opens whatever was kept before. A browser that's killed can lose its last minute.
- A garden that was kept before there were notches and fruit buds opens with none.

### The advice

Whatever moves or neglect came before, following the advice fills every wire within twenty years, and they then stay filled. It asks only for moves that a player can make, never for an untying, and for a notch only if the bud will wake. It never says that no wire needs a shoot that's the way to fill one. The line says why it's waiting, and when a job needs the other tool. While the head gardener does the jobs, the only ones that it explains are cuts of trained wood.

A wire is filled from its start outward. Where its wood has stopped, the advice tries these in turn:

1. It ties in a shoot from nearby, or takes back a green one that went to the wrong wire.
2. It notches a bud that would serve the wire, sooner than give up tied wood or wait. The one exception is a new maiden, which is headed back though notches could wake its first branches, since that cut is the game's first lesson.
3. It waits, if a restless bud should wake there by itself. It looks a year ahead for each 32 cm of tied wood that this would save, and five years at most. If the line says that a bud "is due to wake in year N", and the advice is followed, the bud wakes by the end of that year, unless the wire gets a shoot sooner. Where other growth could still keep it asleep, the line says only that it "may wake", and that hope can be lost. Either wait ends as soon as a notch would do, which is usually the next spring.
4. It asks for the cut that wakes a bud there at the least cost in tied wood.

While any wire is unfilled, it also cuts out trained wood that adds nothing, or that leaves a gap or a growing end behind it on its wire. Such a branch is kept if it alone fills half the wire, unless more than two branches stop short, since their sprouting would starve the rest. No tied wood is cut from a finished pattern, even if the tree is starved by having too much.

Once every wire is filled, it builds spurs. Each May it notches up to four buds on the barest leaning, trained wood. It lets their shoots, and any others that could make a spur, grow until July. It prunes them then, or in August if they're short of 24 cm till then.

### On a phone

From 320 by 550 pixels upright, or 568 by 320 on its side, the panels leave the whole pattern clear when it's zoomed right out, from the ground to the top of its wires. The picture moves up or down if it has to, and it's only drawn smaller for that on a phone that's on its side. The top of a very tall shoot can still be behind the date and the sap. The line keeps one size, so the tree stays still as its words change. A short phone has smaller panels, and the shortest leave out the title, the year's bar and the sap's total.

## What's proved and what's only tested

A rule that isn't in a Proved column below is only tested. That takes in what the picture and the line show, which wood a tie bends and how far it reaches, the score and the harvest, when a garden is kept, how the panels fit a phone, and where the help opens.

No proof says that the page can't hang or panic, so an index or a sum that the compiler couldn't prove safe is checked as it runs. The rules themselves are checked at run time only on a kept garden, as it's read.

### The tree

These hold of every move and every week. They don't apply across a swap of the whole garden.

| Subject | Proved | Only tested |
|-|-|-|
| Waking | A bud wakes only when it hears less than its threshold, and none sleeps through such a signal. It hears exactly what the tips, woken buds and spurs ahead of it send, or a twentieth of that if it's notched. It stays awake until it grows or is cut off. A threshold changes only with the new year, or where a side shoot is cut off. | What a threshold changes to is only tested. |
| Previews | A preview lists exactly the sleeping buds that would hear less than their threshold, and the move gives exactly the tree that was previewed. | |
| Cutting | Only a cut removes wood, and it takes just the chosen joint and what that carries. The rest keeps its headings, ties, fruit and sap. The joint in the ground can't be cut, and the tree always has a woken bud or a tip, though that may be resting. | |
| Untying | It adds and removes no wood, fruit or sap. It takes the ties off a green joint and the rest of its branch on that wire, and no others. Wood that's hardened or was free keeps its heading, and every pear and tip keeps its own sap. | Where the branch begins, the shape that it springs into, and that other green, tied shoots stay along their wires, are only tested. |
| Notching | A notch changes what its own bud hears, and nothing else unless that bud wakes. Even then it wakes no other bud, and weakens no signal. Only a sleeping bud on hardened wood can be notched, and the notch lasts until November begins or its shoot is cut off. | |
| Hardening | All green wood hardens as November begins, none does at any other time, and none is green from then until growth begins. Nothing softens hardened wood, changes its heading or moves it to another parent, and it only stands on other hardened wood. | Working out its place on the wall from those headings is only tested. |
| Fruit buds | One comes from just the summer cut that's described above, and only if the preview promised it. | |
| Spurs | One only appears as November begins, on wood that hardens then or has a fruit bud, and every fruit bud becomes one. | Which hardening wood is lucky is only tested. |
| Leaning | Only hardened, leaning wood bears fruit, and the rate that's set for a growing tip never rises as it leans further. | That level wood does fruit, and that upright shoots do outgrow it, is only tested. |
| Sap | The shoots, the fruit, the reserve and what's still to rise always add up to the year's total, and nothing is left to rise when growth stops in September. The shoots and pears gain exactly what's counted as theirs each week, and get no sap in any other way. | The size of the total, and that the weekly shares are fair, are only tested. |

### A kept garden, and the advice

| Subject | Proved | Only tested |
|-|-|-|
| Opening a garden | Whatever the browser holds, it's refused or it keeps these rules. Its sap adds up, with none left to rise from September. No bud sleeps through too weak a signal. Hardened wood stands only on hardened wood, and none is green in winter. Only hardened wood is notched, only hardened, leaning wood has fruit or a fruit bud, and no two joints have one number. | Tests show that a real garden opens just as it was left. They also show the refusal of pears, fruit buds or sap out of season, a notch under a hardened shoot, a foot that has moved, and sizes that no tree reaches, such as over 2,000 joints. |
| The advice | It looks no farther ahead for a restless bud than its limit. | All the rest is only tested. |

### The page

These proofs rest on Stet's experimental model of a page, and they say what can't happen. It's only tested that each click, drag, button and key does its own job.

| Subject | Proved | Only tested |
|-|-|-|
| Moves and weeks | A move gives the tree that its preview gives, whether it's yours or the head gardener's. A week loses no wood, moves none that's hardened, and wakes buds only by their signal. The clock makes no move once the head gardener is dismissed. | |
| Making a move | Lifting the pointer, or pressing X, makes no move but the one being previewed, and makes it once at most. Neither cuts with the knife in hand, or notches without it. | Which wood is chosen, and that a double click cuts once, are only tested. |
| Clicks and taps | They never untie. They only cut or notch wood that was already pointed at or tapped, and that has just been checked for a panel in front of it. | Finding where the panels are, and what they hide, is only tested. |
| Drags | A drag never cuts or notches, and only offers untying for green, tied wood. A drag or a notch that would make no move lists no bud as waking. | That Escape or a second finger cancels a drag is only tested. |
| The ring | At the middle of a ring for a cut or a notch, the job's tool finds the job's own joint, however the wood lies. | That the pointer and the first arrow key go by this, and the same rule for a tie, are only tested. |
| Buttons and keys | No command changes the garden, unless it's for a move, a planting, Undo or Redo. Nothing plants, undoes or redoes but the command for just that, or a yes to planting. | What Undo and Redo restore is only tested. |
| Planting | It never replaces your own tree after its first year, but by the command for a yes, and that plants just the pattern that was asked about. | That only the question's own button gives that command, and that a tree becomes your own when it should, are only tested. |
| No GPU | No click, tap, key or button changes the garden while the GPU is missing or lost. | That the page notices the loss, and that time then stands still, are only tested. |
| Praise | It only comes from a move or from the clock. | That it's for filling the last wire, and never follows Undo or Redo, is only tested. |

Only plot.stet can write the garden. But no claim would stop new code there from swapping it at the wrong time: along with a move or another swap, from the pointer or the clock, or behind a new button that gave no command. A test presses every button and every letter, to catch the last of those.

### How it's tested

The advice is followed after random slips, at one job a week, two, or all at once. Each job's move is made as J makes it, and another test checks that the ring gives the same move for twenty years. Each year that the line calls due is checked against what then happens. Since a notch ends most waits early, some trees are also followed without the advice's notches. Their buds mostly wake by themselves in the very year that was given, and one that only a stray keeps asleep that year isn't given up on.

Most of the page's tests open it with a GPU, and the rest stand in for one. They read its text, and look in the picture for the wall, wires, wood, leaves, blossom, pears, notches, fruit buds, prunings, signal and previews. No test looks for the bees, the butterflies or the falling snow. The example under Starting is played on the page, and its moves are checked on all 10,000 maidens that can be planted.

## The code

The program is in site/src, and its layout is in site/style.css. Start with rules/joint.stet, and then rules/laws.stet.

| Part | Files |
|-|-|
| The tree, in rules/ | joint.stet has the signal and the moves, and laws.stet says what any change must keep. garden.stet passes the weeks, limbs.stet lays a tree out as a list, and kept.stet writes a garden as text and reads it back. |
| The advice, in rules/ | gardener.stet puts the jobs in order. They come from routine.stet, from repair.stet where the routine can't go on, from spurs.stet and from clearing.stet. Those all read survey.stet and give the types in job.stet. front.stet finds how far each wire is filled. |
| The picture, in scene/ | scene.stet draws a frame, and pose.stet follows the rules' whole joints smoothly. There are no images, since each shape is cut out of a quad by its shader. |
| The page's state | app.stet puts the page together. plot.stet has the garden and its history, keeping.stet the browser's storage, play.stet the clock, picture.stet the GPU's comings and goings, and viewport.stet the pan and zoom. |
| Choosing a move | pointer.stet hears the mouse and the fingers, and keyboard.stet the keys, whose steps are in cursor.stet. hand.stet holds the tool and what's chosen, choice.stet says what ends a choice, and aim.stet works out the preview. |
| The panels | commands.stet has the dialogs and what each button and key does, and toolbar.stet draws the buttons. panels.stet has the date, the sap and what the panels hide. hint.stet chooses the line from words.stet. |
| The tests | Most sit beside the file that they test. advice.tests judges the advice as a player would, and rules/untying.tests has untying. Shared gardens are in rules/gardens.tests, random slips in rules/meddling.tests, and steps on the page in helpers.tests. rules/old_ladder.json is a garden that an earlier version kept. |

Some code looks repeated, and has to stay so. laws.stet, the models in limbs.tests, the judging in advice.tests and the tests' own sums for pixels must never be merged with the code that they check.

The page uses Stet's look, icons, dialog, tooltips, toasts and shortcuts, with extra/undo and extra/gestures. It leaves extra/zoomable, which moves an element, since here the GPU has to redraw the garden at each zoom. It uses `Storage` and not `storage.slot`, since a slot follows the other tabs. saved/ records the kept garden's layout, so run `stet accept` after changing that.

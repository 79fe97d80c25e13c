# The Plank and Its Knots

A cherry tree grows for forty years, cut open down the middle. Each year wraps it in a new sleeve of wood, and the grain flows around every limb. At harvest the trunk is sawn into boards, which turn face on, hang on the wall and are oiled. Their flames are slices through the rings that you grew.

- **Tap a limb** to saw it off, or a snapped stub to saw it back. You lose any leaves that it has, but the wood that closes over the stub is clear. The lens names the limb that you point at, or the last that was touched or sawn, and shows its knot.
- **Harvest** when you like, or wait for year 40. The ledger compares your price with the same tree's unpruned, and with an old forester's.
- **Tap a board** to see it close up, with its grade, its price and its knots. **Choose a knot** to see its limb in the trunk, and to move that limb's cut.
- **Open the plan** to set, move or remove any cut, or to take the forester's. A limb that awaits a cut wears a blue ribbon. **Undo** takes a change back.
- **Slide the years** to see the tree at any age. Scroll or pinch to zoom.
- **With a keyboard,** `k` and `j` choose a limb or a board, and `s` taps it. Tab reaches a board's knots, `l` opens the plan, and `u` undoes. Press `?` for the other keys.

It's written in Stet, and needs a browser that has WebGPU.

    stet run      # serves it on port 8080
    stet prove    # proves the rules
    stet test     # takes a few minutes, since it draws on a software GPU

## The plan

Limbs are numbered from 1 at the ground. The plan gives each limb one year from 6 to 40, or no cut.

- The tree and its boards depend only on the seed, the plan and the year. In any year, the cuts of that year and earlier have been made.
- A cut whose limb hasn't sprouted is made in the year that it sprouts. One whose limb has snapped saws back the stub, in the year that you asked for.
- The saw never lengthens a stub. Once the trunk has buried so much of a snapped one that less stands out than the saw would leave, it's too short to saw. A tap does nothing, Prune lowest passes over it, and a cut is too late. A cut that waits or is too late keeps the year that you asked for.
- A limb has one cut, so a sawn stub can't be sawn again. A limb that snapped and was then sawn keeps both years.
- Sawing a snapped stub changes no year's leaves, and no other limb. A plan whose cuts all come before their limbs snap gives the tree and the boards that it gave before stubs could be sawn.
- Changing one limb's cut alters no other entry, and no ring up to the earlier of its old and new years. It leaves you in the same year and place.
- Typing a year from 6 to 40 sets just that year, with its last digit, as one change. Digits that make no such year change nothing.
- The knots listed for a board are exactly those that set its grade.
- Undo takes back a change to the plan, and leaves the year alone. After Try again or New tree, it brings back the tree, plan, year and place. Whatever changes nothing isn't a step.
- A reload brings back the tree, plan, year and place, paused. If the saved game is damaged, or the browser can't save, you get a first visit's game.
- Each tab has its own game, and the one that you last changed yourself is saved, passing years and all. Years that pass by themselves, and the harvest that ends them, never replace a game that you've since played in another tab.
- The second half of a double click or tap does nothing to a limb, a board, the slider or a button of the bar that the first half uncovered.
- In a sideways window as small as 568 by 320, the plan shows the tree's worth and at least two whole limbs, the lens is clear of the notes, and its caption is inside the window.
- No price tag overlaps another or a board. A board that has no room for one shows its price close up.

## The rules that it keeps

These are **proved**, for every seed and any pruning.

Growing:

- A year's wood is a fixed amount for each leaf that the tree opens that spring, and all of it goes into the trunk and the limbs. Every part of the trunk gets some, and none is laid above the tip, or on a dead limb or a stub.
- Each year adds one ring around the last, and the older rings never change. The mill saws the same trunk that the rings show.
- Every living limb has leaves and no other does, and a dead or sawn one never comes back.
- Every limb has a knot from its first year. It runs from the pith to where the middle of the limb leaves the bark, or to the end of a healed stub. What's already buried never changes.
- Wood grown around a living limb makes a tight knot, and around a dead limb or a stub a loose one.
- A limb records the year that it sprouted, and any later year in which it died or snapped.

Pruning:

- The saw takes any limb that's still on the tree, and any snapped stub that isn't sawn already or too short. On any other stub it does nothing, so it never lengthens one, or opens one that has healed.
- The saw always leaves a stub, which stands out by a centimeter and at most half the limb's radius more. No stub heals without a loose knot.
- A cut takes that limb's leaves. In the year of the cut, it changes neither the trunk, the buried knot nor any other limb.
- Sawing a snapped stub changes no year's leaves or ring, and no other limb. The limb keeps the year in which it snapped.
- Being able to saw stubs makes no difference to a plan whose cuts all come before their limbs snap.

Boards:

- Sawn boards never overlap, and each lies wholly inside the round trunk.
- A board has one knot for each limb that has buried wood in it, and no others. Each knot names its limb, and is loose if any of that limb's wood in the board is loose, and otherwise tight.
- With no knot a board is Clear, with only tight ones Sound, with one loose knot Rustic, and with more Crate. A better grade has a higher rate for each square meter.
- So a stub makes no knot in the wood beyond its end. A board that no limb reaches is Clear, and one that only living limbs reach is at least Sound.

The plan and Undo:

- The same seed, plan and year always give the same tree. From one year to the next, it keeps all of its rings and its cuts.
- Each cut that's due has been made in its year, or in the year that its limb sprouted if that's later. The only exception is a snapped stub that's too short to saw. No other cut is made.
- Sawing a limb or a snapped stub sets its cut to this year.
- Changing one limb's cut alters no other cut, nor the seed, the year or whether the tree is felled. It alters no ring up to the earlier of the cut's old and new years.
- A change to the plan is one step for Undo, which brings back just the old plan. Try again or New tree is one step too, and Undo brings back the whole game. Whatever changes nothing isn't a step.
- A typed digit gives a year just when it makes one from 6 to 40, with the digit that was waiting if there's one, and then it gives that year.
- Sliding and harvesting change neither the plan nor what Undo will do.

Saving:

- A game that you change is the one to be saved. Every tab that has only seen earlier saves is then *behind*, even if the clock has been put back.
- A tab that's behind saves none of its passing years, and any other tab saves them all. A tab that has only been watched puts no other behind.

The proofs cover only the rules in site/src/rules, and say nothing of a call that crashes or never ends. They don't cover what the page passes to the rules, or what it draws from them. These are **only tested**:

- That the tree you see, prune and harvest is the one for your game's seed, plan and year.
- How light and weather set the number of leaves, when buds open and limbs die, and how a year's wood is shared among the levels and the limbs, which sets how thick a knot is.
- That the mill finds boards at all, leaves no room for another, and cuts them to the lengths that pay best.
- Every price and total, including that a board is paid at its own grade's rate.
- That no limb passes back into a board after it has left the bark. On generated games, every board's grade is compared with a plain model that goes by how the tree stood each year.
- That pruning in good time pays better than pruning too early, too late or never, on a few seeds.
- That a plan gives the very tree that pruning by hand would have grown. Generated games compare each of the forty years, and both the rules and the page are played against a plain list of cuts, with Undo.
- The forester's plan, and that it earns what he would by pruning as he went.
- That a year's field passes on your digits, and sets their year in one step. Each number from 0 to 59 is typed, with the list shut and open.
- Double clicks and taps, on limbs, on a board and on whatever closes a dialog, at generated places and speeds.
- Saving and reloading, with a dozen kinds of damage, a full browser and three tabs at once. That includes telling your changes from the years' own. A browser has no lock on its storage, so of two saves within a few milliseconds, either may win.
- All that the page shows. On generated games, and without a GPU, tests check that each ring is drawn where the trunk stood, that the boards are marked apart with their corners on wood, that a limb can be picked across its whole width, that the notes foretell only deaths that come, that each tag's room is clear of the boards and the other tags, and that the knots on every board's face agree with its grade. On seed 1, they read the page's text, including the plan, each gain or loss, what Prune lowest takes and every board's list of knots. They also point along the limbs in the breeze and across the snapped stubs, play by the keys alone and by touch on an upright phone and a sideways one, measure 34 sideways windows, and look in its picture for rings, leaves, blossom, a falling limb, a ribbon on a limb and on a stub, sawdust, the lens, the grade marks, a chosen knot's marks, and every board's tag and knots. It hasn't been run on a real GPU.

## Choices

- A whole year is settled in its spring, so a cut costs wood from the next year on, and the lens and the plan say so beside a fresh one. If the limb was dead, they say that it costs none. The leading shoot can't be cut, so the tree can't be killed.
- Even a sawn limb leaves a short stub, and so a short loose knot. A dead limb that's left hangs on for eleven years, and then snaps to a long stub, which the saw takes back to the usual short one.
- The ticket has every cut of a snapped stub made in its year, however late. But the saw's usual stub would be longer than one that's nearly buried, and would put a knot into the clear wood over one that has healed. So those cuts are still too late. On seed 1, left alone, limb 1 snaps in year 20 and can be sawn until year 25.
- A gain or a loss is in the tree's worth in the year that you're in, so a cut of this year or a later one shows neither.
- The plan looks ahead to year 40. So a cut that will find its stub too short is shown as too late beforehand, and that limb gets no ribbon.
- A close view leaves the trunk out of sight, so a lens shows the chosen limb in it. That limb stays chosen until you leave it, the sawmill or the tree.
- A first digit from 6 to 9 is a whole year, and is set at once. So `65` sets year 6. Any other shows in the field, and waits for the next digit until you press another key or leave, or for one second if it's a 0 or a 5. After two digits, the next starts a new year.
- A year can be typed while its list is open, too, where the page draws that list. On a phone, or in a browser that has no `base-select`, the list is the browser's own, and keeps its keys from the page until it's closed.
- A second half comes within half a second of the first, and within 16 pixels of it, or 32 for a finger. A click that changed nothing in the picture isn't a first half, so a miss can be put right at once.
- Undo has no limit, and there's no Redo.
- Playing is changing the plan, the tree, the year or the place. Opening a tab, pausing and hurrying aren't playing. A tab that you only watch is saved too, until one that you've played in moves on. If saving stops working partway, a reload brings back the last game that could be saved.
- A sideways window gets slim notes down its side and one row of controls if it's under 500 pixels tall, or under both 800 wide and 600 tall.
- Boards are moved apart to make room for their tags, as far as the wall allows. While they're first being hung, one may fly behind another's tag.
- Any of a limb's wood in a board counts as a knot, even its edge in a corner. A knot that a crosscut runs through counts against both boards, and is loose only in one that has some of its loose wood.
- At the sawmill, Try again and New tree wait until the camera has arrived, as do Prune lowest and Harvest on the way back, since a click may have been meant for the button that was there before.
- The mill rips at fixed distances from the pith, and only chooses where to cut across.
- The standing trunk is drawn two and a half times too wide, so that its rings can be seen, and its steps are smoothed. The swelling of the grain around a knot, and a knot's place across its board, are only in the picture.

## The code

It's in site/src. rules/ has the tree and the mill, in whole numbers, and tree.stet is the place to start. replay.stet grows a tree by a plan, tending.stet has the player's moves and Undo, and keeping.stet says which tab may save. rules/proofs/ shows that a stub's length makes no difference to the rest of the tree. picture/ has the shaders, and page/ has the views. session.stet holds and saves the game in progress, and stage.stet draws a frame. rules/grower.tests generates the games that the tests play.

The page uses Stet's look, icons, dialog, data table, storage, tooltips, shortcuts, gestures and zoom buttons. It leaves four parts that might have fitted:

- extra/zoomable's frame enlarges markup, and this has to move a camera so that the grain stays sharp.
- extra/undo restores one whole value, and here most steps have to leave the year and the place alone.
- A combobox for a cut's year would raise a phone's keyboard over the plan, and the menus' Select finds a year by its first digits, so it's a plain select.
- Toasts go away, and the advice in the notes, like a gain or a loss, should stay for as long as it's true.

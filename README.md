# The Plank and Its Knots

This game shows how a tree's life ends up in its boards. A cherry tree grows for forty years, cut open down the middle, and each year wraps it in new wood. Pruning a limb costs you its leaves, but the wood that closes over the stub is clear. At harvest the trunk is sawn, and you see what your timing earned.

## Play one tree

You need Stet, and a browser that has WebGPU. Run `stet run`, and open the address that it prints. If you've played before, use a private window to get the first tree again.

1. Drag the slider to year 40. Left alone, the tree is worth £948.
2. Drag it back to year 7, and press **Prune lowest**. You can also tap any limb to saw it off.
3. Drag it to year 40, and press **Harvest**. At the sawmill, the ledger compares your £1,148 with the unpruned tree's £948, and an old forester's £2,121.
4. Open the **Plan**, and press **Take the forester's plan**. Limbs are numbered from the ground, so find limb 14 and set it to year 16. You beat him, with £2,146.

Tap a board to see its knots, and choose one to move its limb's cut. Scroll or pinch to zoom, and press `?` for the keys.

## Rules that are proved

These hold for every seed and any pruning. The proofs cover site/src/rules, and say nothing of a call that crashes or never ends.

- A year's wood is a fixed amount for each leaf that opens that spring, and all of it goes into the trunk and the living limbs. It adds one ring, from foot to tip, and older wood never changes.
- Every living limb has leaves, and no other does or ever will again. The leading shoot keeps its own, so the tree can't be killed.
- A dead limb snaps to a long stub after eleven years. A limb records when it sprouted, died, snapped and was sawn.
- Every limb has a knot, from the pith to the bark or to the end of its healed stub. The knot is tight where the limb was alive, and otherwise loose.
- The saw takes a limb or its snapped stub once. It leaves a centimeter and up to half the limb's radius more, which heals as a loose knot. A snapped stub that stands out less than the saw would leave is too short to saw.
- In its own year, a cut takes only that limb's leaves. Sawing a snapped stub never changes a ring or another limb.
- Boards never overlap, and lie inside the trunk's last ring. A board lists one knot for each limb that has any wood in it, which is loose if any of that wood is.
- With no knot a board is Clear, with only tight ones Sound, with one loose knot Rustic, and with more Crate. A better grade pays more for each square meter.
- The tree depends only on the seed, the year and the plan, which gives each limb one year from 6 to 40, or no cut. Sawing a limb sets its cut to this year.
- Each cut is made in its year, or as its limb sprouts if that's later, unless the stub is too short by then. No other cut is made.
- Changing one cut alters no other, nor the year or the place (meadow or sawmill), nor any ring up to the earlier of its two years. Sliding and harvesting leave the plan and Undo alone.
- Undo takes back one change to the plan, or brings back the whole game after Try again or New tree. Whatever changes nothing isn't a step.
- Typed digits give a year just when they make one from 6 to 40. A first digit from 6 to 9 is a whole year, so `65` sets year 6. After two digits, the next starts afresh.
- A game that you play is saved. So are a tab's passing years, unless a played game has been saved by another tab since this one was opened or played, even if the clock was put back.

## Rules that are only tested

It's only tested that the page follows the rules above, and shows their answers truly. So are light and weather, how wood is shared out, the forester's plan, every price, and these:

- The mill rips at fixed distances from the pith, cuts across where that pays best, and leaves no room for another board. No limb passes back into a board after leaving the bark.
- On a few seeds, pruning in good time pays better than pruning too early, too late or never.
- Prune lowest takes the lowest limb or stub that can be sawn. The lens names the limb that you point at, or else the last that was touched or sawn, and tells what a fresh cut costs.
- The tree is felled in its fortieth autumn, if not before. Try again and New tree wait until the camera has reached the sawmill, as Prune lowest and Harvest do on the way back.
- A limb that awaits a cut wears a blue ribbon. The plan shows beforehand that a cut will be too late, and that limb gets none. A cut that waits or is too late keeps the year that you asked for.
- A gain or loss is in the tree's worth in the year that you're in. Undo has no limit, and there's no Redo.
- A chosen knot's limb is shown in a lens, and stays chosen until you leave it, the sawmill or the tree.
- A typed year is one change, even with its list open. A first digit shows while it waits, until you press another key or leave, or for one second if it's 0 or 5.
- The second half of a double click does nothing to a limb, a board, the slider or the bar. It comes within half a second and 16 pixels, or 32 for a finger, of a click that uncovered something.
- Each tab has its own game. Playing is changing the plan, the tree, the year or the place, so opening a tab, pausing and hurrying aren't.
- A reload brings back the last game that could be saved, paused. If there's none, or it's damaged, you get a first visit's.
- A sideways window under 500 pixels tall, or under both 800 wide and 600 tall, gets slim notes and one row of controls. Down to 568 by 320, the plan shows the worth and two whole limbs, the lens clears the notes, and its caption is in sight.
- Boards are spread for their price tags. Once they're hung, no tag overlaps another or a board, and a board without one shows its price close up.

The trunk is drawn smoothed, and two and a half times too wide. The grain's swelling around a knot, and the knot's place across its board, are only in the picture.

## Known limits

- On a phone, a tap on a board can also choose one of its knots, and turning the phone can lose the board that's seen close up.
- The notes can foretell a death that would come after year 40. They overlook snapped stubs, and "earning its knot" is no promise that a cut wouldn't pay.
- "It costs wood from next year" is said even of a limb that would have died next spring.
- After a zoom at the sawmill, a tap on a board backs out. Turning Hurry off ends a pause.
- A small window can lack tags although its wall has room. Undo doesn't outlast a reload.
- On a phone, or in a browser without `base-select`, an open list of years keeps its keys from the page.
- If two tabs save within a few milliseconds, either may win.
- It has only been run in Chromium, with a software GPU and emulated touch.

## The code

On four cores, `stet prove` takes about half a minute. `stet test` takes five to ten minutes, since many tests drive Chromium, but one file's are quicker, as in `stet test site/src/session.tests`.

The code is in site/src, with each part's tests beside it. Start with rules/tree.stet. The lemmas are in rules/proofs/, the shaders in picture/ and the views in page/. session.stet holds the game, and stage.stet draws it. visitor.tests has the steps that the page's tests share.

The page leaves four of Stet's parts that might have fitted. extra/zoomable's frame enlarges markup, but the grain needs a camera. extra/undo restores a whole value, but most steps here leave the year alone. A combobox would raise a phone's keyboard, and the menus' Select finds a year by its first digits, so years use a plain select. Toasts go away, but advice should stay.

# The Plank and Its Knots

A cherry tree grows for forty years, cut open down the middle. Each year wraps it in a new sleeve of wood, and the grain flows around every limb. At harvest the trunk is sawn into boards, which turn face on, hang on the wall and are oiled. Their flames are slices through the rings that you grew.

- **Tap a limb** to saw it off. You lose its leaves, but the wood that closes over the stub is clear. The lens shows the knot that you point at, or the last that you touched.
- **Harvest** when you like, or wait for year 40. The ledger compares your price with the same tree's unpruned, and with an old forester's.
- **Tap a board** to see it close up, or point at it to see where it lay in the trunk.
- **Slide the years** back to try another timing. Scroll or pinch to zoom.
- **With a keyboard,** `k` and `j` choose a limb or a board, and `s` taps it. Press `?` for the other keys.

It's written in Stet, and needs a browser that has WebGPU.

    stet run      # serves it on port 8080
    stet prove    # proves the rules
    stet test     # takes a few minutes, since it draws on a software GPU

## The plan

Limbs are numbered from 1 at the ground. The plan gives each limb one year from 6 to 40, or no cut.

- The tree and its boards depend only on the seed, the plan and the year. In any year, the cuts of that year and earlier have been made.
- A cut whose limb hasn't sprouted is made in the year that it sprouts. One whose limb has already snapped does nothing. Both keep the year that you asked for.
- Changing one limb's cut alters no other entry, and no ring up to the earlier of its old and new years. It leaves you in the same year and place.
- The knots listed for a board are exactly those that set its grade.
- Undo takes back a change to the plan, and leaves the year alone. After Try again or New tree, it brings back the tree, plan, year and place. Whatever changes nothing isn't a step.
- A reload brings back the tree, plan, year and place, paused. If the saved game is damaged, or the browser can't save, you get a first visit's game.
- No price tag overlaps another or a board. A board that has no room for one shows its price close up.

## The rules that it keeps

These are **proved**, for every seed and any pruning:

- A year's wood is a fixed amount for each leaf that the tree opens that spring, and all of it goes into the trunk and the limbs. Every part of the trunk gets some, and none is laid above the tip, or on a dead limb or a stub.
- Each year adds one ring around the last, and the older rings never change. The newest ring is the outside of the very trunk that's sawn.
- Every living limb has leaves and no other does, and a dead or sawn one never comes back. A cut takes that limb's leaves, and changes neither the trunk, the buried knot nor any other limb.
- From its first year, a limb's knot runs from the pith to just where its center line comes out of the bark, or to its stub's end. What's already buried never changes.
- Wood grown around a living limb makes a tight knot, and around a dead limb or a stub a loose one.
- Even a sawn limb leaves a stub, which stands out by a centimeter and at most half its radius more. No stub heals without a loose knot.
- Sawn boards never overlap, and each lies wholly inside the round trunk.
- A board has one knot for each limb that has buried wood in it, and no others, and as many loose knots as there are limbs with loose wood in it. With no knot it's Clear, with only tight ones Sound, with one loose knot Rustic, and with more Crate. A better grade has a higher rate.
- So wood beyond a healed stub is Clear. A board is graded Clear if each limb is a stub that ends short of it or below it, or sprouts above it, or is across the pith. If the only other limbs are living, it's at least Sound.
- Sliding the years forgets no cut. A new year or a new cut forgets those that were undone, and keeps the others. The tree that you slide to is of that age, and every limb that you sawed before that year is a stub. It has no cut from that year on, nor any that you didn't make.

The proofs stop at site/src/rules. They say nothing of a call that panics or never ends, or of what the page passes to the rules and draws from them. These are **only tested**:

- How light and weather set the number of leaves, when buds open and limbs die, and how a year's wood is shared among the levels and the limbs, which sets how thick a knot is.
- That the mill finds boards at all. It's proved to accept any slot that it tries if a board fits there. But that it tries every lane, leaves no room for another board and crosscuts for the best price is tested, as are the prices themselves.
- That no limb passes back into a board after it has left the bark. On generated games, every board's grade is compared with a plain model that goes by how the tree stood each year.
- That pruning in good time pays better than pruning too early, too late or never, on a few seeds.
- That sliding the years replays the tree exactly, with all its earlier cuts. Generated games compare each of the forty years, and both the rules and the page are played against a plain list of cuts.
- All that the page shows. On generated games, and without a GPU, tests check that each ring is drawn where the trunk stood, that the boards are marked apart with their corners on wood, that a limb can be picked across its whole width, that the notes foretell only deaths that come, and that the knots on every board's face agree with its grade. On seed 1, they read the page's text, point along the limbs in the breeze, play by the keys alone, and look in its picture for rings, leaves, blossom, a falling limb, the lens, the grade marks, and every board's tag and knots. It hasn't been run on a real GPU.

## Choices

- A whole year is settled in its spring, so a cut costs wood from the next year on, and the lens says so beside a fresh one. The leading shoot can't be cut, so the tree can't be killed.
- Even a sawn limb leaves a short stub, and so a short loose knot. A dead limb that's left hangs on for eleven years, and then snaps to a long stub, which can't be sawn.
- Any of a limb's wood in a board counts as a knot, even its edge in a corner. A knot that a crosscut runs through counts against both boards, and is loose only in one that has some of its loose wood.
- At the sawmill, Try again and New tree wait until the camera has arrived, as do Prune lowest and Harvest on the way back, since a click may have been meant for the button that was there before.
- The mill rips at fixed distances from the pith, and only chooses where to cut across.
- The standing trunk is drawn two and a half times too wide, so that its rings can be seen, and its steps are smoothed. The swelling of the grain around a knot, and a knot's place across its board, are only in the picture.

## The code

It's in site/src. rules/ has the tree and the mill, in whole numbers, and tree.stet is the place to start. picture/ has the shaders, and page/ has the views. session.stet holds the game in progress, and stage.stet draws a frame. rules/grower.tests generates the games that the tests play.

The page uses Stet's look, icons, dialog, tooltips, shortcuts, gestures and zoom buttons. It leaves three parts that might have fitted:

- extra/zoomable's frame enlarges markup, and this has to move a camera so that the grain stays sharp.
- extra/data_table isn't needed, since the ledger is a color key of four grades and not a table.
- Toasts go away, and the advice in the notes should stay for as long as it's true.

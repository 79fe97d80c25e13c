# The Plank and Its Knots

A cherry tree grows for forty years, cut open down the middle. Each year wraps it in a new sleeve of wood, and the grain flows around every limb. At harvest the trunk is sawn into boards, which turn face on, hang on the wall and are oiled. Their flames are slices through the rings that you grew.

- **Tap a limb** to saw it off. You lose its leaves, but the wood that closes over the stub is clear. The lens shows the knot that you point at, or the last that you touched.
- **Harvest** when you like, or wait for year 40. The ledger compares your price with the same tree's unpruned, and with an old forester's.
- **Tap a board** to see it close up, or point at it to see where it lay in the trunk.
- **Slide the years** back to try another timing. Scroll or pinch to zoom, and press `?` for the keys.

It's written in Stet, and needs a browser that has WebGPU.

    stet run      # serves it on port 8080
    stet prove    # proves the rules
    stet test     # takes a few minutes, since it draws on a software GPU

## The rules that it keeps

These are **proved**, for every seed and any pruning:

- A year's wood is a fixed amount for each leaf that the tree opens that spring, and all of it goes into the trunk and the limbs. No part of the trunk gets thinner.
- Only a living limb has leaves, and a dead or sawn one never comes back. A cut takes that limb's leaves, and changes neither the trunk, the buried knot nor any other limb.
- Wood grown around a living limb makes a tight knot, and around a dead limb or a stub a loose one. A knot grows no further than its stub's end, and what's already buried never changes.
- Sawn boards never overlap, and each lies wholly inside the round trunk.
- If the center line of a limb runs through a board, the board isn't graded Clear. If the knot is loose there, it isn't graded Sound either.

These are **only tested**:

- Finding where a limb meets the bark, how light and weather set the leaves, and how a year's wood is shared along the trunk.
- That the mill finds boards at all, that it crosscuts each lane for the best price, that it counts no knot that isn't there, and the prices themselves.
- That pruning in good time pays better than pruning too early, too late or never, on a few seeds.
- That sliding the years back replays the tree exactly.
- All that the page shows. Tests read its text, and look in its picture for rings, leaves, blossom, knots, a falling limb, the lens, the grade marks and the boards. It hasn't been run on a real GPU.

## Choices

- A whole year is settled in its spring, so a cut costs wood from the next year on. The leading shoot can't be cut, so the tree can't be killed.
- Even a sawn limb leaves a short stub, and so a short loose knot. A dead limb that's left hangs on for eleven years, and then snaps to a long stub.
- Sliding to a year undoes the cuts of that year and later. They come back if you slide forward, until you prune or a new year begins.
- The mill rips at fixed distances from the pith, and only chooses where to cut across.
- The standing trunk is drawn two and a half times too wide, so that its rings can be seen. The swelling of the grain around a knot, and a knot's place across its board, are only in the picture.

## The code

It's in site/src. rules/ has the tree and the mill, in whole numbers, and tree.stet is the place to start. picture/ has the shaders, and page/ has the views. session.stet holds the game in progress, and stage.stet draws a frame.

The page uses Stet's look, icons, dialog, tooltips, shortcuts, gestures and zoom buttons. It leaves three parts that might have fitted:

- extra/zoomable's frame enlarges markup, and this has to move a camera so that the grain stays sharp.
- extra/data_table isn't needed, since the ledger is a color key of four grades and not a table.
- Toasts go away, and the advice in the notes should stay for as long as it's true.

# Reviews

## 2027-01-08, at b093268

Four bugs, all in the page. I found none in the rules.

**What I tried.** For the rules, I grew 400 seeds to year 40 under random plans, and checked the wood's sum, the replay against pruning by hand, that boards are apart and inside the trunk, and that no limb passes back into one. I also gave 1,053 snapped stubs a cut, and none changed a ring or another limb, or lowered the price. For the page, I used Chromium with a software GPU, in windows from 320 to 1,920 wide, by mouse, keys and emulated touch. I tried double clicks, moving and removing cuts, taking the forester's plan again after an edit, Undo, reloads, two tabs, odd saved games, a lost GPU, overlapping tags, and twelve runs of 150 random steps. I had no real phone or GPU.

### Bugs, worst first

All are on seed 1, with no cuts to start with. Places are in pixels from the window's top left.

1. **On a phone that's held sideways, the plan shows no limbs, so no cut can be set in it.**
   - Input: a 667 by 375 window with touch. Slide to year 21, and tap Plan.
   - Right: the limbs and their years can be reached. README.md says "Open the plan to set, move or remove any cut".
   - Seen: the list is 20 pixels high, and shows only the top of its headings, however it's scrolled. A tap can't reach "Year to cut limb 1". At 740 by 360 the list is 5 pixels high, and at 740 by 300 it has no height. It has room at 844 by 340.
   - Also at 667 by 375, the notes cover more than half of the lens, including the knot that it's meant to show. At 844 by 340, the lens's caption runs off the window's right edge, and loses the end of its sentence.

2. **A double click on a limb saws off its neighbor too.**
   - Input: a 1,280 by 720 window. Slide to year 21, and point at (740, 160), where the lens names limb 17. Double-click.
   - Right: only limb 17 is sawn, leaving 1,846 leaves. It's the only limb that the player aimed at, and a second click on a stub, or on Harvest, does no more than the first.
   - Seen: limbs 17 and 15, both living, are sawn, leaving 1,656 leaves. The news says "No gain or loss in year 21." At (730, 365), it saws limbs 8 and 7, and one Undo brings back only limb 7.

3. **On a phone, tapping a board in the top row also chooses one of its knots.**
   - Input: a 390 by 800 window with touch, harvested at year 40. Tap the fourth £84 board, at (240, 240).
   - Right: the board is seen close up with no limb chosen, as after a mouse's click at the same place. README.md has tapping a board and choosing a knot as two steps.
   - Seen: limb 10 is chosen, with its rings, the lens and the field that moves its cut. A tap at (240, 260) chooses limb 12.

4. **Turning a phone loses the board that's seen close up.**
   - Input: a 390 by 800 window with touch, harvested at year 40. Tap the £9 board, at (312, 520), and then turn the window to 844 by 390.
   - Right: the board that the card describes is still in sight, or the view goes back to the wall.
   - Seen: the card still says "Rustic board, £9", but the picture is all floor, with no board in it, and stays so.

### For the owner to decide

Each of these does what README.md or an earlier closing note says, but could hurt a player.

- **A tab that's only looked at overwrites the saved game.** Open the page, and leave that tab hidden. In a second tab, play the usual plan to its £1,755 harvest, and close it. Show the first tab for six seconds. Its year turns, which counts as a change, so the next visit opens in year 7 with no cuts. The seventeen cuts are gone, with no warning.
- **A reload after New tree or Try again loses the old plan for good.** Neither button asks first, and Undo doesn't outlast a reload.
- **Some cuts after a snap are still too late.** The ticket has every one made in its year. With limb 1 planned for year 26, the plan says "Too late: by year 26 its stub is too short to saw", and the saw's key does nothing, while the lens says that its knot is still growing loose. README.md gives the reason under Choices.
- **"It costs wood from next year" is said of cuts that cost none.** Saw limb 1 in year 8, the usual plan's first cut. It would have died next spring, so the tree has just as much wood at year 40. The same goes for each of limbs 1 to 19 in its last living year.
- **The notes overlook snapped stubs.** Cut limbs 4 to 17 in year 22, and slide to year 26. They say "Every limb that's left is earning its knot", though limb 1's stub is making a loose knot, and can be sawn.

## 2027-01-08, again, at 4e658bd

Three more bugs, all in the page, and the last of them small. I found none in the rules. The code hasn't changed since the review above, and I haven't repeated what it lists.

**What I tried.** For the rules, I tried plans that spare a few low limbs and cut the rest. On 150 seeds, sawing a dead limb never lowered the price. On 100, a tree's worth never fell from one year to the next. On 450 harvests, no knot hid another on a board's face. For the page, I used Chromium with a software GPU. I tried typing in the year fields, held keys, lost focus, double clicks on dialogs, pinches, a drag that ends on a button, a tablet, short phones, a dense screen, and dark and forced colors. I also tried blocked storage, saving over a damaged game, the Back button, three whole games with an eye on the heap, and a clock that was a week on. Touch was emulated, and I had no real GPU or other browser.

### Bugs, worst first

1. **Typing a cut's year tells the wrong gain or loss, and Undo then gives a year that was never asked for.** Typing 22 or 33 also sets the wrong year.
   - Input: seed 1, with the usual plan harvested at year 40, for £1,755. Look closely at the £21 Rustic board, choose limb 2's knot, Tab to its year, and type `18`. Then press `u`.
   - Right: "The last change lost £180", and Undo brings back year 9 and £1,755. That's case 3 of the plan's ticket (4da91f1), which has all of it work by the keys alone. README.md has a change to the plan as one step for Undo.
   - Seen: the worth falls to £1,575, but the news says "The last change lost £76." Undo leaves the cut in year 10, and £1,651.
   - The plan's fields do the same. With no cuts at year 40, typing `12` for limb 1 takes the worth from £948 to £1,073, and the news says "No gain or loss in year 40." Typing `22` sets year 21, and `33` sets year 31.

2. **On a phone, a double tap on the plan's Close button saws off a limb.**
   - Input: seed 1 with no cuts, in a 390 by 800 window with touch. Slide to year 30, tap Plan, and tap its Close button, at (366, 349), twice, a fifth of a second apart.
   - Right: the plan closes, and there are still no cuts. The player never aimed at the tree, and the bar's buttons are guarded against just such a second click (README.md, under Choices).
   - Seen: limb 17, which is living, is sawn, and the leaves fall from 3,032 to 2,873. The news says "No gain or loss in year 30." A limb was sawn in 10 of 13 tries, in years 21, 30 and 40, and not always the same one.
   - Likewise, a double click on the help's Close button moves the slider beneath it. On that phone, year 21 became year 12.

3. **In year 40, the notes foretell a death that never comes.**
   - Input: open the saved game of seed 4 with limbs 1 to 20 cut in year 25, standing in year 40. I found such a plan for six of the seeds from 1 to 11, but not for seed 1.
   - Right: "A low limb is fading in the shade", and no more. README.md says that "the notes foretell only deaths that come".
   - Seen: they add "and will soon die". The tree is felled that autumn, with all ten of its remaining limbs living.

### For the owner to decide

- **After any zoom at the sawmill, tapping a board doesn't show it close up.** Harvest seed 1 at year 40, in a 390 by 800 window. Pinch to enlarge the narrow boards, and tap one. The view backs out, and no card opens. One notch of a mouse's wheel does the same, though the board still gets the pointing hand. It looks deliberate, but the help says "Scroll or pinch to look closer, and at the sawmill, tap a board".
- **Turning Hurry off ends a pause.** Press Hurry, and slide to any year, which pauses the game with Hurry still on. Press Hurry to turn it off, and the years start to run.

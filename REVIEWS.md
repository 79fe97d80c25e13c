# Reviews

## 2027-01-08, at b093268

Four bugs, all in the page. I found none in the rules.

**What I tried.** For the rules, I grew 400 seeds to year 40 under random plans, and checked the wood's sum, the replay against pruning by hand, that boards are apart and inside the trunk, and that no limb passes back into one. I also gave 1,053 snapped stubs a cut, and none changed a ring or another limb, or lowered the price. For the page, I used Chromium with a software GPU, in windows from 320 to 1,920 wide, by mouse, keys and emulated touch. I tried double clicks, moving and removing cuts, taking the forester's plan again after an edit, Undo, reloads, two tabs, odd saved games, a lost GPU, overlapping tags, and twelve runs of 150 random steps. I had no real phone or GPU.

### Bugs, worst first

All are on seed 1, with no cuts to start with. Places are in pixels from the window's top left.

1. **On a phone that's held sideways, the plan shows no limbs, so no cut can be set in it.**
   - Input: a 667 by 375 window with touch. Slide to year 21, and tap Plan.
   - Right: the limbs and their years can be reached. README.md says "Open the plan to set, move or remove any cut".
   - Seen: the list is 20 pixels high, and shows only the top of its headings, however it's scrolled. A tap can't reach "Year to cut limb 1". At 740 by 360 the list is 5 pixels high, and at 740 by 300 it has no height. It has room at 844 by 340.
   - Also at 667 by 375, the notes cover more than half of the lens, including the knot that it's meant to show. At 844 by 340, the lens's caption runs off the window's right edge, and loses the end of its sentence.

2. **A double click on a limb saws off its neighbor too.**
   - Input: a 1,280 by 720 window. Slide to year 21, and point at (740, 160), where the lens names limb 17. Double-click.
   - Right: only limb 17 is sawn, leaving 1,846 leaves. It's the only limb that the player aimed at, and a second click on a stub, or on Harvest, does no more than the first.
   - Seen: limbs 17 and 15, both living, are sawn, leaving 1,656 leaves. The news says "No gain or loss in year 21." At (730, 365), it saws limbs 8 and 7, and one Undo brings back only limb 7.

3. **On a phone, tapping a board in the top row also chooses one of its knots.**
   - Input: a 390 by 800 window with touch, harvested at year 40. Tap the fourth £84 board, at (240, 240).
   - Right: the board is seen close up with no limb chosen, as after a mouse's click at the same place. README.md has tapping a board and choosing a knot as two steps.
   - Seen: limb 10 is chosen, with its rings, the lens and the field that moves its cut. A tap at (240, 260) chooses limb 12.

4. **Turning a phone loses the board that's seen close up.**
   - Input: a 390 by 800 window with touch, harvested at year 40. Tap the £9 board, at (312, 520), and then turn the window to 844 by 390.
   - Right: the board that the card describes is still in sight, or the view goes back to the wall.
   - Seen: the card still says "Rustic board, £9", but the picture is all floor, with no board in it, and stays so.

### For the owner to decide

Each of these does what README.md or an earlier closing note says, but could hurt a player.

- **A tab that's only looked at overwrites the saved game.** Open the page, and leave that tab hidden. In a second tab, play the usual plan to its £1,755 harvest, and close it. Show the first tab for six seconds. Its year turns, which counts as a change, so the next visit opens in year 7 with no cuts. The seventeen cuts are gone, with no warning.
- **A reload after New tree or Try again loses the old plan for good.** Neither button asks first, and Undo doesn't outlast a reload.
- **Some cuts after a snap are still too late.** The ticket has every one made in its year. With limb 1 planned for year 26, the plan says "Too late: by year 26 its stub is too short to saw", and the saw's key does nothing, while the lens says that its knot is still growing loose. README.md gives the reason under Choices.
- **"It costs wood from next year" is said of cuts that cost none.** Saw limb 1 in year 8, the usual plan's first cut. It would have died next spring, so the tree has just as much wood at year 40. The same goes for each of limbs 1 to 19 in its last living year.
- **The notes overlook snapped stubs.** Cut limbs 4 to 17 in year 22, and slide to year 26. They say "Every limb that's left is earning its knot", though limb 1's stub is making a loose knot, and can be sawn.

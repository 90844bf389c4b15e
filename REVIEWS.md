# Reviews

## 2027-01-09, at 2bc3e5f

Two small bugs. I saw no panic, no lost grain, and no kept stencil that was lost or changed.

### Bugs, worst first

Each starts with the baker stopped, the first cake bare, the doily on the board and sugar chosen.

**1. Moving a slider while the paper is in the hand leaves the paper hanging in midair.**

- Input: on a touch screen at 390 by 800, press L and D, wait, and take the hand. With one finger,
  drag the paper slowly down the screen by 150 pixels. With a second finger, move Turn. Drag the
  first finger 75 pixels farther, and let go.
- Right answer: the sheet turns, and is then set down, so it ends bare on the board. The same drag
  does that if no slider is touched. README.md says that setting down carried paper is an errand,
  and a slider isn't among the three things that call one off.
- What it did: the sheet turned, stopped following the finger, and was never set down. Twelve
  seconds later it still hung between the cake and the board at +14 mm, with all 316,008 grains on
  it and no verdict. Height does the same. It stays there until it's picked up or an errand moves it.

**2. While the GPU is away, all but one of a slider's arrow presses are lost.**

- Input: have the browser take the GPU away (`tab.lose_gpu(missing_for: 1s)`), and press the right
  arrow in Turn five times, 100 ms apart.
- Right answer: Turn reads 5° once the GPU is back. README.md says that each press moves it by one,
  and that what's asked for meanwhile is done then.
- What it did: Turn read 1°. The L, D and L that were pressed after those arrows were all done.

### For the owner to decide

- **Should a refused "Keep stencil" stop the errands behind it?** With eight in the drawer, press D
  and P, and choose Hearts. The notice that the drawer is full comes only at P's turn, and Hearts
  then throws out the sheet that wasn't kept. README.md allows it, but a hand-cut design can be lost.
- **Should a double click in the menu reach the picture?** The second click lands on whatever is
  under the menu. At 1280 by 800, with the knife and blank paper, a double click on Hearts called off
  its own errand and cut twelve holes in the sheet. With a sieve, one on a bin sifted 12,000 grains.
- **Should a dusting say that its sieve has run out?** The fifth D on one cake runs dry after 300,800
  of its 424,800 grains, and the sixth says "Sifting sugar" while nothing falls. The status tells of
  the empty sieve only afterward, and not at all if the knife is in hand.
- **Should the heading cover the cake on a phone that's held sideways?** At 740 by 360 it hides the
  far rim and the fruit there.

The four limits that README.md gives as decisions were settled by the owner, so I left them.

### What else I tried, and found right

- Forty games of eighty random requests, wide and tall. In each, every errand ended, a kept sheet
  came back with its holes and its turn, and its next lift spilled nothing.
- Fifteen minutes of the baker. Every pattern with 25 seeds at 6, 7 and 8 repeats, none of which
  dropped more than 28 cells as scraps.
- All 8,000,000 grains on one sheet, which is lifted cleanly and tipped out in 59 s of the game's
  time. Heaps of 2,000,000 swept from the open table, its corner and the cake's side.
- Tilts from 7° to 16° under sugar, and snatches from just beside the cake, against the verdict.
- Three lines of words printed at -45°. Tabs, accents, emoji and a no-break space in a message.
- Eleven keeps at once, four kinds of damaged entry, storage that fills and then frees, and reloads.
- Shortcuts with the menu, the help or the Words box open. Dragging Turn, and letting go of a sieve
  off the picture.

All of it ran in tests and in Chromium with a software GPU, so it says nothing of a real frame rate.

# Reviews

## 2027-01-09, at 2bc3e5f

Two small bugs. I saw no panic, no lost grain, and no kept stencil that was lost or changed.

### Bugs, worst first

Each starts with the baker stopped, the first cake bare, the doily on the board and sugar chosen.

**1. Moving a slider while the paper is in the hand leaves the paper hanging in midair.**

- Input: on a touch screen at 390 by 800, press L and D, wait, and take the hand. With one finger,
  drag the paper slowly down the screen by 150 pixels. With a second finger, move Turn. Drag the
  first finger 75 pixels farther, and let go.
- Right answer: the sheet turns, and is then set down, so it ends bare on the board. The same drag
  does that if no slider is touched. README.md says that setting down carried paper is an errand,
  and a slider isn't among the three things that call one off.
- What it did: the sheet turned, stopped following the finger, and was never set down. Twelve
  seconds later it still hung between the cake and the board at +14 mm, with all 316,008 grains on
  it and no verdict. Height does the same. It stays there until it's picked up or an errand moves it.

**2. While the GPU is away, all but one of a slider's arrow presses are lost.**

- Input: have the browser take the GPU away (`tab.lose_gpu(missing_for: 1s)`), and press the right
  arrow in Turn five times, 100 ms apart.
- Right answer: Turn reads 5° once the GPU is back. README.md says that each press moves it by one,
  and that what's asked for meanwhile is done then.
- What it did: Turn read 1°. The L, D and L that were pressed after those arrows were all done.

### For the owner to decide

- **Should a refused "Keep stencil" stop the errands behind it?** With eight in the drawer, press D
  and P, and choose Hearts. The notice that the drawer is full comes only at P's turn, and Hearts
  then throws out the sheet that wasn't kept. README.md allows it, but a hand-cut design can be lost.
- **Should a double click in the menu reach the picture?** The second click lands on whatever is
  under the menu. At 1280 by 800, with the knife and blank paper, a double click on Hearts called off
  its own errand and cut twelve holes in the sheet. With a sieve, one on a bin sifted 12,000 grains.
- **Should a dusting say that its sieve has run out?** The fifth D on one cake runs dry after 300,800
  of its 424,800 grains, and the sixth says "Sifting sugar" while nothing falls. The status tells of
  the empty sieve only afterward, and not at all if the knife is in hand.
- **Should the heading cover the cake on a phone that's held sideways?** At 740 by 360 it hides the
  far rim and the fruit there.

The four limits that README.md gives as decisions were settled by the owner, so I left them.

### What else I tried, and found right

- Forty games of eighty random requests, wide and tall. In each, every errand ended, a kept sheet
  came back with its holes and its turn, and its next lift spilled nothing.
- Fifteen minutes of the baker. Every pattern with 25 seeds at 6, 7 and 8 repeats, none of which
  dropped more than 28 cells as scraps.
- All 8,000,000 grains on one sheet, which is lifted cleanly and tipped out in 59 s of the game's
  time. Heaps of 2,000,000 swept from the open table, its corner and the cake's side.
- Tilts from 7° to 16° under sugar, and snatches from just beside the cake, against the verdict.
- Three lines of words printed at -45°. Tabs, accents, emoji and a no-break space in a message.
- Eleven keeps at once, four kinds of damaged entry, storage that fills and then frees, and reloads.
- Shortcuts with the menu, the help or the Words box open. Dragging Turn, and letting go of a sieve
  off the picture.

All of it ran in tests and in Chromium with a software GPU, so it says nothing of a real frame rate.

## 2027-01-09, a second review, at e57a1a0

The code is the same as above, so I looked where that review didn't, and didn't try its findings
again. Three more small bugs. I saw no panic and no lost grain.

### Bugs, worst first

Each starts with the baker stopped, the first cake bare, the doily on the board and sugar chosen.

**1. After the baker has had the paper, Height can read +0 mm while stencils are laid at +50.**

- Input: at 1280 by 800, set Height to 50 and click "Watch the baker". Once the baker begins to sift
  through paper that's laid low, click "Let me try". Height reads +0 mm. Press Home in the slider to
  be sure of it. Choose Hearts, and press D.
- Right answer: the hearts are laid at +0 mm, and print crisply. A stencil is to be laid at the chosen
  Height, and the slider shows 0 and was last asked for 0.
- What it did: it laid them at +50 mm and dusted them there, which is the softest print. A tap on the
  paper with the hand, in place of Hearts, also left it at +50. The slider is wrong the other way too:
  stop the baker during a laying, and it reads +14 mm, but "Lay on" then lays at +0.

**2. Turning a tablet around while the knife is down cuts a gash that nobody drew.**

- Input: on a touch screen at 1180 by 820, take blank paper and switch "Repeat" off. Hold a finger
  still for a second, 60 mm left of the sheet's center. With it still down, turn the window to 820 by
  1180, and then let go.
- Right answer: one round hole, since the finger never moved.
- What it did: it cut a wide slot from that hole out to the rim, and a cut can't be undone. The hand
  jumps too. With a dusted doily held over the cake, the same turn and then a move of 20 pixels
  spilled 4,753 grains off the paper. This was Chromium's emulation, and a real tablet may end the
  touch as it turns.

**3. Errands don't wait for paper that's let go a little off center.**

- Input: at 1280 by 800, take the hand, and drag the doily to 30 mm right of the cake's center in a
  fifth of a second. Let go, and at once press D.
- Right answer: the dusting waits until the paper is down. README.md says that setting down carried
  paper "counts as an errand, so others wait for it". It does wait if the paper is 8 mm off center.
- What it did: the status said "Sifting sugar" at once, with the paper still moving. The first grains
  fell when it was tilted by 7°, with its center 18 mm too high. The print was hardly harmed.

### For the owner to decide

- **Should the bin work after a keep has failed?** Keep three stencils, fill the browser's storage,
  and keep a fourth, which brings the warning. Throw away the first. The page says "Threw away My
  hearts", but after a reload that one is back, and the fourth is gone. README.md says "at once and
  for good", but also that such a drawer lasts only for the visit.
- **Should calling off a dusting level the paper?** Lay the doily on, set Tilt to 6°, press D, and tap
  the paper with the sieve. Tilt goes back to 0°, which README.md doesn't mention.
- **Should a tap's puff keep its powder?** Tap the cake with sugar, and press 3 a tenth of a second
  after the tap began. That spot gets 7,200 grains of sugar and then 4,800 of cocoa.
- **Should a press beyond a sieve's reach sift at all?** At 1280 by 800, one near the top of the
  picture sifts 66 mm from the pointer, and in a very wide window one near the side is 130 mm off.

### What else I tried, and found right

- Eight visits of 300 random keys, presses, drags and resizes in Chromium. Each ended with 8,000,000
  grains, no errand stuck and no sieve left pouring.
- Each of the four powders at its grip and a degree past it, at turns of 0° and 37°. Nothing slid at
  the grip and the lift was clean, and past it the verdict was a landslide.
- Stopping the baker at 45 moments over a whole cake, and then lifting and laying.
- Every even width from 320 to 1500, with either "Lay on" or "Lift off" showing. A full drawer and the
  Words box in six small windows. A paste of 300,000 characters, and a look at every letter.
- Typing a stencil's name in the menu, which never landed on a bin. Closing the menu by a click or a
  touch on the picture, a right click, two buttons at once, and Enter held on a button.
- Ten minutes in a hidden tab with errands waiting, and losing the GPU with the paper in the hand.

It ran in tests and in Chromium with a software GPU, mostly with drawing off, and on no real device.

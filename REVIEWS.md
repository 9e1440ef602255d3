# Reviews

## 2027-01-09, at 2a40150

### Bugs

**1. On a phone, a tap that should choose a slanting shoot can tie it too, and lose a notch.**

- Input, on a touch screen of 390 by 800 with nothing saved:
  1. Let one season pass. Tap the trunk, and press "Notch level to the right".
  2. Tap bare wall, so that nothing is chosen and no rings show.
  3. Tap once at x 218, y 252, without moving the finger. That's 10 pixels below and to the right of
     the middle of "Slanting shoot on A3, 1 right", within the area that takes hold of that shoot.
- Right answer: the shoot is chosen and the tree stays as it was, as it does for a tap at 212, 252, or
  for a mouse click 10 pixels off. The page says that a drag ties a shoot, and the gardener made no
  drag and was shown no ring.
- What it did: the shoot became "Level shoot on D3, 1 right", the notch was gone, and that was saved,
  with no message. The save went from `life.2.comice.andante.0312.yyu0l0r0.n0R.end` to
  `life.2.comice.andante.0312.yyu0l0R0.end`. Undo takes it back, but not after a reload.
- How often: on the Fan, with nothing chosen, 10 of 200 taps at random points that take hold of a shoot
  changed the tree. I didn't see it at 820 by 1180. This was Chromium's touch emulation, with real
  touch input, and not a real phone.

### For the owner to decide

These aren't counted as bugs. README.md names all but the last.

- **A killed browser loses work without saying so.** I let two seasons pass, and killed Chromium 2 s
  later. The tree of year 4 came back in year 2.
- **An older link that's cut short can open as another tree, with no warning.**
  `?tree=3.comice.andante.0312.u-0l2-0r2-1l3`, less its last four characters, has 3 shoots and not 4.
- **A notch can be refused for a reason that the ticket doesn't list.** In year 1 the fourth is
  refused, though its peg is free, as the season has three units of vigor.
- **On a phone, a refusal's message covers Prune** for about 5 s, and part of the Tie buttons.

### What I tried

All of it was on the built site, in Chromium, and nothing else went wrong.

- 7,000 random seasons, ties, notches, cuts, Undos, Redos, reloads, links and trips through the
  Nursery, up to year 36 and on full walls. After each, the shoots and the dotted shoots, with their
  notched and woken marks, matched a separate model of the rules.
- Two tabs, a frozen tab, Back to a cached page after changing a link's tree, full storage, an
  unreadable save, and 400 set-aside trees (the Nursery opened in 0.9 s).
- Links with the last year allowed, huge ids, too many notches, stray characters and odd ages.
- Drags at three window sizes with a season passing midway, double clicks, and the phone's layout
  from the seedling to a full wall, where Prune always fitted.
- Both WAV files, for the seedling, a late bell and a full wall: none clips, and the seedling's two
  have the same first note. With the real speaker, a loop kept time through ten presses of Notch, and
  the life of the ticket's case 7 had its 104 notes and showed no notch.

I didn't try other browsers, a life near the ten-minute limit, a stalled page, or listening by ear.

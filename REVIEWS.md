# Reviews

The bugs in both of these reviews have been fixed, and so have the two things that the second one left
for the owner to decide.

## 2027-01-09, a second review, at 4c4874f

The code is the same as in the review below, so its bug is still open too.

### Bugs

**1. On a phone, a tap on the very middle of a shoot can choose its neighbor, so the wrong branch is
pruned or tied.**

- Input, on a touch screen of 390 by 800 with nothing saved. This is the ticket's case 3.
  1. Let three seasons pass.
  2. Tap at x 195, y 245. That's on the leader's own wood, halfway from D3 to A3, where no other wood
     is drawn.
  3. Press Prune.
- Right answer: "Upright shoot on A3, middle" is chosen and then cut, since that's the shoot that was
  touched. A click on the same part of it at 1280 by 800 does choose it.
- What it did: it chose "Slanting shoot on A3, 1 right", as it does from y 240 to 246. The outline and
  the card's title show that, but the button says "Prune 3 shoots" for either. The right arm was cut
  and the leader stayed, and the save became
  `life.4.comice.andante.0312.yyu0l0r0yu1l2r3u2yx3u4u7l5u5p1.0r.end`. A drag from the same point to
  225, 260 tied the right arm level. Undo takes either back, until a reload.
- How often: the leader does this from the first season on. With one tap on the middle of each shoot,
  9 of 38 chose another shoot on a seedling left for eight seasons, 6 of 42 on the Fan, and 3 of 30 on
  the Windswept. None did on the Espalier or the Candelabra, or with a mouse at 1280 by 800.
- It isn't the bug below, in which the right shoot is chosen and then tied. As there, this was
  Chromium's touch emulation, and not a real phone.

**2. With "reduce motion" on, the trunk and all wood but this year's all but vanish.**

- Input: turn on the system's setting for less motion (I had Chromium emulate
  `prefers-reduced-motion: reduce`). Let three seasons pass, or plant the Espalier.
- Right answer: the same tree as without the setting, only without the animation. The wood is what the
  gardener has to see in order to choose, tie and prune it.
- What it did: 8 of the grown seedling's 13 shoots, and all 36 of the Espalier's, were drawn with no
  fill, as faint lines. At 390 by 800 the leaves and this year's shoots seem to float on the wall, with
  no trunk or forks to see. Nor is the motion gone: pears and blossom still swell for 0.9 s, and the
  wood still bends for 0.35 s.

### For the owner to decide

- **A link's tree can disappear while it's being looked at.** I opened a link in a second tab, and
  changed the tempo in the first. The second went back to my own tree, with Undo off and the link gone
  from its address. README.md says that other tabs follow a change, but not that it ends a visit.
- **On a phone, a tap on a second shoot can tie the one that's chosen.** On the Espalier, tap the
  leader at 195, 245, and then the wood of "Level shoot on A3, 1 right" at 218, 228. That's outside the
  ring that's drawn on the peg, but counts as a tap on it, so the leader and all above it move over.

### What I tried

All of it was on the built site, in Chromium, and nothing else went wrong.

- 2,000 taps on or just beside shoots, on phones held sideways and on tablets, and 200 double clicks
  with a mouse. None tied or pruned anything. On the Nursery's four trees, the shears never lay where
  their shoot is taken hold of.
- The largest life, played in real time. It took 601 s, and all 8,360 notes and bells were handed to
  the audio before they were due.
- The life of the ticket's case 7 in a hidden tab and on a processor slowed six times, with all 104
  notes each time. With a stall of 5 s it dropped 32 notes, and still ended on time.
- Both WAV files for one line of 61 shoots, whose loop lasts four minutes. They took 20 s and 32 s.
- Shortcuts while each dialog is open, double clicks on the Nursery's buttons, the motif by keyboard
  with rests and Undo, a season while Prune has the focus, forced colors, and widths down to 320.

I didn't try other browsers, a real phone, a screen reader, or listening by ear.

## 2027-01-09, at 2a40150

### Bugs

**1. On a phone, a tap that should choose a slanting shoot can tie it too, and lose a notch.**

- Input, on a touch screen of 390 by 800 with nothing saved:
  1. Let one season pass. Tap the trunk, and press "Notch level to the right".
  2. Tap bare wall, so that nothing is chosen and no rings show.
  3. Tap once at x 218, y 252, without moving the finger. That's 10 pixels below and to the right of
     the middle of "Slanting shoot on A3, 1 right", within the area that takes hold of that shoot.
- Right answer: the shoot is chosen and the tree stays as it was, as it does for a tap at 212, 252, or
  for a mouse click 10 pixels off. The page says that a drag ties a shoot, and the gardener made no
  drag and was shown no ring.
- What it did: the shoot became "Level shoot on D3, 1 right", the notch was gone, and that was saved,
  with no message. The save went from `life.2.comice.andante.0312.yyu0l0r0.n0R.end` to
  `life.2.comice.andante.0312.yyu0l0R0.end`. Undo takes it back, but not after a reload.
- How often: on the Fan, with nothing chosen, 10 of 200 taps at random points that take hold of a shoot
  changed the tree. I didn't see it at 820 by 1180. This was Chromium's touch emulation, with real
  touch input, and not a real phone.

### For the owner to decide

These aren't counted as bugs. README.md names all but the last.

- **A killed browser loses work without saying so.** I let two seasons pass, and killed Chromium 2 s
  later. The tree of year 4 came back in year 2.
- **An older link that's cut short can open as another tree, with no warning.**
  `?tree=3.comice.andante.0312.u-0l2-0r2-1l3`, less its last four characters, has 3 shoots and not 4.
- **A notch can be refused for a reason that the ticket doesn't list.** In year 1 the fourth is
  refused, though its peg is free, as the season has three units of vigor.
- **On a phone, a refusal's message covers Prune** for about 5 s, and part of the Tie buttons.

### What I tried

All of it was on the built site, in Chromium, and nothing else went wrong.

- 7,000 random seasons, ties, notches, cuts, Undos, Redos, reloads, links and trips through the
  Nursery, up to year 36 and on full walls. After each, the shoots and the dotted shoots, with their
  notched and woken marks, matched a separate model of the rules.
- Two tabs, a frozen tab, Back to a cached page after changing a link's tree, full storage, an
  unreadable save, and 400 set-aside trees (the Nursery opened in 0.9 s).
- Links with the last year allowed, huge ids, too many notches, stray characters and odd ages.
- Drags at three window sizes with a season passing midway, double clicks, and the phone's layout
  from the seedling to a full wall, where Prune always fitted.
- Both WAV files, for the seedling, a late bell and a full wall: none clips, and the seedling's two
  have the same first note. With the real speaker, a loop kept time through ten presses of Notch, and
  the life of the ticket's case 7 had its 104 notes and showed no notch.

I didn't try other browsers, a life near the ten-minute limit, a stalled page, or listening by ear.

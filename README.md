# Pruning a Pear Tree Fugue

Train a pear tree along wires, and hear the sap play its branches. A pulse rises from the ground and
divides at each fork. Every shoot plays your motif, at the pitch of its wire and the speed of its
slope. The page synthesizes all of its own sound.

- **Play** sends the sap up the tree, loop after loop.
- **Let a season pass** grows the dotted shoots, one for each unit of vigor.
- **Drag a shoot** to tie it to another peg, or **choose one** and prune it. Pointing at the shears
  shows what would go, and which buds would wake.
- Change the motif, the scale and the tempo beside the wall. The **Nursery** has trained trees, and
  **Share** gives a link or a WAV file. Your tree is kept in the browser, and Undo takes back a change.

It's written in Stet, whose pages are experimental. It has been tried only in Chromium, and its sound
has been measured by tests but not judged by ear.

    stet run --watch    # serves it at http://127.0.0.1:8080
    stet prove          # proves the claims
    stet test           # runs the tests, some of them in Chromium
    stet release        # writes the site to site/dist

## The rules that it keeps

**New growth uses exactly the season's whole units of vigor, shared by light and position.**
- Proved: a season that passes adds exactly one shoot for each unit, and leaves the old wood as it
  was. Apart from those that cuts wake, the bud that's picked for a unit draws at least as hard as
  any other that has room, and one is found whenever any has room. A cut never takes light from a peg.
- Only tested: how light and position set a bud's draw, that a season gives every unit that the cuts
  leave to the picked bud, and that it's refused only when the wall lacks room.

**Each cut wakes a bud below it next season, whenever one has room and the vigor lasts.**
- Proved: a cut is remembered after the year's earlier ones, moves with its shoot in a tie, and goes
  when that shoot is cut away. A season that passes serves those cuts first and in order, each with a
  shoot of its own, from the nearest wood on the way down that has a bud that counts. A cut goes
  without only if no bud counts or the vigor is spent, and none is left waiting afterward.
- Only tested, against hand-worked cases and a slow model: which shoots are on the way down, that
  the strongest of that shoot's buds is the one that grows, and that the dotted shoots are the ones
  that grow, also after Undo, a reload or a link.

**A branch never sounds before the pulse reaches its fork.**
- Proved: no note of the score, and no pear's bell, starts before the pulse reaches its shoot's fork.
  A shoot's notes start only after those of all the wood that carries it have ended, though a sound
  may ring on. Every shoot on the tree has notes in the score, and nothing else does.
- Only tested: the notes' exact times and pitches, against hand-worked cases and a slow model of the
  pulses, and that the page plays them at those times.

**Pruning silences only that branch and what grows from it.**
- Proved: any shoot but the trunk can be cut, and the cut removes just that branch. The score
  afterward is the old one without that branch's notes, with every other at the same pitch and time.
- Only tested: which shoots count as a branch, that a cut in the middle of a loop hushes them while
  the rest play on, and that no other note gets quieter.

**The tree stays a tree.** It's proved that there's always a trunk, that every other shoot grows from
one on the tree, and that each ends at a peg of its own on the wall. A tie changes one heading, and
is refused exactly when the result wouldn't fit.

The proofs are about calls that return, and don't rule out a panic. The drawings, the gestures,
saving, links, pears and the synthesizer are only tested. Two things have no test: the real speaker's
timing and fades, since the page tests listen through a fake one, and the dropping of late notes
after the page has stalled.

## What a cut wakes

- In the first season after a cut, one unit of vigor goes to a bud on the shoot that the cut was made
  from. If that has no bud with a free peg, it goes to the nearest shoot on the way down to the ground
  that has. If none has, the cut wakes nothing, and uses no unit.
- A bud that would put back a shoot cut this year doesn't count. That's a bud at the same fork with
  the same heading, so one from another fork may take the empty peg. Among the shoot's other buds,
  light and position choose.
- The year's cuts are served first, earliest first, while the vigor lasts. None waits for another
  year. The units that are left are shared by light and position, and may put a cut shoot back.
- A cut moves with its shoot in a tie, and is forgotten if that shoot is itself cut away.
- The dotted shoots and a cut's preview show the woken buds. Undo takes back a cut's waking, and a
  reload or a link keeps it. A save or a link that lists no cuts opens with none waiting.

## What the brief left open

- A shoot runs from one peg to the next. Its wire is the one at its tip. The six wires take turns at
  D and A, like a fugue's subject and answer.
- Upright, slanting and level wood take 2, 3 and 4 ticks for each step of the motif.
- A season has 3 units of vigor, then 4, and then 5 every year. If the wall hasn't room for all of
  them, the season doesn't pass, and the page asks for a cut.
- Tending is done between loops, but nobody has to wait: a tie, a season or a new motif ends the loop
  and starts the next. A cut lets the loop go on, so that you hear the one voice drop out.
- A tie carries the whole branch along. The trunk can be tied but not cut. Slanting shoots may cross.
- Shaded shoots play more softly, so a cut above them is heard at once as well as next year.
- A tree from a link replaces your saved one only when you change it. Undo doesn't outlast a reload.

## The code

It's all in site/src.

| | |
|-|-|
| The rules, with no vars or views | wall, tree, growth, waking, fruit, motif, tuning, score, garden, label, forms |
| The sound | performance, synth, studio, speaker, player, recording, wave_file |
| The state | gardener, preview, commands |
| The picture | stage, geometry, limbs, scenery, pear_tree, sap, handles, navigation, wording |
| The rest of the page | app, controls, roll, shoot_card, music_cards, nursery, sharing, help, welcome |

It uses Stet's look, icons, dialogs, toasts, tooltips, shortcuts, list keys and undo. It leaves out
extra/tree_view, which draws a tree as rows of text, and extra/zoomable, since the wall always fits
its frame and a drag on it ties a shoot.

# Pruning a Pear Tree Fugue

This page lets you train a pear tree along wires, and hear the sap play its branches. Every fork adds
a voice, and every cut redirects next year's growth. The page makes all of its own sound, and keeps
your tree in the browser.

It's written in Stet, whose pages are experimental. It has been tried only in Chromium, and its sound
has been measured by tests but not judged by ear.

## Running it

Run `stet run --watch`, open http://127.0.0.1:8080 and turn your sound on. Then try this:

1. Press **Play**. The seedling's one shoot plays a motif of four notes, over and over.
2. Press **Let a season pass**. The three dotted shoots grow, and you hear three voices.
3. Click the upright shoot above the trunk, and press **Prune 1 shoot**. Its voice drops out, and a
   gold bud appears on the lowest wire, to the left of the trunk. Your cut has woken it.
4. Press **Let a season pass** again. The gold bud grows into a level shoot, and a second into each
   loop you hear it play the motif on a low, slow reed.

You can also drag a shoot to tie it, plant a trained tree from the **Nursery**, or press **Share** for
a link or a WAV file. These commands check the page and build it:

    stet prove           # proves the claims
    stet test --scripts  # runs the tests, which need Chromium and Python 3
    slow/longest_life.sh # records the largest life, which takes over a minute
    stet release         # writes the site to site/dist

## Rules and limits

### The tree and its music

- The wall has six wires of eleven pegs, tuned in turn to D and A. A shoot runs from its fork to a
  neighboring peg that no other shoot has. Slanting shoots may cross.
- A pulse rises from the ground and divides at each fork, and no branch sounds before it gets there.
  Each shoot plays the motif at the pitch of the wire at its tip, and more softly in the shade.
- The motif has three to six steps, which can't all be rests. A step takes 2 ticks on upright wood, 3
  on slanting wood and 4 on level wood. The tempo sets the tick, and the variety sets the scale.
- A level shoot that's two years old and has 40% of the light bears a pear, which rings like a bell.

### Tending

- A **tie** bends a shoot to another heading, and carries its branch along. It's refused if any of the
  branch would leave the wall or take another shoot's peg.
- A **cut** removes and silences a shoot and all that grows from it. The trunk can be tied but not cut.
- A **notch** picks one of a shoot's five buds to grow next season, and a second press takes it away.
  It's refused if its peg is off the wall, has a shoot or is another notch's, or if every unit of the
  season's vigor already has a notch.
- When the page refuses a tie, a cut or a notch, it says why.
- A cut belongs to the shoot that it was made from, and a notch to its bud's shoot. Each moves with
  that shoot in a tie, keeping its heading, and is forgotten if the shoot is cut away. A notch is also
  forgotten if a tie leaves its peg off the wall, taken, or an earlier notch's.
- A loop plays on through a cut or a notch. A tie, a season, a change of music, Undo or Redo starts
  the next loop at once.
- Undo takes back the latest 200 changes, but its steps don't outlast a reload.

### Seasons

The first season has 3 units of vigor, the second has 4, and each later one has 5. Every unit grows
one shoot. The page dots those shoots beforehand, and serves them in this order:

1. **Notched buds** grow in the order of their notches, however low or shaded they are, and even where
   a shoot was just cut. They're dotted as blue arrowheads on dashed stems.
2. **Each cut wakes a bud**, earliest cut first, while the vigor lasts. It's the strongest bud with a
   free peg on the shoot that the cut was made from, or else on the nearest shoot below that has one.
   A bud with the same fork and heading as a shoot cut this year doesn't count. If no bud counts, the
   cut uses no unit. Woken buds are solid gold.
3. **The other units** go in turn to the bud that's strongest by light and position, which may put a
   cut shoot back. These buds are green and hollow.

No notch or cut waits for a later season. If the wall hasn't room for every unit, the season doesn't
pass, and the page asks for a cut. A full wall can still be notched, and dots only its notched buds.

### The tree's life

- Each season remembers the tree as it was left, and a past year never changes. The life is the latest
  20 years, counting today. Undoing a season brings back any year that it pushed out.
- **Play its life** replaces any loop with one loop of each year, oldest first and with no gaps, and
  then stops. Every year has today's music, and its own light and pears. Listening saves nothing, and
  adds no step to Undo.
- The row of years marks the one that's playing, and starts the life from any of them. It's one stop
  for Tab. The arrow keys, Home and End move along it, and Enter or Space plays.
- The wall, the figures and the roll of notes show each year as its pulse leaves the ground, and the
  first year at once. Meanwhile no shoot is dotted, and none can be chosen or tended.
- Stop ends the life, and today's tree returns. So does any change, Undo or Redo, which acts on today's
  tree. No loop follows, unless you pressed **Hear a grown tree first**.

### Taps, clicks and drags

- A press takes the shoot whose drawn wood is nearest, and a mouse lights that one up beforehand. Where
  two are as near, it may take either. A press that moves 10 pixels becomes a drag.
- The press has to be on the wood, or beside a shoot's last three quarters. That reaches a quarter of
  the way to the next peg, or nearly half on a phone, and the browser may allow a finger a little more.
  A press on the rest of the wall lets the shoot go.
- The chosen shoot has a ring on each peg that it could be tied to. If it can be cut, it has shears too,
  except on a phone. A tap inside a ring or the shears goes to it, even where it hides wood. A tap just
  outside goes to it only if it's nearer than any wood. Neither acts unless it was showing before the
  press began.
- Pointing at the shears or Prune, or tabbing to Prune, shows what would go and which buds would wake.
  The shears keep clear of woken buds, and of notched ones too where they can.
- With the system's "reduce motion" on, the tree looks the same, but takes each new shape and color at
  once. The pulse still travels.

### Sound

- The first pulse starts a fifth of a second after you press a button to play.
- A note that's silenced fades to a hundredth in about 0.1 s, or never begins. The echo of what was
  already played takes up to 2.4 s to die.
- The sound is matched to the picture whenever it's ahead, or behind by both 50 ms and two jumps of the
  audio's clock. As the match settles, the rhythm may shift by one jump in all.
- After the page stalls, a note that's over half a tick late is dropped. If the audio stalls, the pulse
  goes on, and every 40 ms the waiting notes that are over 150 ms late are dropped.
- A WAV file holds one loop or the whole life, and strikes its first note as hard as any other. A life's
  file runs on until its last echo has died. A life with over ten minutes of music gives a message and
  no file. Ten minutes of a full wall took 80 s and 640 MB to record, for a file of 77 MB.

### Saves, links and other tabs

- Your tree is saved at every change, though a browser that's killed may lose up to a minute of saves.
  If a save can't be read, the page says so and starts a seedling. The first change then copies the
  old text to the key `pear-tree.unread`.
- A tree from a link, or from Hear a grown tree first, is a **visitor**. It takes the place of yours
  only once you change it, and Undo takes that back. A link to the very tree that you have isn't a visit.
- Before a visitor or a tree from the Nursery replaces yours, yours is set aside in the Nursery for
  good, unless it's a bare seedling or one of the Nursery's own.
- Every tab that shows your tree follows a change in another, and loses its steps for Undo. A tab with
  a visitor keeps it and plays on. Its Undo then has one step, to your tree as the other tab left it,
  which is also the tree that it would set aside.
- Saves, links and set-aside trees hold the whole life, and the waiting cuts and notches in order.
  Leaves and blossom keep their places in them, and from year to year.
- Those in the older format still open. They and the Nursery's trained trees get a life from their
  shoots' ages: each year has the shoots that had grown by then, on wood that had too, tied as they
  are on opening.
- A link opens in any year up to a billion. A tree grown from a seedling, with up to five ties or cuts
  a year, has a link of under 2,000 characters for at least a million years.
- A link is refused if it's cut short, though one in the older format may open as a smaller tree. It's
  also refused if it has an impossible notch, or more shoots and cuts than the wall has pegs.

## What is proved, and what is only tested

The proofs cover how the tree and its notes are worked out. They don't rule out a panic. Those about
hushing the speaker and about other tabs assume that the page behaves as Stet's experimental model says.

- **The tree stays a tree.** It has one trunk, every other shoot grows from one on the tree, and each
  has a peg of its own. A tie changes one heading, and is refused just when the result wouldn't fit.
- **A season spends exactly its vigor,** in the order given above, and leaves the old wood alone. It's
  refused just when no choice of buds would fit. The forecast is just the shoots that it adds, and calls
  the wall full just when the season is refused. Of two buds that are otherwise alike, the lower or more
  shaded is never stronger. How many units a year has, which of two equal buds grows, and how each
  dotted shoot is marked are only tested.
- **Notches and cuts are made, moved and forgotten by the rules under Tending.** A notch changes no
  note's time, pitch or instrument, and not the loop's length. That it changes no note's loudness or
  side, and which reason a refusal gives, are only tested.
- **No branch sounds early.** A loop has notes for every shoot, the pears' bells and nothing else, and
  lasts until the pulse has reached every tip. Each note starts while the pulse is on its shoot, and
  after every note of the wood below has started. By the latest match of the clocks, the audio gets no
  start that's early, and a late note is dropped or starts before one that's due a step later. The
  exact times and pitches, and that each shoot plays the whole motif, are only tested.
- **A cut silences only its branch.** It removes just that wood, tells the speaker to hush just those
  shoots, and takes no light from any peg. Every other note keeps its time, pitch and instrument, and
  the only new sound is the bell of a pear that the light has ripened. That no other note gets quieter
  or changes sides is only tested.
- **The life has every year once and in order,** each with its own tree and today's music. Each lasts
  one loop, holds the starts of its notes, begins as the last ends, and is picked to be shown for just
  that time. No tie, notch, cut or season changes a past year, and a season drops only the oldest of 20.
  A life from ages has just the shoots that its rule gives. That the page plays those notes, and how it
  behaves meanwhile, are only tested.
- **Taking up another tab's save leaves a visitor alone,** and doesn't call for its music to end. That
  it plays on, and that the other tab's work is never lost, are only tested.

Everything else is only tested. That includes the controls, the picture, what reaches the ear and when,
the WAV files, and that Undo, a save or a link gives back the same tree. The page tests listen through
a fake speaker, and test/sound.py listens to the real one in Chromium. No test covers the delay of a
real sound card, a real phone or a screen reader.

## The code

The page is in site/src, where a module's tests are in the .tests file of the same name.

| Part | Modules |
|-|-|
| The rules, with no vars or views | wall, tree, growth, forecast, fruit, motif, tuning, score, garden, life, label, changes, forms |
| What the claims mean, which never runs | branching, competing, waking, room, hearing |
| The sound | performance, timing, synth, studio, speaker, player, recording, wave_file |
| The state | gardener, shelf, preview, commands |
| The picture | stage, geometry, limbs, scenery, pear_tree, sap, handles, rings, shears, wording |
| Input on the picture | touch (what a press takes), pointer, drag, navigation |
| The rest of the page | app, controls, years, roll, shoot_card, music_cards, nursery, sharing, help, welcome |
| Page tests with no module of their own | tending, notching, saving, visiting, other_tabs |
| The tests' helpers | page_steps, detours, listener, sketches |

The scripts test/sound.py and test/motion.py try the built site, and share test/harness.py.

The page uses Stet's look, icons, dialogs, toasts, tooltips, shortcuts, list keys and undo. It leaves out
extra/tree_view, which draws a tree as rows of text, and extra/zoomable, since the wall always fits its
frame and a drag on it ties a shoot. The row of years isn't widgets/tabs, which always has one tab
selected, and would start the life again at each arrow key.

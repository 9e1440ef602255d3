# Pruning a Pear Tree Fugue

Train a pear tree along wires, and hear the sap play its branches. A pulse rises from the ground and
divides at each fork. Every shoot plays your motif, at the pitch of its wire and the speed of its
slope. The page synthesizes all of its own sound.

- **Play** sends the sap up the tree, loop after loop.
- **Let a season pass** grows the dotted shoots, one for each unit of vigor.
- **Drag a shoot** to tie it to another peg, or **choose one** and prune it. Pointing at the shears, or
  tabbing to Prune, shows what would go and which buds would wake.
- **Notch** a bud of the chosen shoot, and it grows next season.
- **Play its life** plays one loop of each year, and the row of years starts it from any of them.
- Change the motif, the scale and the tempo beside the wall. The **Nursery** has trained trees, and
  **Share** gives a link, or a WAV file of one loop or the whole life. Your tree is kept in the
  browser, and Undo takes back a change.

It's written in Stet, whose pages are experimental. It has been tried only in Chromium, and its sound
has been measured by tests but not judged by ear.

    stet run --watch     # serves it at http://127.0.0.1:8080
    stet prove           # proves the claims
    stet test            # runs the tests, some of them in Chromium
    stet test --scripts  # also listens to the real speaker and tries "reduce motion", with Python 3
    slow/longest_life.sh # records the largest life, which takes over a minute
    stet release         # writes the site to site/dist

## The rules that it keeps

The proofs cover how the tree and its notes are worked out. For every rule, these are only tested:
- **The controls and the picture:** that a tap, a drag or a key does what was meant, and that the wall,
  the dotted shoots and their colors, the figures and the roll show what was worked out. So is all that's
  said below about taps and about less motion.
- **The sound:** that each note reaches the ear once and on time, even after a stall or when the
  audio's clock drifts or stops. So are the synthesizer and the WAV files.
- **Getting a tree back:** that Undo, a reload, a link or the Nursery gives the same shoots, cuts,
  notches and life. So are a link's length, and its refusal when it's cut short.

**New growth uses exactly the season's whole units of vigor, shared by light and position.**
- Proved: a season adds exactly one shoot for each unit, and leaves the old wood as it was. It's
  refused just when no choice of buds could fit that many shoots on the wall.
- Proved: after the notches and the cuts, each unit that's left goes in turn to the strongest bud with
  a free peg, by the formula in competing.stet. Of two buds that are otherwise alike, the lower or
  more shaded one is never stronger. A cut never takes light from a peg.
- Only tested: how many units each year has, and which of two equally strong buds grows.

**Every notch grows next season, just where it's dotted, and changes no note until then.**
- Proved: a notch is accepted just when a unit of vigor is left for it, and its peg is on the wall with
  no shoot or other notch. Taking a notch away leaves the others.
- Proved: a season grows the notched buds first and in order, each from its own shoot to the peg that
  was forecast, and leaves no notch. With no notches, all of the vigor goes to the cuts and other buds.
- Proved: a cut forgets just the notches on its branch. A tie carries each with its shoot, and forgets
  just those that it leaves off the wall, on a shoot's peg or on an earlier notch's.
- Proved: making or removing a notch adds no note or bell, and leaves each its time, its pitch and its
  instrument. The loop keeps its length.
- Only tested: that a loop plays on through a notch, that no note gets louder or softer or changes
  sides, and which reason a refusal gives.

**Each cut wakes a bud below it next season, whenever one has room and the vigor lasts.**
- Proved: the year's cuts are kept in order. Each moves with its shoot in a tie, and is forgotten when
  that shoot is cut away.
- Proved: straight after the notches, each cut in turn wakes one bud that has a free peg and wouldn't
  put back a shoot cut this year. It's the strongest such bud on the nearest shoot that has one, on the
  way down to the ground. A cut goes without only if there's no such bud or the vigor is spent, and
  none waits for another year.
- Proved: the forecast is just the shoots that the season adds.
- Only tested: which of the forecast's shoots are marked as woken.

**A branch never sounds before the pulse reaches its fork.**
- Proved: every shoot on the tree has notes, and a loop has only those and the pears' bells. Each
  starts while the pulse is on its shoot, and after every note of the wood that carries it, though
  those may ring on. The loop lasts until the pulse has reached every tip.
- Proved: the audio's clock is never given a start that's earlier than the note is due, going by its
  latest match with the page's clock. Between two such matches, a late note is either dropped or
  starts before one that's due a step later.
- Only tested: the pulse's exact times, the notes' pitches, and that every shoot plays the whole motif.

**Pruning silences only that branch and what grows from it.**
- Proved: any shoot but the trunk can be cut, and the cut removes just that shoot and the wood that
  leads down to it, peg by peg. The speaker is told to hush those shoots, and no others.
- Proved: afterward the loop has no note or bell of that branch, and every other one keeps its time,
  its pitch and its instrument. The only new sound is the bell of a pear that the cut's light has
  ripened.
- Only tested: that the loop goes on through a cut, that no other note gets quieter or changes sides,
  and that the speaker fades the notes that it's told to, and only those.

**Each year of the life has just the notes that Play gives that year's tree.**
- Proved: the life has every year from the chosen one to today, once and in order, each with its own
  tree and today's music. Each lasts one loop, holds the starts of all of its notes, and begins just as
  the last ends. Each is picked to be shown from its own pulse to the next year's, and keeps the rule
  about forks.
- Only tested: that each year's notes are the ones played, what ends the life, that nothing can be
  tended meanwhile, and that listening saves nothing and adds no step to Undo.

**A past year's tree never changes.**
- Proved: a tie, a notch or a cut leaves the past alone. A season adds the tree as it was left, and
  changes no other year. It drops only the oldest year, and only from a life that has 20.
- Proved: a tree that came without a past, such as one from an older link, is given one in which each
  year has just the shoots that had grown by then, on wood that had too.

**Another tab's change never takes away a tree that you're visiting.**
- Proved: taking up another tab's save leaves the visitor as it was, and doesn't call for its loop or
  its life to end.
- Only tested: that it plays on, where Undo then goes, and that nothing you do with the visitor loses
  the other tab's change.

**The tree stays a tree.**
- Proved: there's always just one trunk, every other shoot grows from one on the tree, and each ends
  at a peg of its own on the wall. A tie changes one heading, and is refused just when the result
  wouldn't fit.

The proofs don't rule out a panic. Those about what the speaker is told to hush and about another tab's
change also assume that the page behaves as Stet's experimental model says.

The page tests listen through a fake speaker. test/sound.py listens to the real one: it runs the built
site from a folder in Chromium, steps the page's clock by hand, and has the audio engine render in
step with it. It taps each note before the echo. No test covers the delay of a real sound card.

## Taps, clicks and drags

- A press takes hold of the shoot whose wood is nearest, going by its drawn edge. Where wood crosses
  or forks and two are as near, it may be either. A mouse lights up the one that it would take.
- It has to be on the wood, or beside a shoot's last three quarters. That reaches a quarter of the way
  to the next peg, or nearly half on a phone, and the browser may allow a finger a little more. A press
  on the rest of the wall lets the shoot go.
- A ring ties, and the shears cut, only if they were showing before the press began.
- They're drawn over the wood, so a tap inside one goes to it, even where the shears hide a shoot. A
  tap just outside goes to it only if it's nearer than any wood.

## Less motion

With the system's "reduce motion" on, the tree looks just as it does without, and takes each new shape
and color at once. The sap's pulse still travels.

## What you hear

- A cut, Stop or a change fades the ringing notes to a hundredth in about 0.1 s, and those that
  haven't begun never do. The garden's echo of what was already played takes up to 2.4 s to die.
- The sound is matched to the picture whenever it's found ahead, or 50 ms behind. (If the audio's
  clock moves in jumps of over 25 ms, that's two jumps behind.) As the match settles, the rhythm may
  shift by one jump in all.
- Both WAV files strike their first note as hard as any other.
- After the page stalls, a note that's over half a tick late is dropped, and the rest are on time.
- If the audio is slow to start or is interrupted, the pulse goes on without it. Every 40 ms, the
  waiting notes that have become over 150 ms late are dropped.

## The tree's life

- When a season passes, the tree is remembered as it was left, after that year's ties and cuts. The
  life is those years and today's tree, the latest 20 in all. A past year never changes, and undoing
  a season brings back even a year that it pushed out.
- Play its life replaces any loop. It plays one loop of each year, oldest first, each starting just
  as the last ends, and then stops. Every year has today's motif, variety and tempo, and its own light
  and pears. Listening saves nothing, and adds no step to Undo.
- The row of years marks the one that's playing. It's one stop for Tab: the arrow keys, Home and End
  move along it, and Enter or Space starts the life from there.
- The wall, the figures and the roll change to each year as its pulse leaves the ground. The first
  year shows at once, a fifth of a second before its pulse. Meanwhile no dotted shoots show, and no
  shoot can be chosen, tied, notched or cut. One that was chosen is let go.
- Stop ends it, and today's tree returns. So does a season, Undo, Redo, planting, a change of music or
  another tab's change, each of which acts on today's tree. No loop starts afterward, unless the
  change was "Hear a grown tree first". A visitor's life plays on through another tab's change.
- Share offers the whole life as one WAV, which runs on until the last echo has died. A life with over
  ten minutes of music gives no file, and the page says why. The echo doesn't count toward that.
  Ten minutes of a full wall took 80 s and 640 MB to record here, for a file of 77 MB.

## What's kept

- Your tree is saved at every change, and other tabs that show it follow. Undo's steps don't outlast a
  reload or another tab's change. A browser that's killed may lose its latest saves, up to a minute of them.
- A tree from a link, or from "Hear a grown tree first", is only a visitor. It's saved once you
  change it, and Undo takes that back.
- Another tab's change leaves a visitor as it is, playing or not. Undo then has one step, to your own
  tree as that tab left it, and that's also the tree that's set aside if you change the visitor. A link
  to the very tree that you have isn't a visit.
- Before such a tree or one from the Nursery takes the place of yours, yours is set aside in the
  Nursery, unless it's a bare seedling or one of the Nursery's own. Nothing is ever removed from there.
- If the save can't be read, the page says so and starts a seedling. The first change copies the old
  text to the key `pear-tree.unread`.
- Saves, links and set-aside trees hold the whole life. Every shoot's leaves and blossom keep their
  places, after a reload and from year to year.
- Older ones still open. They and the Nursery's trained trees get a life from their shoots' ages: each
  earlier year has the shoots that had grown by then, on wood that had too, as they're tied on opening.
- A link opens in any year up to a billion. A tree grown from a seedling, with up to five ties or cuts
  a year, has one of under 2,000 characters for at least its first million years.
- A link that's cut short anywhere is refused, though an older one may still open as a smaller tree.
  A link with more shoots and cuts than the wall has pegs is refused too.

## Notches

- The chosen shoot has a Notch button for each heading. A notched bud grows next season, however low
  or shaded it is, and even where a shoot was just cut. No notch outlasts the season.
- Each takes one unit of the season's vigor. The notches are served first, in the order that they were
  made, then the cuts, and then the rest by light and position.
- A notch is refused, with the reason, if its peg is off the wall, has a shoot or is another notch's.
- **It's also refused once every unit of the season has a notch.** The ticket doesn't list that, but
  one more would either not grow, or grow on vigor that the season hasn't got.
- A wall that's too full for a season can still be notched. Just the notched buds are dotted then, and
  they grow once a cut lets the season pass.
- Pressing a notched bud's button takes the notch away. Making one and taking it away are each a step
  for Undo, and a loop plays on through them. Undo itself starts the next loop, as it always does.
- A notch moves with its shoot in a tie, and keeps its heading. It's forgotten if its shoot is cut
  away, or if a tie leaves its peg off the wall, taken, or an earlier notch's.
- Among the dotted shoots, a notched bud is a blue arrowhead on a dashed stem. None shows while the
  life plays. The shears keep off them where they can do so and still be clear of the woken buds.
- Saves, links and set-aside trees keep the notches in their order, and older ones open with none. A
  link with a notch that would have been refused is refused itself.

## What a cut wakes

- In the first season after a cut, one unit of vigor goes to a bud on the shoot that the cut was made
  from. If that has no bud with a free peg, it goes to the nearest shoot on the way down to the ground
  that has. If none has, the cut wakes nothing, and uses no unit.
- A bud that would put back a shoot cut this year doesn't count. That's a bud at the same fork with
  the same heading, so one from another fork may take the empty peg. Among the shoot's other buds,
  light and position choose.
- The year's cuts are served after its notches, earliest first, while the vigor lasts. None waits for
  another year. The units that are left are shared by light and position, and may put a cut shoot back.
- A cut moves with its shoot in a tie, and is forgotten if that shoot is itself cut away.
- The dotted shoots and a cut's preview show the woken buds, which are gold and solid where ordinary
  ones are green and hollow. The shears keep clear of them.
- Undo takes back a cut's waking, and a reload or a link keeps it. A save or a link that lists no cuts
  opens with none waiting.

## What the brief left open

- A shoot runs from one peg to the next. Its wire is the one at its tip. The six wires take turns at
  D and A, like a fugue's subject and answer.
- Upright, slanting and level wood take 2, 3 and 4 ticks for each step of the motif.
- A season has 3 units of vigor, then 4, and then 5 every year. If the wall hasn't room for all of
  them, the season doesn't pass, and the page asks for a cut.
- Tending is done between loops, but nobody has to wait: a tie, a season or a new motif ends the loop
  and starts the next. A cut lets the loop go on, so that you hear the one voice drop out.
- A tie carries the whole branch along. The trunk can be tied but not cut. Slanting shoots may cross.
- Shaded shoots play more softly, so a cut above them is heard at once as well as next year.

## The code

It's all in site/src, apart from the tests of the speaker and of less motion in test/, and the largest
recording's in slow/.

| | |
|-|-|
| The rules, with no vars or views | wall, tree, growth, fruit, motif, tuning, score, garden, life, label, changes, forms |
| What the claims mean, which never runs | branching, competing, waking, room, hearing |
| The sound | performance, timing, synth, studio, speaker, player, recording, wave_file |
| The state | gardener, shelf, preview, commands |
| The picture | stage, geometry, limbs, scenery, pear_tree, sap, handles, touch, shears, navigation, wording |
| The rest of the page | app, controls, years, roll, shoot_card, music_cards, nursery, sharing, help, welcome |

It uses Stet's look, icons, dialogs, toasts, tooltips, shortcuts, list keys and undo. It leaves out
extra/tree_view, which draws a tree as rows of text, and extra/zoomable, since the wall always fits
its frame and a drag on it ties a shoot. The row of years isn't widgets/tabs, which always has one
selected, and would start the life again at each arrow key.

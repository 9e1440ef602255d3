# Pruning a Pear Tree Fugue

Train a pear tree along wires, and hear the sap play its branches. A pulse rises from the ground and
divides at each fork. Every shoot plays your motif, at the pitch of its wire and the speed of its
slope. The page synthesizes all of its own sound.

- **Play** sends the sap up the tree, loop after loop.
- **Let a season pass** grows the dotted shoots, one for each unit of vigor.
- **Drag a shoot** to tie it to another peg, or **choose one** and prune it. Pointing at the shears, or
  tabbing to Prune, shows what would go and which buds would wake.
- **Notch** a bud of the chosen shoot, and it grows next season.
- **Play its life** plays one loop of each year, and the row of years starts it from any of them.
- Change the motif, the scale and the tempo beside the wall. The **Nursery** has trained trees, and
  **Share** gives a link, or a WAV file of one loop or the whole life. Your tree is kept in the
  browser, and Undo takes back a change.

It's written in Stet, whose pages are experimental. It has been tried only in Chromium, and its sound
has been measured by tests but not judged by ear.

    stet run --watch     # serves it at http://127.0.0.1:8080
    stet prove           # proves the claims
    stet test            # runs the tests, some of them in Chromium
    stet test --scripts  # also listens to the real speaker, which takes Python 3
    slow/longest_life.sh # records the largest life, which takes over a minute
    stet release         # writes the site to site/dist

## The rules that it keeps

**New growth uses exactly the season's whole units of vigor, shared by light and position.**
- Proved: a season that passes adds exactly one shoot for each unit, and leaves the old wood as it
  was. Each unit that the notches and the cuts leave goes, in its turn, to a bud that draws at least
  as hard as any other with room. A season is refused just when no choice of buds could fit all of
  its shoots.
- Proved: a bud's draw follows the formula in competing.stet. Of two buds that are otherwise alike,
  the lower or more shaded one never draws harder. A cut never takes light from a peg.
- Only tested: how many units each year has, and which of two equally strong buds grows.

**Every notch grows next season, just where it's dotted, and changes no note until then.**
- Proved: each notched bud is on the tree, and has a free peg of its own. A notch is accepted just
  when that holds and a unit of vigor is left for it, and a second press takes away that one alone.
  That there are no more notches than units is also checked whenever a garden is made.
- Proved: a season that passes grows the notched buds first and in order, each from its own shoot to
  its own peg, and leaves no notch. Those are the shoots that are worked out as notched. With no
  notches, the cuts and the other buds have the tree as it was, and all of the vigor.
- Proved: a cut forgets just the notches on its branch. A tie carries each with its shoot, and forgets
  just those that it leaves off the wall, on a shoot's peg or on an earlier notch's.
- Proved: a notch or its removal leaves every note and bell its time, its pitch and its instrument,
  adds none, and keeps the loop's length. Its button neither ends the loop nor hushes it.
- Only tested: which reason a refusal gives, that the notched shoots are dotted in their own look,
  Undo, and that a reload, a link or the Nursery gives back the same notches.

**Each cut wakes a bud below it next season, whenever one has room and the vigor lasts.**
- Proved: a cut is remembered after the year's earlier ones, moves with its shoot in a tie, and goes
  when that shoot is cut away. A season that passes serves those cuts in order, straight after the
  notches, each with a shoot of its own, from the nearest wood on the way down that has a bud that
  counts. The strongest of that shoot's buds that count is the one that grows. A cut goes without only
  if no bud counts or the vigor is spent, and none is left waiting afterward. The forecast is just
  what the season adds.
- Only tested: that the dotted shoots are drawn from that forecast, and that it's the same after Undo,
  a reload or a link.

**A branch never sounds before the pulse reaches its fork.**
- Proved: a shoot's phrase has each note of the motif once, and the loop lasts until the pulse has
  reached every tip. The page's cues are the score's notes and the pears' bells, with none missing and
  nothing added. Every shoot on the tree has some, and nothing else does. Each starts while the pulse
  is on its shoot, and after every cue of the wood that carries it. A shoot's notes in the score start
  only after that wood's have ended, though a sound may ring on.
- Proved: the start that's worked out for a note is never before it's due, by the speaker's latest
  reading of its two clocks. A late note that's kept still starts before one that's due a step later,
  if the clocks haven't been matched again in between.
- Only tested: the pulse's exact times and the notes' pitches, against hand-worked cases and a slow
  model, and that the score is made of whole phrases. So is all that lies between the cues and the
  ear: that each is handed over once and on time, and what's heard after a stall or when the audio's
  clock drifts, starts late or stops.

**Pruning silences only that branch and what grows from it.**
- Proved: a branch is just the wood that leads down, peg by peg, to its base. Any shoot but the trunk
  can be cut, and the cut removes just that branch. The shears tell the speaker to hush the ids of
  that branch's shoots, and of no other shoot on the tree.
- Proved: afterward no cue of that branch is left, and every other note and bell keeps its time, its
  pitch and its instrument. The only new sound is the bell of a pear that the cut's light has ripened.
- Only tested: that the loop goes on through a cut, that no other note gets quieter or changes sides,
  and that the speaker fades the notes that it's told to, and only those.

**Each year of the life has just the notes that Play gives that year's tree.**
- Proved: the piece has every year from the chosen one to today, once and in order, each with its own
  tree and year and with today's music. Each lasts one loop, and starts just as the last ends. A
  loop's cues all start within it, and the rule about forks holds for any tree, so for each year's.
  From one year's pulse to the next, that's the year that is picked to be shown.
- Only tested: that the player hands over those cues at those times, that the wall, the figures and the
  roll draw the year that's picked, what ends the life, and that nothing can be tended meanwhile. So
  is the WAV.

**A past year's tree never changes.**
- Proved: a tie, a notch or a cut leaves the past alone. A season adds the tree's shoots as they were
  left, and drops only the oldest year, and only from a life that has 20. No other year's shoots change.
- Proved: in a life from ages, each earlier year has just the shoots that had grown by then, on wood
  that had too.
- Only tested: that Undo restores the life, that listening saves nothing and adds no step, and that a
  reload, a link or the Nursery gives the same life back. So are a link's length, and its refusal when
  it's cut short.

**The tree stays a tree.** It's proved that there's always just one trunk, that every other shoot
grows from one on the tree, and that each has an id of its own and ends at a peg of its own on the
wall. A tie changes one heading, and is refused exactly when the result wouldn't fit.

The proofs are about calls that return, and don't rule out a panic. Those about the shears and the
Notch buttons also assume that the page's vars behave as Stet's experimental model says. The drawings,
the gestures, saving, links, blossom and the synthesizer are only tested. So is the step from a season,
a tie, a notch or a cut that's been worked out to the tree that the page shows.

The page tests listen through a fake speaker. test/sound.py listens to the real one: it runs the built
site from a folder in Chromium, steps the page's clock by hand, and has the audio engine render in
step with it. It taps each note before the echo. No test covers the delay of a real sound card.

## What you hear

- A cut, Stop or a change fades the ringing notes to a hundredth in about 0.1 s, and those that
  haven't begun never do. The garden's echo of what was already played takes up to 2.4 s to die.
- The sound is matched to the picture whenever it's found ahead, or 50 ms behind. (If the audio's
  clock moves in jumps of over 25 ms, that's two jumps behind.) As the match settles, the rhythm may
  shift by one jump in all.
- Both WAV files strike their first note as hard as any other.
- After the page stalls, a note that's over half a tick late is dropped, and the rest are on time.
- If the audio is slow to start or is interrupted, the pulse goes on without it. Every 40 ms, the
  waiting notes that have become over 150 ms late are dropped.

## The tree's life

- When a season passes, the tree is remembered as it was left, after that year's ties and cuts. The
  life is those years and today's tree, the latest 20 in all. A past year never changes, and undoing
  a season brings back even a year that it pushed out.
- Play its life replaces any loop. It plays one loop of each year, oldest first, each starting just
  as the last ends, and then stops. Every year has today's motif, variety and tempo, and its own light
  and pears. Listening saves nothing, and adds no step to Undo.
- The row of years marks the one that's playing. It's one stop for Tab: the arrow keys, Home and End
  move along it, and Enter or Space starts the life from there.
- The wall, the figures and the roll change to each year as its pulse leaves the ground. The first
  year shows at once, a fifth of a second before its pulse. Meanwhile no dotted shoots show, and no
  shoot can be chosen, tied, notched or cut. One that was chosen is let go.
- Stop ends it, and today's tree returns. So does a season, Undo, Redo, planting, a change of music or
  another tab's change, each of which acts on today's tree. No loop starts afterward, unless the
  change was "Hear a grown tree first".
- Share offers the whole life as one WAV, which runs on until the last echo has died. A life with over
  ten minutes of music gives no file, and the page says why. The echo doesn't count toward that.
  Ten minutes of a full wall took 80 s and 640 MB to record here, for a file of 77 MB.

## What's kept

- Your tree is saved at every change, and other tabs follow it. Undo doesn't outlast a reload or
  another tab's change. A browser that's killed may lose its latest saves, up to a minute of them.
- A tree from a link, or from "Hear a grown tree first", is only a visitor. It's saved once you
  change it, and Undo takes that back.
- Before such a tree or one from the Nursery takes the place of yours, yours is set aside in the
  Nursery, unless it's a bare seedling or one of the Nursery's own. Nothing is ever removed from there.
- If the save can't be read, the page says so and starts a seedling. The first change copies the old
  text to the key `pear-tree.unread`.
- Saves, links and set-aside trees hold the whole life. Every shoot's leaves and blossom keep their
  places, after a reload and from year to year.
- Older ones still open. They and the Nursery's trained trees get a life from their shoots' ages: each
  earlier year has the shoots that had grown by then, on wood that had too, as they're tied on opening.
- A link opens in any year up to a billion. A tree grown from a seedling, with up to five ties or cuts
  a year, has one of under 2,000 characters for at least its first million years.
- A link that's cut short anywhere is refused, though an older one may still open as a smaller tree.
  A link with more shoots and cuts than the wall has pegs is refused too.

## Notches

- The chosen shoot has a Notch button for each heading. A notched bud grows next season, however low
  or shaded it is, and even where a shoot was just cut. No notch outlasts the season.
- Each takes one unit of the season's vigor. The notches are served first, in the order that they were
  made, then the cuts, and then the rest by light and position.
- A notch is refused, with the reason, if its peg is off the wall, has a shoot or is another notch's.
- **It's also refused once every unit of the season has a notch.** The ticket doesn't list that, but
  one more would either not grow, or grow on vigor that the season hasn't got.
- A wall that's too full for a season can still be notched. Just the notched buds are dotted then, and
  they grow once a cut lets the season pass.
- Pressing a notched bud's button takes the notch away. Making one and taking it away are each a step
  for Undo, and a loop plays on through them. Undo itself starts the next loop, as it always does.
- A notch moves with its shoot in a tie, and keeps its heading. It's forgotten if its shoot is cut
  away, or if a tie leaves its peg off the wall, taken, or an earlier notch's.
- Among the dotted shoots, a notched bud is a blue arrowhead on a dashed stem. None shows while the
  life plays. The shears keep off them where they can do so and still be clear of the woken buds.
- Saves, links and set-aside trees keep the notches in their order, and older ones open with none. A
  link with a notch that would have been refused is refused itself.

## What a cut wakes

- In the first season after a cut, one unit of vigor goes to a bud on the shoot that the cut was made
  from. If that has no bud with a free peg, it goes to the nearest shoot on the way down to the ground
  that has. If none has, the cut wakes nothing, and uses no unit.
- A bud that would put back a shoot cut this year doesn't count. That's a bud at the same fork with
  the same heading, so one from another fork may take the empty peg. Among the shoot's other buds,
  light and position choose.
- The year's cuts are served after its notches, earliest first, while the vigor lasts. None waits for
  another year. The units that are left are shared by light and position, and may put a cut shoot back.
- A cut moves with its shoot in a tie, and is forgotten if that shoot is itself cut away.
- The dotted shoots and a cut's preview show the woken buds, which are gold and solid where ordinary
  ones are green and hollow. The shears keep clear of them.
- Undo takes back a cut's waking, and a reload or a link keeps it. A save or a link that lists no cuts
  opens with none waiting.

## What the brief left open

- A shoot runs from one peg to the next. Its wire is the one at its tip. The six wires take turns at
  D and A, like a fugue's subject and answer.
- Upright, slanting and level wood take 2, 3 and 4 ticks for each step of the motif.
- A season has 3 units of vigor, then 4, and then 5 every year. If the wall hasn't room for all of
  them, the season doesn't pass, and the page asks for a cut.
- Tending is done between loops, but nobody has to wait: a tie, a season or a new motif ends the loop
  and starts the next. A cut lets the loop go on, so that you hear the one voice drop out.
- A tie carries the whole branch along. The trunk can be tied but not cut. Slanting shoots may cross.
- Shaded shoots play more softly, so a cut above them is heard at once as well as next year.

## The code

It's all in site/src, apart from the speaker's test in test/ and the largest recording's in slow/.

| | |
|-|-|
| The rules, with no vars or views | wall, tree, growth, fruit, motif, tuning, score, garden, life, label, changes, forms |
| What the claims mean, which never runs | branching, competing, waking, room, hearing |
| The sound | performance, timing, synth, studio, speaker, player, recording, wave_file |
| The state | gardener, shelf, preview, commands |
| The picture | stage, geometry, limbs, scenery, pear_tree, sap, handles, shears, navigation, wording |
| The rest of the page | app, controls, years, roll, shoot_card, music_cards, nursery, sharing, help, welcome |

It uses Stet's look, icons, dialogs, toasts, tooltips, shortcuts, list keys and undo. It leaves out
extra/tree_view, which draws a tree as rows of text, and extra/zoomable, since the wall always fits
its frame and a drag on it ties a shoot. The row of years isn't widgets/tabs, which always has one
selected, and would start the life again at each arrow key.

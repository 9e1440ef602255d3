// What a listener hears from the real speaker. Times are in milliseconds since Play was pressed.

// Each shoot of this tree ends in a column of its own, so a note's side says which one played it.
// The twig grows from the left arm.
const link = "/garden/?tree=3.comice.andante.0312.u-0l2-0r2-1l3";
const shootInColumn = { "0": "trunk", "-1": "left", "1": "right", "-2": "twig" };
const panOfColumn = 0.17;

// Worked out by hand. The pulse leaves the ground at 200, and a step is 250 upright or 375 slanting.
const score = {
  trunk: [200, 450, 700, 950],
  left: [1200, 1575, 1950, 2325],
  right: [1200, 1575, 1950, 2325],
  twig: [2700, 3075, 3450, 3825],
};

const silent = { trunk: [], left: [], right: [], twig: [] };
const oneLoop = 4700;
const cases = [];
const test = (title, run) => cases.push([title, run]);

function expect(isTrue, what) {
  if (!isTrue) throw new Error(what);
}

const notesOf = (rig, shoot) =>
  rig.heard().filter(note => shootInColumn[Math.round(note.pan / panOfColumn)] === shoot);

// Just these notes were heard. One may be late by the audio's buffer, and off by `drift` besides.
function expectHeard(rig, expected, drift = 0) {
  for (const [shoot, times] of Object.entries(expected)) {
    const starts = notesOf(rig, shoot).map(note => note.start);
    const fits = (start, i) => start >= times[i] - drift && start <= times[i] + rig.bufferMs + 1 + drift;
    expect(
      starts.length === times.length && starts.every(fits),
      `the ${shoot} was heard at [${starts.map(Math.round)}], and not at [${times}]`,
    );
  }
}

const peakFrom = (note, time) =>
  Math.max(0, ...note.peaks.filter(it => it.at >= time).map(it => it.peak));

// Those of the notes that were ringing at `time` fade rather than stop, which would click. They're
// under a hundredth of their level 120 ms later.
function expectFaded(rig, notes, time) {
  const ringing = notes.filter(note => note.start < time && peakFrom(note, time - rig.bufferMs) > 0);
  expect(ringing.length > 0, "no note was ringing");
  for (const note of ringing) {
    const level = peakFrom(note, time - rig.bufferMs);
    const name = `the note that began at ${Math.round(note.start)}`;
    expect(peakFrom(note, time + rig.bufferMs) > level / 10, `${name} stopped dead`);
    expect(peakFrom(note, time + 120) < level / 100, `${name} rang on`);
  }
}

test("each note is heard as the pulse gets to it, in an even rhythm", async open => {
  const rig = await open();
  await rig.click("Play");
  await rig.wait(oneLoop);
  expectHeard(rig, score);
  const delays = Object.entries(score)
    .flatMap(([shoot, times]) => notesOf(rig, shoot).map((note, i) => note.start - times[i]));
  expect(Math.max(...delays) - Math.min(...delays) < 1, `the rhythm limps: ${delays}`);
});

for (const speed of [0.97, 1.03]) {
  test(`notes keep to the pulse when the audio's clock runs at ${speed} of the page's`, async open => {
    const rig = await open();
    rig.audioSpeed = speed;
    await rig.click("Play");
    await rig.wait(oneLoop);
    expectHeard(rig, score, 60);
  });
}

// A note is handed over 200 ms ahead, in which time this clock gains 6 ms that nobody can foresee.
test("an audio clock that gains doesn't bring a branch in ahead of the pulse", async open => {
  const rig = await open();
  rig.audioSpeed = 1.03;
  await rig.click("Play");
  await rig.wait(oneLoop);
  for (const shoot of ["left", "right", "twig"]) {
    const times = score[shoot];
    const lead = Math.max(...notesOf(rig, shoot).map((note, i) => times[i] - note.start));
    expect(notesOf(rig, shoot).length === 4 && lead <= 6, `the ${shoot} was ${Math.round(lead)} ms early`);
  }
});

// By 1450, the left arm's next note has been handed to the speaker. At 1568 the engine renders the
// buffer that it starts in, so a later cut can only fade it.
for (const time of [1300, 1450, 1567]) {
  test(`a cut at ${time} fades its branch out, and leaves the other notes as they were`, async open => {
    const uncut = await open();
    await uncut.click("Play");
    await uncut.wait(3200);

    const rig = await open();
    await rig.click("Play");
    await rig.wait(time);
    await rig.press("ArrowUp", "ArrowUp", "x");
    await rig.wait(3200 - time);
    expectHeard(rig, { ...score, left: [1200], twig: [] });
    expectFaded(rig, notesOf(rig, "left"), time);
    for (const shoot of ["trunk", "right"]) {
      notesOf(rig, shoot).forEach((note, i) => {
        const isAsLoud = ({ at, peak }, j) => note.peaks[j]?.at === at && note.peaks[j].peak >= peak;
        expect(notesOf(uncut, shoot)[i].peaks.every(isAsLoud), `the ${shoot} got quieter`);
      });
    }
  });
}

test("a cut fades out what grows from its shoot too", async open => {
  const rig = await open();
  await rig.click("Play");
  await rig.wait(2800);
  await rig.press("ArrowUp", "ArrowUp", "x");
  await rig.wait(500);
  expectFaded(rig, notesOf(rig, "twig"), 2800);
});

test("Stop fades out every note, and no more begin", async open => {
  const rig = await open();
  await rig.click("Play");
  await rig.wait(1450);
  await rig.click("Stop");
  await rig.wait(2000);
  expectHeard(rig, { ...score, left: [1200], right: [1200], twig: [] });
  expectFaded(rig, rig.heard(), 1450);
});

// At 1100 the arms' first notes have been handed over, but the new pulse is far from their fork.
test("a change fades the loop out, and no branch sounds ahead of the new pulse", async open => {
  const rig = await open();
  await rig.click("Play");
  await rig.wait(1100);
  await rig.click("Bosc");
  await rig.wait(1300);
  const trunk = [...score.trunk, 1300, 1550, 1800, 2050];
  expectHeard(rig, { trunk, left: [2300], right: [2300], twig: [] });
  expectFaded(rig, rig.heard(), 1100);
});

test("a note of the motif is heard as soon as it's chosen", async open => {
  const rig = await open();
  await rig.click("Step 2, E");
  await rig.wait(500);
  await rig.click("Step 2, B");
  await rig.wait(500);
  expectHeard(rig, { ...silent, trunk: [0, 500] });
});

// The page stalls at 300, when only the trunk's first two notes have been handed over.
for (const [title, until, expected] of [
  ["a stall that's shorter than the lookahead isn't heard", 420, score],
  ["a note that a stall makes 40 ms late is still played", 740, { ...score, trunk: [200, 450, 740, 950] }],
  ["a note that a stall makes 100 ms late is dropped", 800, { ...score, trunk: [200, 450, 950] }],
  [
    "the notes that a long stall missed are dropped, and the rest are on time",
    1800,
    { ...score, trunk: [200, 450], left: [1950, 2325], right: [1950, 2325] },
  ],
]) {
  test(title, async open => {
    const rig = await open();
    await rig.click("Play");
    await rig.wait(300);
    await rig.stall(until - 300);
    await rig.wait(oneLoop - until);
    expectHeard(rig, expected);
  });
}

test("after a stall that outlasts the loop, the next pulse starts from the ground", async open => {
  const rig = await open();
  await rig.click("Play");
  await rig.wait(300);
  await rig.stall(6700);
  await rig.wait(1300);
  const trunk = [200, 450, 7240, 7490, 7740, 7990];
  expectHeard(rig, { trunk, left: [8240], right: [8240], twig: [] });
});

// The first note is handed over at 40, so it waits for 160 on the audio's clock.
test("audio that takes a moment to start loses no note", async open => {
  const rig = await open();
  rig.isAudioRunning = false;
  await rig.click("Play");
  await rig.wait(120);
  rig.isAudioRunning = true;
  await rig.wait(oneLoop - 120);
  expectHeard(rig, { ...score, trunk: [280, 450, 700, 950] });
});

test("audio that's slow to start doesn't play the notes that it missed all at once", async open => {
  const rig = await open();
  rig.isAudioRunning = false;
  await rig.click("Play");
  await rig.wait(1700);
  rig.isAudioRunning = true;
  await rig.wait(oneLoop - 1700);
  expectHeard(rig, { ...score, trunk: [], left: [1950, 2325], right: [1950, 2325] });
});

test("audio that's interrupted doesn't come back with a branch ahead of the pulse", async open => {
  const rig = await open();
  await rig.click("Play");
  await rig.wait(1180);
  rig.isAudioRunning = false;
  await rig.wait(5150 - 1180);
  rig.isAudioRunning = true;
  await rig.wait(700);
  expectHeard(rig, { ...silent, trunk: [...score.trunk, 5500, 5750] });
});

// With this motif each shoot has just its last note, and the next pulse leaves the ground at 5000.
const sparseLink = link.replace("0312", "xxx2");

test("audio that comes back during a rest doesn't play the last loop's twig", async open => {
  const rig = await open(sparseLink);
  await rig.click("Play");
  await rig.wait(3800);
  rig.isAudioRunning = false;
  await rig.wait(5150 - 3800);
  rig.isAudioRunning = true;
  await rig.wait(700);
  expectHeard(rig, { trunk: [950, 5750], left: [2325], right: [2325], twig: [] });
});

// A note may be 150 ms late, and it can take the speaker 40 ms more to notice that.
const sparseScore = { trunk: [950, 5750], left: [2325], right: [2325], twig: [3825] };
for (const stop of [800, 930, 2200, 2300, 3700]) {
  for (const length of [100, 180, 260, 700, 1500]) {
    test(`audio that stops at ${stop} for ${length} plays each note with its pulse or never`, async open => {
      const rig = await open(sparseLink);
      await rig.click("Play");
      await rig.wait(stop);
      rig.isAudioRunning = false;
      await rig.wait(length);
      rig.isAudioRunning = true;
      await rig.wait(6000 - stop - length);
      for (const [shoot, times] of Object.entries(sparseScore)) {
        const starts = notesOf(rig, shoot).map(note => note.start);
        const fits = (start, due) => start >= due && start <= due + 190 + rig.bufferMs;
        const isClear = due => due < stop || due > stop + length + 200;
        const what = `the ${shoot} was heard at [${starts.map(Math.round)}], and was due at [${times}]`;
        expect(starts.every(start => times.some(due => fits(start, due))), what);
        expect(times.filter(isClear).every(due => starts.some(start => fits(start, due))), what);
      }
    });
  }
}

// The tree's three years start at 200, 1950 and 5200, and the life ends at 9950.
const later = (times, delay) => times.map(time => time + delay);
const life = {
  trunk: [0, 1750, 5000].flatMap(delay => later(score.trunk, delay)),
  left: [1750, 5000].flatMap(delay => later(score.left, delay)),
  right: [1750, 5000].flatMap(delay => later(score.right, delay)),
  twig: later(score.twig, 5000),
};
const only = (notes, isHeard) =>
  Object.fromEntries(Object.entries(notes).map(([shoot, times]) => [shoot, times.filter(isHeard)]));

test("a life is heard year after year with no gap, and nothing follows it", async open => {
  const rig = await open();
  await rig.click("Play its life");
  await rig.wait(11000);
  expectHeard(rig, life);
});

// At Allegro the life ends at 7220, when its last note has 390 left to ring.
test("a life that ends by itself lets its last note ring on", async open => {
  const rig = await open(link.replace("andante", "allegro"));
  await rig.click("Play its life");
  await rig.wait(7700);
  const last = rig.heard().at(-1);
  expect(peakFrom(last, 7370) > peakFrom(last, 7200) / 10, "the last note was hushed");
});

test("a stall that outlasts a year drops just the notes that it missed", async open => {
  const rig = await open();
  await rig.click("Play its life");
  await rig.wait(300);
  await rig.stall(5300);
  await rig.wait(4400);
  expectHeard(rig, only(life, time => time < 500 || time > 5600));
});

// By 1850, the second year's first note has been handed to the speaker.
for (const button of ["Stop", "Let a season pass"]) {
  test(`"${button}" fades a life out, and the next year never begins`, async open => {
    const rig = await open();
    await rig.click("Play its life");
    await rig.wait(1850);
    await rig.click(button);
    await rig.wait(2000);
    expectHeard(rig, only(life, time => time < 1850));
    expectFaded(rig, rig.heard().slice(-1), 1850);
  });
}

// The page tests can't serve the site from a folder, so that's tried here.
for (const page of ["/garden/", "/garden/index.html"]) {
  test(`a link that's passed on from ${page} leads back there, and plays the same tree`, async open => {
    const first = await open(link.replace("/garden/", page));
    await first.click("Share");
    const passedOn = new URL(first.fieldValue("Link"));
    expect(passedOn.pathname === page, `it leads to ${passedOn.pathname}`);
    const rig = await open(passedOn);
    await rig.click("Play");
    await rig.wait(oneLoop);
    expectHeard(rig, score);
  });
}

async function failureOf(run) {
  const frames = [], opened = [];
  async function open(address = link) {
    localStorage.clear();
    const frame = Object.assign(document.createElement("iframe"), { src: address });
    frames.push(frame);
    await new Promise(resolve => document.body.append(Object.assign(frame, { onload: resolve })));
    const { rig, location } = frame.contentWindow;
    opened.push([location, new URL(address, window.location).pathname]);
    return rig;
  }

  try {
    await run(open);
    for (const [location, path] of opened) {
      expect(location.pathname === path, `the page moved from ${path} to ${location.pathname}`);
    }

    return frames.flatMap(frame => frame.contentWindow.rig.errors).join("; ");
  } catch (error) {
    return error.message;
  } finally {
    frames.forEach(frame => frame.remove());
  }
}

const results = [];
for (const [title, run] of cases) results.push([title, await failureOf(run)]);
await fetch("/", { method: "POST", body: JSON.stringify(results) });

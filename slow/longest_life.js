// Twenty years of a full wall, with six steps to the motif: 7,920 notes in just ten minutes.
const rate = 32000;
const secondsInYear = 30;

// A stem that zigzags up to the top wire, with level arms to both ends of every wire.
function fullWall() {
  const words = ["r"];
  const sprout = (parent, letter) => words.push(`${parent}${letter}1`) - 1;
  let stem = 0, column = 1;
  for (const [letter, across] of [["", 0], ["r", 1], ["l", -1], ["u", 0], ["u", 0], ["u", 0]]) {
    if (letter) stem = sprout(stem, letter);
    column += across;
    for (let tip = stem, at = column; at > -5; at--) tip = sprout(tip, "L");
    for (let tip = stem, at = column; at < 5; at++) tip = sprout(tip, "R");
  }

  return words.join("-");
}

async function open(address) {
  const frame = Object.assign(document.createElement("iframe"), { src: address });
  await new Promise(resolve => document.body.append(Object.assign(frame, { onload: resolve })));
  await frame.contentWindow.rig.click("Share");
  return frame.contentWindow;
}

async function failure() {
  const older = await open(`/garden/?tree=30.comice.andante.012345.${fullWall()}`);
  const page = await open(older.rig.fieldValue("Link"));
  const file = new Promise(resolve => {
    page.HTMLAnchorElement.prototype.click = () => {};
    page.URL.createObjectURL = blob => (resolve(blob), "#");
  });
  await page.rig.click("Download its life as sound");
  const samples = new Int16Array(await (await file).arrayBuffer(), 44);
  const peak = (from, to) =>
    samples.subarray(2 * rate * from, 2 * rate * to).reduce((most, it) => Math.max(most, Math.abs(it)), 0);

  const seconds = samples.length / 2 / rate;
  if (seconds < 602 || seconds > 606) return `it lasts ${seconds} s`;
  for (let start = 0; start < 600; start += secondsInYear) {
    const loudest = peak(start, start + secondsInYear) / 32767;
    if (loudest < 0.3 || loudest > 0.99) return `the year at ${start} s peaks at ${loudest}`;
  }

  return peak(Math.floor(seconds * 4) / 4 - 0.25, seconds) > 1 ? "its echo is cut off" : page.rig.errors.join("; ");
}

const result = ["the largest life gives a whole file", await failure().catch(error => error.message)];
await fetch("/", { method: "POST", body: JSON.stringify([result]) });

// Runs inside the page, ahead of its script, for the cases in motion.py.
const pause = ms => new Promise(resolve => setTimeout(resolve, ms));
const frames = async () => { for (let i = 0; i < 3; i++) await new Promise(requestAnimationFrame); };
const all = selector => [...document.querySelectorAll(selector)];

async function named(label) {
  for (let tries = 0; tries < 1000; tries++) {
    const found = all("button, [role=option]")
      .find(it => (it.getAttribute("aria-label") ?? it.textContent.trim()) === label);
    if (found) return found;
    await pause(10);
  }
  throw new Error(`nothing is labeled "${label}"`);
}

async function press(label) {
  const element = await named(label);
  for (const type of ["pointerdown", "pointerup", "click"]) {
    element.dispatchEvent(new PointerEvent(type, { bubbles: true }));
  }
  await frames();
}

// The classes of the picture's parts that have been animated since this was last asked.
const animated = new Set();
const takeAnimated = () => [...animated].filter(name => animated.delete(name));
for (const type of ["animationstart", "transitionrun"]) {
  addEventListener(type, ({ target }) => {
    if (target.closest(".stage svg")) animated.add(target.classList[0] ?? target.tagName);
  });
}

async function stillness() {
  while (document.querySelector(".stage").getAnimations({ subtree: true }).length > 0) await pause(50);
  await frames();
}

// Every part of the picture, with its markup and each of its styles but those that say how it moves.
const picture = () => all(".stage svg, .stage svg *").map(part => {
  const style = getComputedStyle(part);
  const names = [...style].filter(name => !/^(animation|transition|scroll-behavior)/.test(name));
  return [part.cloneNode().outerHTML, ...names.map(name => `${name}: ${style.getPropertyValue(name)}`)].join("\n");
});

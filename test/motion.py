#!/usr/bin/env python3
"""Compares the built site's picture with and without "reduce motion", in Chromium.

A page test can't read the styles that the browser has worked out, and this can.
"""
import functools
import http.server
import json
import os
import shutil
import signal
import subprocess
import sys
import tempfile
import threading

SECONDS_ALLOWED = 240

# Runs in the page, ahead of its script.
HELPERS = """
const pause = ms => new Promise(resolve => setTimeout(resolve, ms));
const frames = async () => { for (let i = 0; i < 3; i++) await new Promise(requestAnimationFrame); };
const all = selector => [...document.querySelectorAll(selector)];

async function named(label) {
  for (let tries = 0; tries < 1000; tries++) {
    const found = all("button, [role=option]")
      .find(it => (it.getAttribute("aria-label") ?? it.textContent.trim()) === label);
    if (found) return found;
    await pause(10);
  }
  throw new Error(`nothing is labeled "${label}"`);
}

async function press(label) {
  const element = await named(label);
  for (const type of ["pointerdown", "pointerup", "click"]) {
    element.dispatchEvent(new PointerEvent(type, { bubbles: true }));
  }
  await frames();
}

// The classes of the picture's parts that have been animated since this was last asked.
const animated = new Set();
const takeAnimated = () => [...animated].filter(name => animated.delete(name));
for (const type of ["animationstart", "transitionrun"]) {
  addEventListener(type, ({ target }) => {
    if (target.closest(".stage svg")) animated.add(target.classList[0] ?? target.tagName);
  });
}

async function stillness() {
  while (document.querySelector(".stage").getAnimations({ subtree: true }).length > 0) await pause(50);
  await frames();
}

// Every part of the picture, with its markup and each of its styles but those that say how it moves.
const picture = () => all(".stage svg, .stage svg *").map(part => {
  const style = getComputedStyle(part);
  const names = [...style].filter(name => !/^(animation|transition|scroll-behavior)/.test(name));
  return [part.cloneNode().outerHTML, ...names.map(name => `${name}: ${style.getPropertyValue(name)}`)].join("\\n");
});
"""


class Browser:
    """A Chromium with one tab, which is driven through its debugging pipes."""

    def __init__(self, profile):
        names = [os.environ.get("CHROME"), os.environ.get("CHROME_PATH"), "chromium", "google-chrome"]
        found = [shutil.which(name) for name in names if name]
        chromium = next(filter(None, found), None) or sys.exit("Chromium wasn't found. Set CHROME_PATH.")

        # Chromium's sandbox won't start as root, and it only loads this project's own files.
        flags = ["--headless", "--no-sandbox", "--disable-gpu", "--disable-background-networking"]
        flags += ["--remote-debugging-pipe", f"--user-data-dir={profile}"]
        self.process = subprocess.Popen(
            ["sh", "-c", 'exec "$@" 3<&0 4>&1 >/dev/null 2>&1', "sh", chromium, *flags],
            stdin=subprocess.PIPE,
            stdout=subprocess.PIPE,
            start_new_session=True,
        )
        self.calls, self.unread, self.session = 0, b"", {}

    def call(self, method, **params):
        self.calls += 1
        request = {"id": self.calls, "method": method, "params": params, **self.session}
        self.process.stdin.write(json.dumps(request).encode() + b"\0")
        self.process.stdin.flush()
        while (reply := self.read()).get("id") != self.calls:
            pass
        return reply["result"] if "result" in reply else sys.exit(f"{method}: {reply}")

    def read(self):
        while b"\0" not in self.unread:
            self.unread += self.process.stdout.read1() or sys.exit("Chromium has gone.")
        message, _, self.unread = self.unread.partition(b"\0")
        return json.loads(message)

    def open(self, is_reduced, width=1280):
        """Opens the page in a new tab, with nothing saved."""
        self.session = {}
        context = self.call("Target.createBrowserContext")
        target = self.call("Target.createTarget", url="about:blank", **context)
        self.session = self.call("Target.attachToTarget", flatten=True, **target)
        motion = {"name": "prefers-reduced-motion", "value": "reduce" if is_reduced else "no-preference"}
        self.call("Emulation.setEmulatedMedia", features=[motion])
        self.call("Emulation.setDeviceMetricsOverride", width=width, height=800, deviceScaleFactor=1, mobile=False)
        self.call("Page.enable")
        self.call("Page.addScriptToEvaluateOnNewDocument", source=HELPERS)
        self.call("Page.navigate", url=f"http://127.0.0.1:{server.server_port}/")
        while self.read().get("method") != "Page.loadEventFired":
            pass

    def run(self, script):
        reply = self.call("Runtime.evaluate", expression=script, awaitPromise=True, returnByValue=True)
        return sys.exit(f"{script}: {reply}") if "exceptionDetails" in reply else reply["result"].get("value")

    def press(self, *labels):
        for label in labels:
            self.run(f"press({json.dumps(label)})")
        self.run("stillness()")

    def close(self):
        os.killpg(self.process.pid, signal.SIGKILL)
        self.process.wait()


def expect(actual, expected, what):
    if actual != expected:
        raise AssertionError(f"{what}: {actual}, and not {expected}")


PLANT = ["Nursery", "Plant the Espalier"]
TIE = ["Upright shoot on A3, middle", "Tie slanting to the right"]


def the_espalier_is_solid_wood(browser):
    browser.open(is_reduced=True)
    browser.press(*PLANT)
    fills = browser.run("all('.wood').map(it => getComputedStyle(it).fill)")
    expect(fills.count("rgb(154, 123, 92)"), 36, "shoots in the color of old wood")


def nothing_swells_or_bends(browser):
    browser.open(is_reduced=True)
    browser.press(*PLANT, *TIE)
    expect(browser.run("takeAnimated()"), [], "animated")


def the_pulse_still_travels(browser):
    browser.open(is_reduced=True)
    browser.press("Play")
    places = set()
    while len(places) < 3:
        places.update(browser.run("frames().then(() => all('.pulse').map(it => it.getAttribute('transform')))"))


# Between them these draw young and old wood, each kind of dotted shoot, rings, shears, blossom and pears.
TOUR = [
    ["Let a season pass"] * 2,
    ["Slanting shoot on A3, 1 left", "Prune 3 shoots", "Upright shoot on D3, middle", "Notch level to the right"],
    ["Slanting shoot on A3, 1 right", "Tie level to the right"],
    ["Let a season pass", "Lengthen the motif", "Nashi"],
    ["Undo"] * 4,
    PLANT + TIE,
]


def the_picture_is_the_same_and_no_part_of_it_is_animated(browser):
    for width in [1280, 390]:
        usual = []
        browser.open(is_reduced=False, width=width)
        for labels in TOUR:
            browser.press(*labels)
            usual.append(browser.run("picture()"))
        expect("wood" in browser.run("takeAnimated()"), True, "without the setting, the wood is animated")

        browser.open(is_reduced=True, width=width)
        for labels, expected in zip(TOUR, usual):
            browser.press(*labels)
            for part, usual_part in zip(browser.run("picture()"), expected, strict=True):
                differences = set(part.split("\n")) ^ set(usual_part.split("\n"))
                expect(sorted(differences), [], f"after {labels}, what differs in {part[:30]}")
            expect(browser.run("takeAnimated()"), [], f"after {labels}, animated")


CASES = [
    the_espalier_is_solid_wood,
    nothing_swells_or_bends,
    the_pulse_still_travels,
    the_picture_is_the_same_and_no_part_of_it_is_animated,
]


class Handler(http.server.SimpleHTTPRequestHandler):
    def log_message(self, *args):
        pass


server = http.server.ThreadingHTTPServer(("127.0.0.1", 0), functools.partial(Handler, directory=os.environ["SITE"]))
threading.Thread(target=server.serve_forever, daemon=True).start()
signal.signal(signal.SIGALRM, lambda *_: sys.exit(f"The cases didn't finish in {SECONDS_ALLOWED} s."))
signal.alarm(SECONDS_ALLOWED)
has_failed = False
for case in CASES:
    with tempfile.TemporaryDirectory(ignore_cleanup_errors=True) as profile:
        browser = Browser(profile)
        try:
            case(browser)
            print(f"passed: {case.__name__}")
        except AssertionError as failure:
            print(f"FAILED: {case.__name__}\n  {failure}")
            has_failed = True
        finally:
            browser.close()
sys.exit(has_failed)

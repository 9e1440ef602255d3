"""Drives the page through Chromium's debugging pipes, with motion/page.js loaded ahead of it."""
import json
import pathlib
import sys

PAGE_SCRIPT = (pathlib.Path(__file__).parent / "motion" / "page.js").read_text()


class Browser:
    """A Chromium that shows the site at `address`, in one tab at a time."""

    def __init__(self, process, address):
        self.process, self.address = process, address
        self.calls, self.unread, self.session = 0, b"", {}

    def call(self, method, **params):
        self.calls += 1
        request = {"id": self.calls, "method": method, "params": params, **self.session}
        self.process.stdin.write(json.dumps(request).encode() + b"\0")
        self.process.stdin.flush()
        while (reply := self.read()).get("id") != self.calls:
            pass
        return reply["result"] if "result" in reply else sys.exit(f"{method}: {reply}")

    def read(self):
        while b"\0" not in self.unread:
            self.unread += self.process.stdout.read1() or sys.exit("Chromium has gone.")
        message, _, self.unread = self.unread.partition(b"\0")
        return json.loads(message)

    def open(self, is_reduced, width=1280):
        """Opens the page in a new tab, with nothing saved."""
        self.session = {}
        context = self.call("Target.createBrowserContext")
        target = self.call("Target.createTarget", url="about:blank", **context)
        self.session = self.call("Target.attachToTarget", flatten=True, **target)
        motion = {"name": "prefers-reduced-motion", "value": "reduce" if is_reduced else "no-preference"}
        self.call("Emulation.setEmulatedMedia", features=[motion])
        self.call("Emulation.setDeviceMetricsOverride", width=width, height=800, deviceScaleFactor=1, mobile=False)
        self.call("Page.enable")
        self.call("Page.addScriptToEvaluateOnNewDocument", source=PAGE_SCRIPT)
        self.call("Page.navigate", url=f"{self.address}/")
        while self.read().get("method") != "Page.loadEventFired":
            pass

    def run(self, script):
        reply = self.call("Runtime.evaluate", expression=script, awaitPromise=True, returnByValue=True)
        return sys.exit(f"{script}: {reply}") if "exceptionDetails" in reply else reply["result"].get("value")

    def press(self, *labels):
        for label in labels:
            self.run(f"press({json.dumps(label)})")
        self.run("stillness()")
